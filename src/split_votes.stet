// Joins a vote that's written as several sentences, as in "Ayes: 3. Noes: 2. Carried."
part proofs/split_votes

import ./floor { Floor, Naming, Question, means_innermost }
import ./meeting { Meeting }
import ./phrases/tallies
import ./review { Entry }
import ./sentences
import ./statements { Statement }
import ./voting { Ballot, CastingVote, Column, Outcome, Tally, Votes }

pub spec fn has_blank_between(first: Entry, second: Entry, minutes: Str) -> Bool {
  minutes.slice(first.end, second.start) is some(gap)
    and every char in gap.chars { sentences.is_blank(char) }
}

// Any sentence parts two entries, even one that isn't recognized.
fn are_neighbors(first: Entry, second: Entry, minutes: Str) -> Bool {
  claim result == has_blank_between(first, second, minutes)

  minutes[first.end..second.start].chars.all(char => sentences.is_blank(char))
}

// The number that the counts from `first` up to, but not including, `end` give for this column.
pub spec fn number_in(entries: [Entry], first: Int, end: Int, column: Column) -> Votes? {
  if not (0 <= first < end <= entries.size) { return none }
  if entries[end - 1].statement is :count(found, number) and found == column { return number }
  number_in(entries, first, end - 1, column)
}

// Where the tally that this entry belongs to begins. Anything but a count stands alone.
pub spec fn tally_start(entries: [Entry], minutes: Str, at: Int) -> Int {
  claim min(at, 0) <= result <= at

  if not (0 < at < entries.size) or entries[at - 1].statement is not :count(..) { return at }

  :count(column, _) = entries[at].statement else return at
  first = tally_start(entries, minutes, at - 1)
  goes_on = number_in(entries, first, at, column) is none
    and has_blank_between(entries[at - 1], entries[at], minutes)
  if goes_on { first } else { at }
}

// A tally's last count becomes its vote, or is flagged if a side is missing. Nothing else changes.
pub spec fn is_tallied(before: [Entry], minutes: Str, at: Int, after: Entry) -> Bool {
  entry = before.get(at) else return false
  if entry.statement is not :count(..) or tally_start(before, minutes, at + 1) <= at {
    return after == entry
  }

  if after != (Entry { ..entry, statement: after.statement }) { return false }

  first = tally_start(before, minutes, at)
  (some(ayes), some(noes)) = (
    number_in(before, first, at + 1, :ayes),
    number_in(before, first, at + 1, :noes),
  ) else return after.statement is :unclear(:vote)
  abstentions = number_in(before, first, at + 1, :abstentions)
  after.statement == :vote(none, :counted(Tally { ayes, noes, abstentions }, none, false))
}

// Gives each tally that's written as counts to the last of them.
pub fn join_counts(edit entries: [Entry], minutes: Str) {
  claim every at, entry in entries { is_tallied(old entries, minutes, at, entry) }

  // No count is a vote all by itself.
  claim every at, entry in entries {
    if (old entries)[at].statement is :count(..) and entry.statement is :vote(..) {
      at > 0 and entries[at - 1].statement is :count(..)
    }
  }

  var counts = Map<Column, Votes>()
  for at in 0..entries.size {
    invariant every later in at..entries.size { entries[later] == (old entries)[later] }
    invariant every done in 0..at { is_tallied(old entries, minutes, done, entries[done]) }
    invariant every column: Column {
      counts.get(column)
        == number_in(old entries, tally_start(old entries, minutes, at), at, column)
    }

    :count(column, number) = entries[at].statement else continue
    counts[column] = number
    goes_on = entries.get(at + 1) is some(next)
      and next.statement is :count(next_column, _)
      and not counts.has(next_column)
      and are_neighbors(entries[at], next, minutes)
    if goes_on { continue }

    entries[at].statement = match tallies.tally_of(counts) {
      some(tally) => :vote(none, :counted(tally, none, false))
      none => :unclear(:vote)
    }

    counts.clear()
  }
}

// The entry at this index is the very next sentence after a tally that has no casting vote.
pub spec fn follows_tally(entries: [Entry], minutes: Str, at: Int) -> Bool {
  0 < at < entries.size
    and entries[at - 1].statement is :vote(_, :counted(tally, _, _))
    and tally.casting_vote is none
    and has_blank_between(entries[at - 1], entries[at], minutes)
}

// A casting vote that follows a tally has become part of it, and talk of one that follows a tie is
// unclear. Nothing else changes.
pub spec fn is_cast(before: [Entry], minutes: Str, at: Int, after: Entry) -> Bool {
  entry = before.get(at) else return false
  if after != (Entry { ..entry, statement: after.statement }) { return false }

  match (entry.statement, before.get(at + 1)?.statement) {
    (:vote(about, :counted(tally, declared, is_unanimous)), some(:casting_vote(given)))
      if follows_tally(before, minutes, at + 1) => after.statement
        == :vote(about, :counted(Tally { ..tally, casting_vote: given }, declared, is_unanimous))
    (:casting_vote(_), _) if follows_tally(before, minutes, at) =>
      after.statement is :joined(:casting_vote)
    (:talk_of_casting_vote, _)
      if follows_tally(before, minutes, at)
        and before[at - 1].statement is :vote(_, :counted(tally, _, _))
        and tally.ayes == tally.noes => after.statement is :unclear(:casting_vote)
    else => after == entry
  }
}

// Gives each casting vote to the tally just before it, once `join_counts` has run.
pub fn join_casting_votes(edit entries: [Entry], minutes: Str) {
  claim every at, entry in entries { is_cast(old entries, minutes, at, entry) }

  for at in 1..entries.size {
    invariant every later in at..entries.size { entries[later] == (old entries)[later] }

    // The entry just before this one is finished too, unless it's a vote, which may yet be joined.
    invariant every done in 0..min(at, entries.size) {
      if done == at - 1 and (old entries)[done].statement is :vote(..) {
        entries[done] == (old entries)[done]
      } else {
        is_cast(old entries, minutes, done, entries[done])
      }
    }

    if entries[at].statement is not :casting_vote(_) | :talk_of_casting_vote { continue }

    :vote(about, ballot) = entries[at - 1].statement else continue
    :counted(tally, _, _) = ballot else continue
    if tally.casting_vote is not none or not are_neighbors(entries[at - 1], entries[at], minutes) {
      continue
    }

    if entries[at].statement is :casting_vote(given) {
      entries[at - 1].statement = :vote(about, ballot.with_casting_vote(given))
      entries[at].statement = :joined(:casting_vote)
    } else if tally.is_tied() {
      entries[at].statement = :unclear(:casting_vote)
    }
  }
}

// The tally has no outcome, and the outcome has no numbers but the tally's.
pub spec fn are_halves(tally: Statement, outcome: Statement) -> Bool {
  (:vote(_, :counted(written, none, _)), :vote(_, ballot)) = (tally, outcome) else return false
  :counted(again, declared, _) = ballot else return true
  declared is not none
    and again.ayes == written.ayes
    and again.noes == written.noes
    and if again.abstentions is some(count) { count == (written.abstentions else 0) }
}

// A tally and an outcome, in either order, have only the first's casting vote and counts between
// them, and the second names no other question. `pending` is what the first finds on the floor.
pub spec fn are_one_vote(
  entries: [Entry],
  minutes: Str,
  at: Int,
  partner: Int,
  pending: [Question],
) -> Bool {
  if not (0 <= at < partner < entries.size) { return false }

  (first, second) = (entries[at].statement, entries[partner].statement)
  (:vote(first_about, _), :vote(second_about, _)) = (first, second) else return false
  (are_halves(first, second) or are_halves(second, first))
    and has_blank_between(entries[at], entries[at + 1], minutes)
    and every between in at + 1..partner {
      entries[between].statement is :count(..)
        or (between == at + 1
          and entries[between].statement is :joined(:casting_vote)
          and has_blank_between(entries[between], entries[between + 1], minutes))
    }
    and (second_about is none
      or if means_innermost(pending, first_about) {
        means_innermost(pending, second_about)
      } else {
        not means_innermost(pending, second_about)
          and first_about is some(one)
          and second_about is some(other)
          and one.degree() == other.degree()
      })
}

// The tally has become the whole vote, with its own casting vote or else the outcome's, and the
// outcome does nothing.
pub spec fn are_merged(tally: Statement, outcome: Statement, vote: Entry, rest: Entry) -> Bool {
  :vote(tally_about, :counted(written, none, was_unanimous)) = tally else return false
  :vote(outcome_about, ballot) = outcome else return false
  :unanimous(declared) | :uncounted(declared) | :counted(_, some(declared), _) =
    ballot else return false
  given: CastingVote? = if ballot is :counted(again, _, _) { again.casting_vote } else { none }
  whole = Tally { ..written, casting_vote: written.casting_vote else given }
  vote.statement is :joined(:tally(about, :counted(counted, some(stated), is_unanimous)))
    and about == (tally_about else outcome_about)
    and stated == declared
    and is_unanimous == (was_unanimous or ballot is :unanimous(_) | :counted(_, _, true))
    and (counted == whole or (declared is :lost and counted == whole.as_defeat()))
    and rest.statement is :joined(:outcome)
}

pub spec fn are_joined(before: [Entry], at: Int, partner: Int, after: [Entry]) -> Bool {
  if not (0 <= at < partner < before.size and before.size == after.size) { return false }

  (first, second) = (before[at].statement, before[partner].statement)
  are_merged(first, second, after[at], after[partner])
    or are_merged(second, first, after[partner], after[at])
}

pub spec fn is_same_sentence(one: Entry, other: Entry) -> Bool {
  one.line == other.line and one.start == other.start and one.end == other.end
}

// These two were one vote, and have been joined. Here and below, `history` has the meeting that
// each entry finds, as far as they've been read.
pub spec fn is_pair(
  before: [Entry],
  minutes: Str,
  history: [Meeting],
  at: Int,
  partner: Int,
  after: [Entry],
) -> Bool {
  opaque

  0 <= at < history.size
    and are_one_vote(before, minutes, at, partner, history[at].floor.questions)
    and are_joined(before, at, partner, after)
}

// Every entry says what it did before, unless it's one of a pair.
pub spec fn are_paired(before: [Entry], minutes: Str, history: [Meeting], after: [Entry]) -> Bool {
  after.size == before.size and every at, entry in after {
    is_same_sentence(entry, before[at])
      and (entry.statement == before[at].statement or any other in 0..after.size {
        is_pair(before, minutes, history, at, other, after)
          or is_pair(before, minutes, history, other, at, after)
      })
  }
}

pub spec fn has_no_split_vote(entries: [Entry], minutes: Str, history: [Meeting]) -> Bool {
  every at in 0..history.size - 1 {
    every partner in 0..entries.size {
      not are_one_vote(entries, minutes, at, partner, history[at].floor.questions)
    }
  }
}

// The entry at this index has been joined to its other half, if it has one. No other statement
// differs.
pub spec fn is_paired_at(
  before: [Entry],
  minutes: Str,
  at: Int,
  pending: [Question],
  after: [Entry],
) -> Bool {
  after.size == before.size and every other, entry in after {
    is_same_sentence(entry, before[other])
      and if are_one_vote(before, minutes, at, other, pending) {
        are_joined(before, at, other, after)
      } else {
        entry.statement == before[other].statement
          or (other == at and any partner in 0..before.size {
            are_one_vote(before, minutes, at, partner, pending)
          })
      }
  }
}

// Pairs the entry at this index with the outcome or the tally after it, once `join_counts` and
// `join_casting_votes` have run. `before` is the floor as that entry finds it.
pub fn join_outcome(edit entries: [Entry], at: Size, minutes: Str, before: Floor) {
  claim is_paired_at(old entries, minutes, at, before.questions, entries)

  [first, next, ..] = entries[at..] else return
  if first.statement is not :vote(..) { return }
  if next.statement is not :vote(..) | :count(..) | :joined(:casting_vote) { return }
  if not are_neighbors(first, next, minutes) { return }

  has_casting_vote = next.statement is :joined(:casting_vote)
  if has_casting_vote {
    later = entries.get(at + 2) else return
    if not are_neighbors(next, later, minutes) { return }
  }

  start = at + if has_casting_vote { 2 } else { 1 }
  counts = entries[start..].find_where(entry => entry.statement is not :count(..))
    else panic("`join_counts` replaces the last count of every tally")
  entries.edit_two(at, start + counts, (one, other) => join(edit one, edit other, before))
}

// "The motion" and "the motion to table" can be one question.
fn is_same_question(first: Naming?, second: Naming, before: Floor) -> Bool {
  if before.is_in_turn(first) { return before.is_in_turn(second) }
  not before.is_in_turn(second) and first?.degree() == second.degree()
}

// Returns what the two say together, if they can be the halves of one vote.
fn whole_vote(tally: Ballot, outcome: Ballot) -> (Tally, Outcome)? {
  :counted(written, none, _) = tally else return none
  match outcome {
    :unanimous(declared) | :uncounted(declared) => (written, declared)
    :counted(again, some(declared), _) if again.repeats(written) =>
      (Tally { ..written, casting_vote: written.casting_vote else again.casting_vote }, declared)
    else => none
  }
}

// If the two are one vote, gives all of it to the tally's sentence.
fn join(edit first: Entry, edit second: Entry, before: Floor) {
  :vote(first_about, first_ballot) = first.statement else return
  :vote(second_about, second_ballot) = second.statement else return
  if second_about is some(named) and not is_same_question(first_about, named, before) { return }

  is_unanimous = first_ballot.is_called_unanimous() or second_ballot.is_called_unanimous()
  if whole_vote(first_ballot, second_ballot) is some((tally, declared)) {
    first.statement =
      :joined(:tally(first_about else second_about, :counted(tally, declared, is_unanimous)))
    second.statement = :joined(:outcome)
  } else if whole_vote(second_ballot, first_ballot) is some((tally, declared)) {
    counted = if declared is :lost and second.has_margin { tally.as_defeat() } else { tally }
    first.statement = :joined(:outcome)
    second.statement =
      :joined(:tally(second_about else first_about, :counted(counted, declared, is_unanimous)))
  }
}
