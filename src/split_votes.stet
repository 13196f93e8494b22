// Joins a vote that's written as several sentences, as in "Ayes: 3. Noes: 2. Carried."
import ./floor { Floor }
import ./phrases/votes
import ./review { Entry }
import ./sentences { Span, tokenize }
import ./voting { Column, Votes }

// Any sentence parts two entries, even one that isn't recognized.
fn are_neighbors(first: Entry, second: Entry, minutes: Str) -> Bool {
  tokenize(minutes[first.end..second.start]).is_empty()
}

// Gives each tally that's written as counts to the last of them.
pub fn join_counts(edit entries: [Entry], minutes: Str) {
  var counts = Map<Column, Votes>()
  for at in 0..entries.size {
    :count(column, number) = entries[at].statement else continue
    counts[column] = number
    goes_on = entries.get(at + 1) is some(next)
      and next.statement is :count(next_column, _)
      and not counts.has(next_column)
      and are_neighbors(entries[at], next, minutes)
    if goes_on { continue }

    entries[at].statement = match votes.tally_of(counts) {
      some(tally) => :vote(none, :counted(tally, none))
      none => :unclear(:vote)
    }

    counts.clear()
  }
}

// Pairs the first of these entries with the outcome or the tally after it, once `join_counts` has
// run. `before` is the floor as the first entry finds it.
pub fn join_outcome(edit entries: [Entry], minutes: Str, before: Floor) {
  [first, next, ..] = entries else return
  if first.statement is not :vote(..) or next.statement is not :vote(..) | :count(..) { return }
  if not are_neighbors(first, next, minutes) { return }

  after_counts = entries[1..].find_where(entry => entry.statement is not :count(..))
    else panic("`join_counts` replaces the last count of every tally")
  join(edit entries[0], edit entries[1..][after_counts], minutes, before)
}

// If the two are one vote, gives all of it to the tally's sentence, so that neither can be joined
// again.
fn join(edit first: Entry, edit second: Entry, minutes: Str, before: Floor) {
  :vote(first_about, first_ballot) = first.statement else return
  :vote(second_about, second_ballot) = second.statement else return
  if second_about is not none and second_about != (first_about else before.innermost_degree()) {
    return
  }

  about = first_about else second_about
  match (first_ballot, second_ballot) {
    (:counted(tally, none), :unanimous(declared) | :uncounted(declared)) => {
      first.statement = :vote(about, :counted(tally, declared))
      second.statement = :outcome_of_tally
    }
    (:unanimous(declared) | :uncounted(declared), :counted(tally, none)) => {
      line = minutes[second.start..second.end]
      tokens = tokenize(line)
      first.statement = :outcome_of_tally
      second.statement = :vote(about, votes.declared_ballot(declared, tally, Span { line, tokens }))
    }
    else => {}
  }
}
