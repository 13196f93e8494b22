// What holds across the whole minutes, however many sentences come between a cause and its effect.
part proofs/guarantees

import ./archive { Record }
import ./floor { Kind, Naming, Question }
import ./meeting { Meeting }
import ./names { Name }
import ./procedure
import ./review { Entry, Review }
import ./roll { Movement }
import ./settlements { Effect }
import ./voting { Ballot, CastingVote, Tally, Verdict }

// A vote is checked against the members who are present after all the statements above it.
pub proof fn every_vote_is_checked(minutes: Review, at: Size) {
  require at < minutes.entries.size

  claim if minutes.entries[at].statement is :vote(_, ballot) | :joined(:tally(_, ballot)) {
    meeting.is_checked(ballot, minutes.history[at].house(), minutes.entries[at].effect.flags)
  }
}

// A casting vote on a tie has the same verdict whether it's written with its outcome, or by itself,
// with the question's name or without.
pub proof fn either_form_is_the_same(
  before: Meeting,
  about: Naming?,
  on_outcome: Ballot,
  by_itself: Ballot,
  offset: Size,
) {
  require by_itself is :counted(tie, declared, is_unanimous)
    and tie.ayes == tie.noes
    and tie.casting_vote is some(given)
    and floor.means_innermost(before.floor.questions, given.about)
    and (declared is none or declared == given.favors)
    and on_outcome == :counted(
      Tally { ..tie, casting_vote: CastingVote { favors: given.favors } },
      given.favors,
      is_unanimous,
    )

  claim if review.applied(before, :vote(about, on_outcome), offset) is some((one, _))
      and review.applied(before, :vote(about, by_itself), offset) is some((other, _)) {
    verdict_of(one) == verdict_of(other)
  }
}

pub spec fn verdict_of(effect: Effect) -> Verdict? {
  if effect.settlement?.fate is some(:voted(vote)) { vote.verdict } else { none }
}

// The entry at this index says that this member, of those on the roll, arrived or left.
pub spec fn reports(minutes: Review, at: Int, movement: Movement, member: Int) -> Bool {
  0 <= at < min(minutes.entries.size, minutes.history.size)
    and minutes.entries[at].statement is :movement(stated, named, _)
    and stated == movement
    and any written in named {
      roll.is_meant(minutes.history[at].roll.members, Name(written), member)
    }
}

// A member who left stays out, and one who arrived stays in, until the minutes say otherwise.
pub proof fn a_movement_lasts(
  minutes: Review,
  movement: Movement,
  member: Size,
  moved: Size,
  later: Size,
) {
  require moved < later <= minutes.entries.size and reports(minutes, moved, movement, member)
  require every at in moved + 1..later {
    minutes.entries[at].statement is not :list(..)
      and not reports(minutes, at, if movement is :left { :arrived } else { :left }, member)
  }

  claim minutes.history[later].roll.members.get(member)?.is_present == (movement is :arrived)

  if later > moved + 1 {
    a_movement_lasts(minutes, movement, member, moved, later - 1)
  }
}

// The first `end` entries include one at this offset that moved such a question.
pub spec fn was_moved(
  entries: [Entry],
  end: Int,
  moved_at: Size,
  mover: Text?,
  kind: Kind,
) -> Bool {
  opaque

  any earlier in 0..min(end, entries.size) {
    entries[earlier].start == moved_at
      and entries[earlier].statement is :proposal(proposal)
      and proposal.mover == mover
      and (kind == proposal.kind or kind is :void_amendment)
  }
}

pub spec fn were_moved(entries: [Entry], end: Int, questions: [Question]) -> Bool {
  every question in questions {
    was_moved(entries, end, question.moved_at, question.mover, question.kind)
  }
}

pub spec fn was_record_moved(entries: [Entry], end: Int, record: Record) -> Bool {
  was_moved(entries, end, record.motion.moved_at, record.motion.mover, record.motion.kind)
    and if record.state is :set_aside(_, on_top) { were_moved(entries, end, on_top) }
}

// Every question was moved by an earlier sentence, and keeps its mover and its kind wherever it
// goes.
pub proof fn every_question_was_moved(minutes: Review, at: Size, end: Size) {
  require at <= end <= minutes.entries.size

  claim were_moved(minutes.entries, end, minutes.history[at].floor.questions)
  claim every record in minutes.history[at].archive.records {
    was_record_moved(minutes.entries, end, record)
  }

  if at > 0 {
    every_question_was_moved(minutes, at - 1, end)
    entry = minutes.entries[at - 1]
    prove if entry.statement is :proposal(proposal) {
      was_moved(minutes.entries, end, entry.start, proposal.mover, proposal.kind)
        and was_moved(minutes.entries, end, entry.start, proposal.mover, :void_amendment)
    }
  }
}

// The entry at this index is the vote that put this record in the archive.
pub spec fn is_vote_on(entry: Entry, record: Record) -> Bool {
  entry.start == record.left_at
    and entry.effect.settlement is some(settlement)
    and settlement.question == record.motion
    and record.state is :voted(vote) | :rescinded(vote, _)
    and settlement.fate == :voted(vote)
    and settlement.degree == 0
}

// A motion that's decided has the wording and the result that it had at a vote in the minutes.
pub proof fn every_result_is_from_a_vote(minutes: Review, at: Size) {
  require at <= minutes.entries.size

  claim every record in minutes.history[at].archive.records {
    record.state is :set_aside(..)
      or any earlier in 0..at { is_vote_on(minutes.entries[earlier], record) }
  }

  if at > 0 { every_result_is_from_a_vote(minutes, at - 1) }
}

// A motion to resume, reconsider or rescind this record's motion carries here.
pub spec fn goes_back_to(entry: Entry, record: Record) -> Bool {
  entry.effect.settlement is some(settlement)
    and settlement.has_carried()
    and settlement.question.goes_back_to == record.motion.moved_at
}

// What's set aside or decided stays just as it left the floor, until the meeting votes to go back
// to it.
pub proof fn a_record_lasts(minutes: Review, record: Record, first: Size, later: Size) {
  require first <= later <= minutes.entries.size
  require minutes.history[first].archive.records.has(record)
  require every at in first..later { not goes_back_to(minutes.entries[at], record) }

  claim minutes.history[later].archive.records.has(record)

  if later > first { a_record_lasts(minutes, record, first, later - 1) }
}

pub spec fn copies_in(questions: [Question], moved_at: Size) -> Int {
  questions.count(question => question.moved_at == moved_at)
}

pub spec fn copies_in_record(record: Record, moved_at: Size) -> Int {
  copies_in([record.motion], moved_at)
    + if record.state is :set_aside(_, on_top) { copies_in(on_top, moved_at) } else { 0 }
}

pub spec fn copies_in_records(records: [Record], moved_at: Size) -> Int {
  records.sum(record => copies_in_record(record, moved_at))
}

// How many times the question that was moved at this offset is pending, set aside or decided.
pub spec fn copies(current: Meeting, moved_at: Size) -> Int {
  copies_in(current.floor.questions, moved_at)
    + copies_in_records(current.archive.records, moved_at)
}

// No question is in two places at once, or twice in one.
pub proof fn nothing_is_in_two_places(minutes: Review, at: Size, moved_at: Size) {
  require at <= minutes.entries.size

  claim copies(minutes.history[at], moved_at) <= 1
  claim if at == 0 or minutes.entries[at - 1].start < moved_at {
    copies(minutes.history[at], moved_at) <= 0
  }

  if at > 0 {
    nothing_is_in_two_places(minutes, at - 1, moved_at)
    only_moving_adds_a_copy(
      minutes.history[at - 1],
      minutes.entries[at - 1],
      minutes.history[at],
      moved_at,
    )
  }
}
