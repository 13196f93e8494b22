// What holds across the whole minutes, however many sentences come between a cause and its effect.
import ./meeting
import ./names { Name }
import ./review { Review }
import ./roll { Movement }

// A vote is checked against the members who are present after all the statements above it.
pub proof fn every_vote_is_checked(minutes: Review, at: Size) {
  require at < minutes.entries.size

  claim if minutes.entries[at].statement is :vote(_, ballot) {
    meeting.is_checked(ballot, minutes.history[at].house(), minutes.entries[at].effect.flags)
  }
}

// The entry at this index says that this member, of those on the roll, arrived or left.
pub spec fn reports(minutes: Review, at: Int, movement: Movement, member: Int) -> Bool {
  0 <= at < min(minutes.entries.size, minutes.history.size)
    and minutes.entries[at].statement is :movement(stated, named)
    and stated == movement
    and any written in named {
      roll.is_meant(minutes.history[at].roll.members, Name(written), member)
    }
}

// A member who left stays out, and one who arrived stays in, until the minutes say otherwise.
pub proof fn a_movement_lasts(
  minutes: Review,
  movement: Movement,
  member: Size,
  moved: Size,
  later: Size,
) {
  require moved < later <= minutes.entries.size and reports(minutes, moved, movement, member)
  require every at in moved + 1..later {
    minutes.entries[at].statement is not :list(..)
      and not reports(minutes, at, if movement is :left { :arrived } else { :left }, member)
  }

  claim minutes.history[later].roll.members.get(member)?.is_present == (movement is :arrived)

  if later > moved + 1 {
    a_movement_lasts(minutes, movement, member, moved, later - 1)
  }
}

// Every pending question was moved by an earlier sentence, which is where its FLAGGED lines begin.
pub proof fn every_question_was_moved(minutes: Review, at: Size) {
  require at <= minutes.entries.size

  claim every question in minutes.history[at].floor.questions {
    any earlier in 0..at {
      minutes.entries[earlier].start == question.moved_at
        and minutes.entries[earlier].statement is :proposal(proposal)
        and proposal.mover == question.mover
    }
  }

  if at > 0 { every_question_was_moved(minutes, at - 1) }
}
