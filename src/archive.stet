// The ordinary motions that have left the floor, and that a procedural motion may go back to.
import ./floor { Question }
import ./procedure { Procedure, Purpose, Verb }
import ./settlements { Vote }
import ./wording { Word }

// How a motion was set aside: by a motion in these words, or as in "The motion was deferred."
pub type Means = motion(List<Word>) | declaration(Verb)

// `on_top` is what was pending on top of the motion, innermost last.
pub type State = set_aside(Means, on_top: List<Question>) | voted(Vote) | rescinded(Vote, at: Size)

// `left_at` is the offset in the minutes of the sentence that took the motion off the floor.
pub data Record { motion: Question, left_at: Size, state: State }

// What returns to the floor if this motion is brought back. One that was voted on is open to
// amendment again.
pub fn Record.questions(self) -> List<Question> {
  match @state {
    :set_aside(_, on_top) => [@motion] + on_top
    else => [Question { ..@motion, is_debate_closed: false }]
  }
}

pub fn Record.is_decision(self) -> Bool {
  @state is :voted(vote) | :rescinded(vote, _) and vote.verdict.outcome is :carried
}

fn Record.is_possible_target(self, purpose: Purpose) -> Bool {
  match purpose {
    :close | :set_aside => false
    :resume => @state is :set_aside(..)
    :reconsider => @state is :voted(_)
    :rescind => @state is :voted(vote) and vote.verdict.outcome is :carried
  }
}

// The records are in the order that their motions left the floor.
pub type Archive { pub readonly records: List<Record> = [] }
  claim every record in @records { record.motion.kind is :motion(_) }

pub fn Archive.new() -> Archive {
  claim result.records.is_empty()

  Archive {}
}

pub fn Archive.add(edit self, take record: Record) {
  require record.motion.kind is :motion(_)

  @records.push(record)
}

pub fn Archive.remove(edit self, index: Size) -> Record { @records.remove(index) }

pub fn Archive.rescind(edit self, index: Size, offset: Size) {
  :voted(vote) = @records[index].state else panic("only a decision is a target for rescinding")
  @records[index].state = :rescinded(vote, offset)
}

pub spec fn could_be_target(record: Record, moved: Procedure) -> Bool {
  is_open = match record.state {
    :set_aside(..) => moved.verb is :resume
    :voted(vote) =>
      moved.verb is :reconsider or (moved.verb is :rescind and vote.verdict.outcome is :carried)
    :rescinded(..) => false
  }

  is_open and match moved.aim {
    :unstated | :the_amendment(_) => false
    :the_motion => true
    :quoted(phrase) => wording.occurs(record.motion.words, phrase)
  }
}

// "The motion" is the latest that it could be, and a quotation has to leave only one.
pub spec fn is_aimed_at(records: [Record], moved: Procedure, index: Int) -> Bool {
  0 <= index < records.size
    and could_be_target(records[index], moved)
    and every at, other in records {
      if could_be_target(other, moved) { at == index or (at < index and moved.aim is :the_motion) }
    }
}

// Returns the one record that a procedural motion would be aimed at, if it were moved now.
pub fn Archive.find(self, moved: Procedure) -> Size? {
  claim every index: Size { (result == index) == is_aimed_at(@records, moved, index) }

  purpose = moved.verb.purpose
  match moved.aim {
    :unstated | :the_amendment(_) => none
    :the_motion => @records.find_last_where(record => record.is_possible_target(purpose))
    :quoted(phrase) => {
      first = try @records.find_where(record => record.is_quoted(purpose, phrase))
      if @records[first + 1..].any(record => record.is_quoted(purpose, phrase)) {
        none
      } else {
        first
      }
    }
  }
}

fn Record.is_quoted(self, purpose: Purpose, phrase: [Word]) -> Bool {
  @is_possible_target(purpose) and wording.contains(@motion.words, phrase)
}

pub spec fn is_still_target(records: [Record], question: Question, index: Int) -> Bool {
  :procedural(moved) = question.kind else return false
  0 <= index < records.size
    and question.goes_back_to == records[index].motion.moved_at
    and could_be_target(records[index], moved)
    and (moved.aim is :the_motion or is_aimed_at(records, moved, index))
    and every later in index + 1..records.size {
      question.goes_back_to != records[later].motion.moved_at
    }
}

// Returns the record that a pending question was aimed at when it was moved, if that's still its
// single target. Business in between can't give it another.
pub fn Archive.target(self, question: Question) -> Size? {
  claim every index: Size {
    (result == index) == is_still_target(@records, question, index)
  }

  (:procedural(moved), some(moved_at)) = (question.kind, question.goes_back_to) else return none
  index = try @records.find_last_where(record => record.motion.moved_at == moved_at)
  is_target = if moved.aim is :the_motion {
    @records[index].is_possible_target(moved.verb.purpose)
  } else {
    @find(moved) == index
  }

  if is_target { index } else { none }
}
