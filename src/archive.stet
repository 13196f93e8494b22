// The ordinary motions that have left the floor, and that a procedural motion may go back to.
import ./floor { Question }
import ./procedure { Verb }
import ./wording { Word }

// How a motion was set aside: by a motion in these words, or as in "The motion was deferred."
pub type Means = motion(List<Word>) | declaration(Verb)

// `on_top` is what was pending on top of the motion, innermost last.
pub type State = set_aside(Means, on_top: List<Question>)

// `left_at` is the offset in the minutes of the sentence that took the motion off the floor.
pub data Record { motion: Question, left_at: Size, state: State }

// The records are in the order that their motions left the floor.
pub type Archive { pub readonly records: List<Record> = [] }

pub fn Archive.new() -> Archive {
  claim result.records.is_empty()

  Archive {}
}

pub fn Archive.add(edit self, take record: Record) { @records.push(record) }
