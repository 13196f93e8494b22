// Procedural motions, which act on another question and are never decisions themselves.
import ./archive { Archive, Record }
import ./floor { Floor, Question }
import ./wording { Word }

pub type Purpose = close | set_aside | resume | reconsider | rescind

pub table Verb | phrase: Str    | participle: Str | purpose: Purpose {
  close_debate | "close debate" | "closed"        | :close
  lay_on_table | "table"        | "tabled"        | :set_aside
  defer        | "defer"        | "deferred"      | :set_aside
  postpone     | "postpone"     | "postponed"     | :set_aside
  refer        | "refer"        | "referred"      | :set_aside
  resume       | "resume"       | "resumed"       | :resume
  reconsider   | "reconsider"   | "reconsidered"  | :reconsider
  rescind      | "rescind"      | "rescinded"     | :rescind
}

// How the motion names its target.
pub type Aim = unstated | the_motion | the_amendment | quoted(List<Word>)

// This is read when the motion is moved, so amending its words doesn't change what it does.
pub data Procedure { verb: Verb, aim: Aim }

// Returns which of the questions beneath it a procedural motion is aimed at, if any.
pub fn pending_target(moved: Procedure, beneath: [Question]) -> Size? {
  if moved.aim is :the_amendment { return none }

  match moved.verb.purpose {
    :close => {
      next = try beneath.last()
      if moved.aim is :the_motion and not next.kind.is_motion() { return none }
      beneath.size - 1
    }
    :set_aside => beneath.find_last_where(pending => pending.kind is :motion(_))
    :resume | :reconsider | :rescind => none
  }
}

// Does what a procedural motion says, once it has carried at `offset` and left the floor.
// Returns what it did, or none if it has no target.
pub fn carry_out(
  question: Question,
  offset: Size,
  edit pending: Floor,
  edit past: Archive,
) -> Purpose? {
  :procedural(moved) = question.kind else return none
  index = try (pending_target(moved, pending.questions) else past.target(question))
  match moved.verb.purpose {
    :close => pending.close_debate()
    :set_aside => {
      (motion, on_top) = pending.remove_from(index)
      past.add(Record {
        motion,
        left_at: offset,
        state: :set_aside(:motion(question.words), on_top),
      })
    }
    :resume | :reconsider => pending.restore(past.remove(index).questions())
    :rescind => past.rescind(index, offset)
  }

  moved.verb.purpose
}
