// Procedural motions, which act on another question and are never decisions themselves.
import ./archive { Archive, Record }
import ./floor { Floor, Question }
import ./wording { Word }

pub type Purpose = close | set_aside | resume | reconsider | rescind

pub table Verb | phrase: Str    | participle: Str | purpose: Purpose {
  close_debate | "close debate" | "closed"        | :close
  lay_on_table | "table"        | "tabled"        | :set_aside
  defer        | "defer"        | "deferred"      | :set_aside
  postpone     | "postpone"     | "postponed"     | :set_aside
  refer        | "refer"        | "referred"      | :set_aside
  resume       | "resume"       | "resumed"       | :resume
  reconsider   | "reconsider"   | "reconsidered"  | :reconsider
  rescind      | "rescind"      | "rescinded"     | :rescind
}

// How the motion names its target. "The amendment to the amendment" has degree 2.
pub type Aim = unstated | the_motion | the_amendment(degree: Size) | quoted(List<Word>)

// This is read when the motion is moved, so amending its words doesn't change what it does.
pub data Procedure { verb: Verb, aim: Aim }

// Debate is closed on the question just beneath, and the innermost ordinary motion is set aside.
pub spec fn is_pending_target(moved: Procedure, beneath: [Question], index: Int) -> Bool {
  if not (0 <= index < beneath.size) { return false }

  match moved.verb {
    :close_debate => index == beneath.size - 1
      and (moved.aim is not :the_motion or beneath[index].kind is :motion(_) | :procedural(_))
      and if moved.aim is :the_amendment(degree) { floor.has_degree(beneath, index, degree) }
    :lay_on_table | :defer | :postpone | :refer => moved.aim is not :the_amendment(_)
      and beneath[index].kind is :motion(_)
      and every above in index + 1..beneath.size { beneath[above].kind is not :motion(_) }
    :resume | :reconsider | :rescind => false
  }
}

// Returns which of the questions beneath it a procedural motion is aimed at, if any.
pub fn pending_target(moved: Procedure, beneath: [Question]) -> Size? {
  claim every index: Size {
    (result == index) == is_pending_target(moved, beneath, index)
  }

  match moved.verb.purpose {
    :close => {
      next = try beneath.last()
      if moved.aim is :the_motion and not next.kind.is_motion() { return none }
      if moved.aim is :the_amendment(degree) {
        motion = try beneath.find_last_where(pending => pending.kind.is_motion())
        if beneath.size - 1 - motion != degree { return none }
      }

      beneath.size - 1
    }
    :set_aside if moved.aim is :the_amendment(_) => none
    :set_aside => beneath.find_last_where(pending => pending.kind is :motion(_))
    :resume | :reconsider | :rescind => none
  }
}

// Where the target is: among the questions beneath, or else in the archive.
pub fn target(question: Question, beneath: [Question], past: Archive) -> Size? {
  claim every index: Size {
    (result == index)
      == (question.kind is :procedural(moved)
        and (is_pending_target(moved, beneath, index)
          or archive.is_still_target(past.records, question, index)))
  }

  :procedural(moved) = question.kind else return none
  pending_target(moved, beneath) else past.target(question)
}

// The question, which carried at `offset`, has acted on the target at this index. Nothing else
// differs between the pending questions and the records before, and those after.
pub spec fn is_carried_out(
  question: Question,
  offset: Size,
  found: Size?,
  pending: [Question],
  records: [Record],
  pending_after: [Question],
  records_after: [Record],
) -> Bool {
  (:procedural(moved), some(at)) =
    (question.kind, found) else return pending_after == pending and records_after == records

  match moved.verb {
    :close_debate => at < pending.size
      and pending_after == pending[..at] + [Question { ..pending[at], is_debate_closed: true }]
      and records_after == records
    :lay_on_table | :defer | :postpone | :refer => at < pending.size
      and pending_after == pending[..at]
      and records_after.last() is some(record)
      and records_after == records + [record]
      and record.left_at == offset
      and record.motion == pending[at]
      and record.state is :set_aside(means, on_top)
      and means == :motion(question.words)
      and on_top == pending[at + 1..]
    :resume => at < records.size
      and records[at].state is :set_aside(_, on_top)
      and pending_after == pending + [records[at].motion] + on_top
      and records_after == records[..at] + records[at + 1..]
    :reconsider => at < records.size
      and pending_after == pending + [Question { ..records[at].motion, is_debate_closed: false }]
      and records_after == records[..at] + records[at + 1..]
    :rescind => at < records.size
      and records[at].state is :voted(vote)
      and pending_after == pending
      and records_after
        == records[..at]
          + [Record { ..records[at], state: :rescinded(vote, offset) }]
          + records[at + 1..]
  }
}

// Does what a procedural motion says, once it has carried at `offset` and left the floor.
// Returns what it did, or none if it has no target.
pub fn carry_out(
  question: Question,
  offset: Size,
  edit pending: Floor,
  edit past: Archive,
) -> Purpose? {
  claim is_carried_out(
    question,
    offset,
    target(question, (old pending).questions, old past),
    (old pending).questions,
    (old past).records,
    pending.questions,
    past.records,
  )

  :procedural(moved) = question.kind else return none
  index = try target(question, pending.questions, past)
  match moved.verb.purpose {
    :close => pending.close_debate()
    :set_aside => {
      (motion, on_top) = pending.remove_from(index)
      past.add(Record {
        motion,
        left_at: offset,
        state: :set_aside(:motion(question.words), on_top),
      })
    }
    :resume | :reconsider => pending.restore(past.remove(index).questions())
    :rescind => past.rescind(index, offset)
  }

  moved.verb.purpose
}
