// Procedural motions, which act on another question and are never decisions themselves.
import ./floor { Floor, Question }

pub table Verb | phrase: Str {
  close_debate | "close debate"
}

// How the motion names its target.
pub type Aim = unstated | the_motion | the_amendment

// This is read when the motion is moved, so amending its words doesn't change what it does.
pub data Procedure { verb: Verb, aim: Aim }

// Returns where the target of this question is, if it's a procedural motion that has one.
pub fn target(question: Question, beneath: [Question]) -> Size? {
  :procedural(procedure) = question.kind else return none
  if procedure.aim is :the_amendment { return none }

  next = try beneath.last()
  if procedure.aim is :the_motion and not next.kind.is_motion() { none } else { beneath.size - 1 }
}

// Does what a procedural motion says, once it has carried and left the floor.
pub fn carry_out(question: Question, edit pending: Floor) {
  if target(question, pending.questions) is not none { pending.close_debate() }
}
