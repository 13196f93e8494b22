// The questions that are before the meeting. No other module can change their words.
import ./procedure { Procedure, Verb }
import ./wording { Action, Word }

pub type Kind =
  // The category, such as "budget", picks a threshold. It's empty for an ordinary motion.
  | motion(category: Text)
  | procedural(Procedure)
  | amendment(Action)
  // An amendment that can't be read or is out of turn. It changes nothing, but it takes its place,
  // so that the vote on it isn't mistaken for a vote on the motion.
  | void_amendment

pub fn Kind.is_motion(self) -> Bool {
  claim result == (self is not :amendment(_) | :void_amendment)

  self is :motion(_) | :procedural(_)
}

pub data Question {
  kind: Kind,
  words: List<Word>,
  mover: Text?,
  // The offset in the minutes of the sentence that moved it.
  moved_at: Size,
  is_debate_closed: Bool = false,
  // If it was aimed at a motion that had left the floor, this is that motion's `moved_at`.
  goes_back_to: Size? = none,
}

// Where the motion was moved that a flag raised now would mark.
pub fn Question.concern(self) -> Size {
  if @kind is :procedural(_) and @goes_back_to is some(target) { target } else { @moved_at }
}

// What a sentence calls a question. The depth is its degree, such as 0 for "the motion".
pub type Naming = at_depth(Size) | main_motion | motion_to(Verb)

pub fn Naming.degree(self) -> Size {
  if self is :at_depth(degree) { degree } else { 0 }
}

// The innermost question is the last. An amendment applies to the question just before it.
pub type Floor { pub readonly questions: List<Question> = [] }
  claim @questions.is_empty() or @questions[0].kind.is_motion()

pub fn Floor.new() -> Floor {
  claim result.questions.is_empty()

  Floor {}
}

// How deep the question at this index is: 0 for a motion, 1 for an amendment to it, and so on.
pub spec fn has_degree(questions: [Question], index: Int, degree: Int) -> Bool {
  0 <= degree <= index < questions.size
    and questions[index - degree].kind.is_motion()
    and every at in index - degree + 1..=index { not questions[at].kind.is_motion() }
}

pub fn Floor.degree(self, index: Size) -> Size {
  require index < @questions.size

  claim never panics
  claim has_degree(@questions, index, result)

  motion = @questions[..index + 1].find_last_where(question => question.kind.is_motion())
  index - (motion else panic("`open` puts a motion under every amendment"))
}

pub fn Floor.innermost_degree(self) -> Size? {
  if @questions.is_empty() { none } else { @degree(@questions.size - 1) }
}

pub spec fn means_innermost(pending: [Question], about: Naming?) -> Bool {
  innermost = pending.last() else return false
  match about {
    none => true
    some(:at_depth(degree)) => has_degree(pending, pending.size - 1, degree)
    some(:main_motion) => innermost.kind is :motion(_)
    some(:motion_to(verb)) => innermost.kind is :procedural(moved) and moved.verb == verb
  }
}

pub fn Floor.is_in_turn(self, about: Naming?) -> Bool {
  claim result == means_innermost(@questions, about)

  innermost = @questions.last() else return false
  match about {
    none => true
    some(:at_depth(degree)) => @innermost_degree() == degree
    some(:main_motion) => innermost.kind is :motion(_)
    some(:motion_to(verb)) => innermost.kind is :procedural(moved) and moved.verb == verb
  }
}

pub fn Floor.open(edit self, take question: Question) {
  require question.kind.is_motion() or not @questions.is_empty()

  claim @questions == old @questions + [question]

  @questions.push(question)
}

// `after` is `before` without its innermost question. Nothing else differs, except that an
// amendment that carried and fits has been applied to the question that it amends.
pub spec fn is_settled(before: [Question], has_carried: Bool, after: [Question]) -> Bool {
  question = before.last() else return false
  rest = before[..before.size - 1]
  target = rest.last() else return after == rest
  :amendment(action) = question.kind else return after == rest
  if not has_carried or not wording.fits(target.words, action, question.words) {
    return after == rest
  }

  at = rest.size - 1
  after.size == rest.size
    and after[..at] == rest[..at]
    and after[at] == Question { ..target, words: after[at].words }
    and wording.is_amended(target.words, action, question.words, after[at].words)
}

// Takes the innermost question off the floor, and returns it.
pub fn Floor.settle(edit self, has_carried: Bool) -> Question {
  require not @questions.is_empty()

  claim result == (old @questions).last()
  claim is_settled(old @questions, has_carried, @questions)

  question = @questions.remove(@questions.size - 1)
  if has_carried and question.kind is :amendment(action) and not @questions.is_empty() {
    edit target = @questions[@questions.size - 1]

    // There's no safe guess at where a misfit belongs. The caller reports it, by `misfit`.
    target.words = wording.amended(target.words, action, question.words) catch _ { return question }
  }

  question
}

pub fn Floor.close_debate(edit self) {
  require not @questions.is_empty()

  @questions[@questions.size - 1].is_debate_closed = true
}

// Takes the question at this index off the floor, with all that's on top of it, and settles none.
pub fn Floor.remove_from(edit self, index: Size) -> (Question, List<Question>) {
  require index < @questions.size

  on_top = @questions.split_off(index + 1)
  (@questions.remove(index), on_top)
}

// Puts a motion back, with what was on top of it, on top of anything that's pending.
pub fn Floor.restore(edit self, take returning: List<Question>) {
  require returning.first()?.kind is some(:motion(_))

  @questions.append(returning)
}

// Returns why the innermost question couldn't be applied, if it's an amendment that doesn't fit.
pub fn Floor.misfit(self) -> wording.Misfit? {
  [.., target, question] = @questions else return none
  :amendment(action) = question.kind else return none
  _ = wording.amended(target.words, action, question.words) catch misfit { return misfit }
  none
}
