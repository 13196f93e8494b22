// Tells a procedural motion, such as "to close debate", from an ordinary one by its wording.
import ../procedure { Aim, Procedure, Verb }
import ../sentences { Span, tokenize, vocabulary }
import ../wording
import ./amendments { amendment_nouns }
import ./questions

// What can come before the "motion" that a procedural motion is aimed at. "A" isn't here, since "to
// table a motion" is aimed at nothing that's pending.
const before_target = vocabulary("the this his her their main original substantive")

// With no target, "until the next meeting" is as much as can follow a verb that sets aside.
const max_words_without_target = 4

pub fn read_procedure(words: Span) -> Procedure? {
  (verb, rest) = opening(words) else return read_passive(words)
  Procedure { verb, aim: try read_aim(verb, rest) }
}

// Reads "that the motion be deferred until May".
fn read_passive(words: Span) -> Procedure? {
  (aim, predicate) = try leading_name(try words.after("that"))
  rest = try predicate.after("be")
  verb = try set_aside_by(rest.key(0))
  if is_when_or_where(rest.from(1)) { Procedure { verb, aim } } else { none }
}

pub fn set_aside_by(participle: Str) -> Verb? {
  Verb.all.first_where(verb => verb.purpose is :set_aside and verb.participle == participle)
}

// Returns the verb that the wording stands for, and what follows it.
fn opening(words: Span) -> (Verb, Span)? {
  if (words.after("to") else words.after("that we")) is some(rest) { return leading_verb(rest) }

  rest = after_previous_question(words) else words.after("that the question be now put")
  (:close_debate, try rest)
}

pub fn after_previous_question(words: Span) -> Span? {
  words.after("the previous question") else words.after("previous question")
}

// Returns the verb that these words begin with, and what follows it.
pub fn leading_verb(words: Span) -> (Verb, Span)? {
  for verb in Verb.all {
    if words.after(verb.phrase) is some(rest) { return (verb, rest) }
  }

  if words.after("take from the table") is some(rest) { return (:resume, rest) }
  (:close_debate, try words.after("close the debate"))
}

// Returns none if what follows the verb names anything else, which makes the motion ordinary.
pub fn read_aim(verb: Verb, words: Span) -> Aim? {
  match verb.purpose {
    :close => if words.is_empty() { :unstated } else { whole_name(try words.after("on")) }
    :set_aside => {
      (aim, rest) = leading_name(words) else (Aim.unstated, words)
      if is_when_or_where(rest) and not may_name_something_else(words) { aim } else { none }
    }
    :reconsider if words.is_empty() => :the_motion
    :resume | :reconsider | :rescind => if words.size() == 1
        and words.quoted(0) is some(quotation) {
      :quoted(wording.split(quotation))
    } else {
      whole_name(words)
    }
  }
}

// True of nothing at all, and of "indefinitely", "until May", "for a week" and "to Finance".
pub fn is_when_or_where(words: Span) -> Bool {
  rest = words.after(",") else words
  rest.is_empty() or rest.key(0) is "until" | "for" | "to" or rest.normalized() == "indefinitely"
}

// True of "to defer for one year the rise in fees", which is an ordinary motion all the same.
pub fn resembles_setting_aside(words: Span) -> Bool {
  opening(words) is some((verb, rest))
    and verb.purpose is :set_aside
    and may_name_something_else(rest)
}

// Words are counted as the clerk would count them, so "2027-05-01" is one, and a comma is none.
fn may_name_something_else(after_verb: Span) -> Bool {
  words = after_verb.written()
    .words()
    .filter(word => tokenize(word).any(token => token.kind is not :mark))
  is_when_or_where(after_verb) and words.size > max_words_without_target
}

fn whole_name(words: Span) -> Aim? {
  (aim, rest) = try leading_name(words)
  if rest.is_empty() { aim } else { none }
}

// Reads "the main motion" or "the amendment to the motion", and returns what follows it.
fn leading_name(words: Span) -> (Aim, Span)? {
  name = words.skip(before_target)
  if name.key(0) is "motion" | "resolution" {
    return (:the_motion, name.from(1).after("as amended") else name.from(1))
  }

  if not amendment_nouns.has(name.key(0)) { return none }

  var rest = name.from(1)
  while rest.after("to the amendment") is some(later) { rest = later }
  degree = try questions.named_degree(name.without_end(rest))
  (:the_amendment(degree), rest.after("to the motion") else rest)
}
