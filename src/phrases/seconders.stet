// Tells the seconder at the end of a motion or an amendment from the words that were moved.
import ../sentences { Span, is_initials, vocabulary }
import ./ballots
import ./people

// Each of these can begin a seconder's ending.
const ending_links = vocabulary("and , ; ( [")

// Where a seconder's name may really have ended. Only here is a full stop a break, since one that
// was taken for an initial's may end the sentence.
const name_breaks = vocabulary("and , ; .")

table closing_bracket(link: Str) -> Str? {
  "("  => ")"
  "["  => "]"
  else => none
}

// Drops each ending such as "and Chen seconded it" or "(seconded by Chen)".
pub fn without_endings(body: Span) -> Span {
  var words = body
  while ending_start(words) is some(start) { words = body.before(start) }
  words
}

fn ending_start(body: Span) -> Size? {
  verb = try last_verb(body)
  link = try people.without_suffix(body.before(verb)).tokens
    .find_last_where(token => ending_links.has(token.key))
  var clause = body
  if closing_bracket(body.key(link)) is some(bracket) {
    if body.last_key() != bracket { return none }
    clause = body.before(body.size() - 1).without_stop()
  }

  (subject, predicate) = (clause.before(verb).from(link + 1), clause.from(verb))
  is_ending = if subject.is_empty() {
    body.key(link) != "and" and is_shorthand(predicate)
  } else {
    is_active_clause(subject, predicate) or is_passive_clause(subject, predicate)
  }

  if not is_ending { return none }
  if body.key(link - 1) is "," | ";" { link - 1 } else { link }
}

fn last_verb(body: Span) -> Size? {
  for at in reverse 0..body.size() {
    if (body.key(at), body.key(at + 1)) is ("seconded", _) | ("second", "by") { return at }
  }

  none
}

// True of "seconded by Chen", "second by Chen" and "seconded Chen".
fn is_shorthand(words: Span) -> Bool {
  name = words.from(if words.key(1) == "by" { 2 } else { 1 })
  (is_name(name) or (says_seconded_by(words) and people.names_only_people(name)))
    and not hides_vote(name)
}

// True of "Chen seconded", "which Chen seconded" and "Chen seconded it".
fn is_active_clause(subject: Span, predicate: Span) -> Bool {
  if people.is_passive(subject) { return false }

  object = predicate.from(1)
  if subject.key(0) == "which" { return is_name(subject.from(1)) and object.is_empty() }
  is_name(subject) and (object.is_empty() or is_what_was_moved(object))
}

// True of "was seconded by Chen", "which was seconded by Chen" and "it was seconded by Chen".
fn is_passive_clause(subject: Span, predicate: Span) -> Bool {
  if subject.last_key() != "was" or not says_seconded_by(predicate) { return false }

  (question, name) = (subject.before(subject.size() - 1), predicate.from(2))
  (question.is_empty() or question.normalized() == "which" or is_what_was_moved(question))
    and is_name(name)
    and not hides_vote(name)
}

fn says_seconded_by(words: Span) -> Bool { words.key(0) == "seconded" and words.key(1) == "by" }

// An ending is dropped from the wording, so only these exact words will do.
fn is_what_was_moved(words: Span) -> Bool {
  words.normalized() is "it" | "this" | "the motion" | "the amendment"
}

fn is_name(words: Span) -> Bool { people.is_capitalized_name(people.without_suffix(words)) }

// "Chen and CARRIED" looks like two names, and "Mei C. Carried" like one.
fn hides_vote(name: Span) -> Bool {
  at = name.tokens.find_last_where(token => name_breaks.has(token.key)) else return false
  ballots.resembles_vote(name.from(at + 1))
}

// Whether a seconder may be left in these words. "That an officer be seconded" names none.
pub fn may_be_in(words: Span) -> Bool {
  for at in 0..words.size() {
    if words.key(at) == "seconded" and words.key(at - 1) != "be" { return true }
  }

  false
}

// In "that we fund routes A and B. Lee seconded" and "that we use Elm Street and Avenue B. Lee
// seconded it", what was dropped as the seconder's initial may have been the end of the wording.
pub fn may_have_lost_label(words: Span, ending: Span) -> Bool {
  verb = ending.tokens.find_where(token => token.key == "seconded") else return false
  clause = ending.before(verb + 1).skip(name_breaks)
  clause.key(0) is not "which" | "(" | "["
    and clause.may_be_two_sentences()
    and (is_initials(words.last_key()) or not is_initials(clause.key(0)))
}
