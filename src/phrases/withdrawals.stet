// Reads how a question ended without a vote, as in "The amendment was withdrawn."
import ../sentences { Span, vocabulary }
import ../statements { Deferral, Reason, Statement }
import ./attendance
import ./ballots
import ./fronts
import ./numbers
import ./procedures
import ./questions { named_degree, naming_words, question_nouns }
import ./results

// Only these plain forms end a question. Another, such as "has been withdrawn", is flagged.
const before_reason = vocabulary("was is then")

const dropping_verbs = vocabulary("withdrew ruled")
const vague_verbs = vocabulary("tabled lapsed")
const before_vague_verb = vocabulary("was is has had been then therefore also , as amended")
const description_openers = vocabulary("to that on by from about for moved (")

table whole_sentence(words: Str) -> Reason? {
  "withdrawn" => :withdrawn
  "not seconded" or "no seconder" or "there was no seconder" => :not_seconded
  else        => none
}

pub fn read_dropped(sentence: Span) -> Statement? {
  if unnamed_reason(sentence) is some(reason) { return :dropped(none, reason) }

  (lead_in, words) = fronts.cut(sentence, :lead_in)
  reason = active_reason(words) else passive_reason(words)
  if named_degree(sentence) is none or (reason is none and not resembles_dropping(sentence)) {
    return none
  }

  if attendance.has_movement(sentence) { return :unclear(:movement) }
  if reason is none and results.is_beside_unread_vote(sentence) { return :unclear(:second_result) }

  // "Failed for lack of a second" resembles a vote by itself.
  if ballots.resembles_vote(if reason == :not_seconded { lead_in } else { sentence }) {
    return :unclear(:vote)
  }

  question = if active_reason(words) is none { words } else { words.after_last(dropping_verbs) }
  (some(about), some(stated)) =
    (questions.leading_naming(question), reason) else return :unclear(:withdrawal)

  // Only a motion can be set aside. An amendment that's deferred is gone.
  if about.degree() == 0
      and procedures.set_aside_by(after_question(words).key(0)) is some(verb)
      and stated is :deferred {
    :deferral(Deferral { about, verb })
  } else {
    :dropped(about, stated)
  }
}

// Reads "Withdrawn" and "4.2 No seconder", but not "3 withdrawn", which counts something.
fn unnamed_reason(sentence: Span) -> Reason? {
  (bullet, words) = fronts.cut(sentence, :bullet)
  if words.size() > 4 { return none }

  is_quantity = numbers.count(bullet.last_key()) is not none
  if is_quantity { none } else { whole_sentence(words.normalized()) }
}

// Flags "The motion was tabled" and "Chen's amendment lapsed". Committees differ on what they mean.
pub fn read_near_miss(sentence: Span) -> Statement? {
  words = fronts.without(sentence, :lead_in)
  verb = try words.find(vague_verbs)
  last =
    try words.before(verb).tokens.find_last_where(token => not before_vague_verb.has(token.key))
  subject = words.before(last + 1)

  // Otherwise it may be an adjective, as in "the motion tabled by Chen" or "on lapsed permits".
  is_verb = last + 1 < verb or verb + 1 == words.size() or last == 0
  is_of_question = if ends_with_question(subject) {
    is_verb or words.key(verb) == "lapsed"
  } else {
    is_verb and describes_question(subject)
  }

  if not is_of_question { return none }

  // Whether "The motion was tabled" is flagged depends on what comes just before it.
  is_only_tabled = words.key(verb) == "tabled"
    and subject.skip(naming_words).is_empty()
    and procedures.is_when_or_where(words.from(verb + 1))
  match questions.naming(subject) {
    some(about) if is_only_tabled and about.degree() == 0 =>
      :deferral(Deferral { about, verb: :lay_on_table })
    else => :unclear(:withdrawal)
  }
}

// True of "Chen's amendment" and "the question", but not of "the report on the motion".
fn ends_with_question(subject: Span) -> Bool {
  if subject.last_key() is "question" | "proposal" { return subject.skip(naming_words).is_empty() }
  question_nouns.has(subject.last_key()) and subject.key(subject.size() - 3) is not "on" | "about"
}

// True of "The motion to buy a bus", but not of "The motion concerns a permit that".
fn describes_question(subject: Span) -> Bool {
  name = subject.leading(naming_words)
  noun = name.tokens.find_last_where(token => question_nouns.has(token.key)) else return false
  description_openers.has(subject.from(noun + 1).skip(before_vague_verb).key(0))
}

fn resembles_dropping(words: Span) -> Bool {
  for at in 0..words.size() {
    is_found = match (words.key(at - 1), words.key(at)) {
      ("be" | "not", "withdrawn") => false
      (_, "withdrawn") | ("not", "seconded") | ("was" | "been", "deferred" | "postponed") => true
      ("withdrew", _) =>
        questions.starts_with_question(words.from(at)) or question_nouns.has(words.key(at + 1))
      (_, "ruled") => words.from(at).normalized().contains("out of order")
      else => false
    }

    if is_found { return true }
  }

  false
}

fn after_question(words: Span) -> Span { words.skip(naming_words).skip(before_reason) }

fn passive_reason(words: Span) -> Reason? {
  predicate = after_question(words)
  match predicate.key(0) {
    "withdrawn" => :withdrawn
    "deferred" | "postponed" | "referred" if is_put_off(words, predicate) => :deferred
    "ruled" if predicate.key(1) == "out" => :out_of_order
    "not" if predicate.key(1) == "seconded" => :not_seconded
    "failed" | "fell" | "lapsed" | "died" if predicate.last_key() is "second" | "seconder" =>
      :not_seconded
    else => none
  }
}

// Tells "The motion was referred to Finance" and "Motion referred to Finance" from "The motion
// referred to the report" and "The motion was referred to by Chen".
fn is_put_off(words: Span, predicate: Span) -> Bool {
  subject = words.without_end(predicate)
  is_passive = subject.has("was") or subject.has("is")
  is_shorthand = predicate.size() == 1
    or subject.key(0) is not "the" | "a" | "an" | "this" | "his" | "her" | "their"
  (is_passive or is_shorthand) and (predicate.key(1), predicate.key(2)) is not ("to", "by" | "in")
}

// Reads "Chen withdrew her amendment" and "The chair ruled the motion out of order".
fn active_reason(words: Span) -> Reason? {
  verb = try words.find(dropping_verbs)
  object = words.from(verb + 1)
  if named_degree(object) is none { return none }

  match (words.key(verb), object.skip(naming_words).normalized()) {
    ("withdrew", "") => :withdrawn
    ("ruled", "out of order") => :out_of_order
    else => none
  }
}
