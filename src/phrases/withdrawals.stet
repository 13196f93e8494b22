// Reads how a question ended without a vote, as in "The amendment was withdrawn."
import ../meeting { Reason, Statement }
import ../sentences { Span, vocabulary }
import ./attendance
import ./people
import ./questions { named_degree, naming_words }
import ./votes

const auxiliaries = vocabulary("was is then")
const dropping_verbs = vocabulary("withdrew ruled")

pub fn read_dropped(sentence: Span) -> Statement? {
  words = people.without_lead_in(sentence)
  reason = active_reason(words) else passive_reason(words)
  if named_degree(sentence) is none or (reason is none and not resembles_dropping(sentence)) {
    return none
  }

  if attendance.find_verb(sentence) is not none { return :unclear(:movement) }

  // "Failed for lack of a second" resembles a vote by itself.
  lead_in = sentence.before(sentence.size() - words.size())
  if votes.resembles_vote(if reason == :not_seconded { lead_in } else { sentence }) {
    return :unclear(:vote)
  }

  question = if active_reason(words) is none { words } else { words.after_last(dropping_verbs) }
  (some(degree), some(stated)) =
    (questions.leading_degree(question), reason) else return :unclear(:withdrawal)
  :dropped(degree, stated)
}

fn resembles_dropping(words: Span) -> Bool {
  for at in 0..words.size() {
    is_found = match (words.key(at - 1), words.key(at)) {
      ("be" | "not", "withdrawn") => false
      (_, "withdrawn") | ("not", "seconded") | ("was" | "been", "deferred" | "postponed") => true
      ("withdrew", _) =>
        questions.starts_with_question(words.from(at)) or questions.nouns.has(words.key(at + 1))
      (_, "ruled") => words.from(at).normalized().contains("out of order")
      else => false
    }

    if is_found { return true }
  }

  false
}

fn passive_reason(words: Span) -> Reason? {
  predicate = words.skip(naming_words).skip(auxiliaries)
  match predicate.key(0) {
    "withdrawn" => :withdrawn
    "deferred" | "postponed" | "referred" if is_put_off(words, predicate) => :deferred
    "ruled" if predicate.key(1) == "out" => :out_of_order
    "not" if predicate.key(1) == "seconded" => :not_seconded
    "failed" | "fell" | "lapsed" | "died" if predicate.last_key() is "second" | "seconder" =>
      :not_seconded
    else => none
  }
}

// Tells "The motion was referred to Finance" and "Motion referred to Finance" from "The motion
// referred to the report" and "The motion was referred to by Chen".
fn is_put_off(words: Span, predicate: Span) -> Bool {
  subject = words.before(words.size() - predicate.size())
  is_passive = subject.has("was") or subject.has("is")
  is_shorthand = predicate.size() == 1
    or subject.key(0) is not "the" | "a" | "an" | "this" | "his" | "her" | "their"
  (is_passive or is_shorthand) and (predicate.key(1), predicate.key(2)) is not ("to", "by" | "in")
}

// Reads "Chen withdrew her amendment" and "The chair ruled the motion out of order".
fn active_reason(words: Span) -> Reason? {
  verb = try words.find(dropping_verbs)
  object = words.from(verb + 1)
  if named_degree(object) is none { return none }

  match (words.key(verb), object.skip(naming_words).normalized()) {
    ("withdrew", "") => :withdrawn
    ("ruled", "out of order") => :out_of_order
    else => none
  }
}
