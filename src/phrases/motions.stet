// Reads "Ruiz moved that …", "Moved by Ruiz, seconded by Chen, to …" and "Chen moved to amend …".
import ../meeting { Proposal, Statement }
import ../sentences { Span, is_capitalized, is_initials, vocabulary }
import ../wording
import ./amendments
import ./attendance
import ./numbers
import ./people
import ./votes

const verbs = vocabulary("moved moves")
const loose_verbs = vocabulary("proposed proposes offered")
const nouns = vocabulary("motion resolution recommendation recommendations")
const body_openers = vocabulary("that to approval adoption acceptance adjournment \" “")
const credit_openers = vocabulary(", : ( by and seconded")
const seconder_links = vocabulary("and , ;")
const articles = vocabulary("as a an the his her their following main ordinary")
const things_that_move_on = vocabulary("discussion debate meeting committee business attention")

pub fn read_proposal(sentence: Span) -> Statement? {
  is_labeled = sentence.key(0) == "motion" and sentence.key(1) is "by" | ":"
  verb = if is_labeled { 0 } else { try (sentence.find(verbs) else sentence.find(loose_verbs)) }
  (subject, rest) = (sentence.before(verb), sentence.from(verb + 1))
  body_start = rest.tokens.find_where(token => {
    token.kind is :quotation or body_openers.has(token.key) or amendments.nouns.has(token.key)
  }) else rest.size()

  (preamble, body) = (rest.before(body_start), rest.from(body_start))
  if is_other_sense(subject, preamble, body) { return none }
  if loose_verbs.has(sentence.key(verb)) and not is_formal(preamble, body) { return none }

  var proposal = if amendments.is_amendment(body) or subject.find(amendments.nouns) is not none {
    amendments.read_amendment(without_seconder(body.without_stop()))
  } else {
    read_motion(category(preamble), body)
  }

  proposal.mover = mover(subject, preamble)
  if attendance.find_verb(subject) is not none { proposal.unclear = :movement }
  :proposal(proposal)
}

// Tells a motion from "Discussion moved to parking" and "The stop was moved to Elm Street".
fn is_other_sense(subject: Span, preamble: Span, body: Span) -> Bool {
  if preamble.find(nouns) is not none or amendments.nouns.has(body.key(0)) { return false }

  credits = preamble.skip(articles)
  if body.is_empty() or not (credits.is_empty() or credit_openers.has(credits.key(0))) {
    return true
  }

  if body.key(0) != "to" or amendments.is_amendment(body) { return false }

  things_that_move_on.has(subject.last_key())
    or (is_passive(subject) and not subject.has("it") and subject.find(nouns) is none)
    or (not subject.is_empty() and not is_passive(subject) and people.subjects(subject).is_empty())
    or articles.has(body.key(1))
    or body.key(1) == "item"
    or numbers.starts_with_digit(body.key(1))
    or is_capitalized(body.from(1).written())
}

// "Chen proposed an amendment" moves one. "Chen proposed that we wait" is only talk, and so is
// "Lee opposed the proposed amendment".
fn is_formal(preamble: Span, body: Span) -> Bool {
  if preamble.is_empty() {
    return body.key(0) is "to" | "that" and amendments.is_amendment(body)
  }

  articles.has(preamble.key(0))
    and (preamble.find(nouns) is not none or amendments.is_amendment(body))
}

fn is_passive(subject: Span) -> Bool { subject.last_key() is "was" | "were" | "is" | "be" | "been" }

fn mover(subject: Span, preamble: Span) -> Text? {
  if preamble.key(0) == "by" {
    names = people.split_list(preamble.from(1).without_stop())
    name = try names.first()
    return copy name.before(name.find(credit_openers) else name.size()).written()
  }

  if is_passive(subject) { none } else { copy try people.subjects(subject).first() }
}

// Returns "budget" from "as a budget motion".
fn category(preamble: Span) -> Text {
  before_noun = preamble.before(preamble.find(nouns) else return "")
  article = before_noun.tokens.find_last_where(token => articles.has(token.key)) else return ""
  before_noun.from(article + 1).normalized()
}

fn read_motion(category: Str, body: Span) -> Proposal {
  words = without_seconder(if body.ends_with_abbreviation() { body } else { body.without_stop() })
  quotation = if words.size() == 1 { words.quoted(0) } else { none }
  text = quotation else words.written()
  is_clear = quotation is not none or has_clear_end(body, words)
  Proposal {
    kind: :motion(category),
    words: wording.split(text),
    unclear: if text.is_blank() { :motion } else if is_clear { none } else { :wording_end },
  }
}

// Wording that isn't in quotes ends with its sentence, so any doubt about that end is reported.
// With no full stop, it may go on in the next line.
fn has_clear_end(body: Span, words: Span) -> Bool {
  has_open_quote = words.has("\"") or words.has("“")
  body.is_finished()
    and not body.may_be_cut_short()
    and not words.may_be_two_sentences()
    and not may_have_lost_label(words, body.from(words.size()))
    and not has_open_quote
    and not votes.resembles_vote(body)
}

// In "that we fund routes A and B. Lee seconded" and "that we use Elm Street and Avenue B. Lee
// seconded", what was dropped as the seconder's initial may have been the end of the wording.
fn may_have_lost_label(words: Span, ending: Span) -> Bool {
  name = ending.without_stop().skip(seconder_links)
  name.last_key() == "seconded"
    and name.may_be_two_sentences()
    and (is_initials(words.last_key()) or not is_initials(name.key(0)))
}

// Drops a closing ", seconded by Chen" or "and Chen seconded", but not the end of "that an officer
// be seconded" or "that an officer be seconded by May".
fn without_seconder(body: Span) -> Span {
  at = body.tokens.find_last_where(token => token.key == "seconded") else return body
  if body.key(at + 1) == "by" and body.key(at - 1) is "," | ";" | "(" { return body.before(at - 1) }
  if at + 1 < body.size() { return body }

  words = people.without_suffix(body.before(at))
  link = words.tokens.find_last_where(token => seconder_links.has(token.key)) else return body
  name = words.from(link + 1)
  if not people.is_capitalized_name(name) or is_passive(name) { return body }
  body.before(if body.key(link - 1) is "," | ";" { link - 1 } else { link })
}
