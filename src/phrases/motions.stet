// Reads "Ruiz moved that …", "Moved by Ruiz, seconded by Chen, to …" and "Chen moved to amend …".
import ../flags { Unclear }
import ../floor { Kind }
import ../procedure { Procedure }
import ../sentences { Span, is_capitalized, vocabulary }
import ../statements { Proposal, Statement }
import ../wording
import ./amendments { amendment_nouns }
import ./attendance
import ./ballots
import ./fronts
import ./numbers
import ./people
import ./preambles { articles, motion_nouns }
import ./procedures
import ./questions { question_nouns }
import ./results
import ./seconders

const verbs = vocabulary("moved moves")
const loose_verbs = vocabulary("proposed proposes offered")
const making_verbs = vocabulary("made makes")
const body_openers = vocabulary("that to approval adoption acceptance adjournment \" “")
const credit_openers = vocabulary(", : ( by and seconded")
const conjunctions = vocabulary("after before when since once if as because until")
const things_that_move_on = vocabulary("discussion debate meeting committee business attention")

pub fn read_proposal(sentence: Span) -> Statement? {
  is_labeled = sentence.key(0) == "motion" and sentence.key(1) is "by" | ":"
  verb = if is_labeled { 0 } else { try find_verb(sentence) }
  (subject, rest) = (sentence.before(verb), sentence.from(verb + 1))
  body_start = find_body(rest) else rest.size()
  (preamble, body) = (rest.before(body_start), rest.from(body_start))
  if is_other_sense(subject, preamble, body) { return none }
  if loose_verbs.has(sentence.key(verb)) and not is_formal(preamble, body) { return none }

  other_words = if amendment_nouns.has(body.key(0)) {
    none
  } else {
    preambles.find_other_words(preamble)
  }

  moved = rest.from(other_words else body_start)
  has_result = results.is_in_proposal(sentence, verb + 1 + body_start)
  var proposal = if amendments.is_amendment(body) {
    read_moved_amendment(moved, has_result)
  } else {
    kind = preambles.kind(preamble) else preambles.kind_in_subject(subject)
    motion = read_motion(kind?.normalized() else "", moved, has_clear_start: other_words is none)
    if is_said_of_amendment(subject, motion) {
      read_moved_amendment(moved, has_result)
    } else {
      motion
    }
  }

  proposal.about = proposal.about else amendments.target_in_subject(subject)
  proposal.mover = mover(subject, preamble)

  // Only one piece of advice is shown. A result comes first, since it decides whether anything is
  // pending, and then a movement, which changes every later count. A doubt about the wording is
  // last, since a result in it is often the cause.
  proposal.unclear = if has_result {
    :result
  } else if attendance.has_movement(subject) {
    :movement
  } else {
    proposal.unclear
  }

  :proposal(proposal)
}

// One that holds a result may have been lost already, so it mustn't change any wording.
fn read_moved_amendment(moved: Span, has_result: Bool) -> Proposal {
  words = seconders.without_endings(moved.without_stop())
  if has_result { return amendments.void_amendment(words) }

  tokens = questions.with_verbs_marked(words) else return amendments.read_amendment(words)
  amendments.read_amendment(Span { line: words.line, tokens })
}

// True of "An amendment was (moved)". Any motion can follow "After the amendment was lost,", and
// one that's worded as a procedural motion can follow "After debating the amendment,".
fn is_said_of_amendment(subject: Span, motion: Proposal) -> Bool {
  follows_result = results.is_in(subject.before_bracket())
  if follows_result and not people.is_passive(subject) { return false }

  may_follow = follows_result or motion.kind is :procedural(_) or motion.resembles_setting_aside
  words = if may_follow { fronts.without(subject, :lead_in) } else { subject }
  words.find(amendment_nouns) is not none
}

fn find_verb(words: Span) -> Size? { words.find(verbs) else words.find(loose_verbs) }

// "We" counts only straight after the verb, or "The depot moved and we lost staff" would be a
// motion.
fn find_body(after_verb: Span) -> Size? {
  is_labeled = after_verb.key(0) == ":"
  start = if is_labeled and after_verb.find(verbs) is some(verb) { verb + 1 } else { 0 }

  var result_end: Size = 0
  for at, token in after_verb.tokens {
    // No wording begins inside "(lost by 3 votes to 1)".
    if token.key == "(" and results.is_in(after_verb.inside_bracket(at)) {
      result_end = after_verb.aside_end(at) else 0
    }

    if at < result_end { continue }
    if token.kind is :quotation
        or (token.key == "we" and at == start)
        or body_openers.has(token.key)
        or amendment_nouns.has(token.key)
        or is_previous_question(after_verb.from(at)) {
      return at
    }
  }

  none
}

// False of "the previous question to the end of the agenda".
fn is_previous_question(words: Span) -> Bool {
  procedures.after_previous_question(words) is some(rest) and rest.key(0) != "to"
}

// Flags "An amendment to strike it was moved", "Amendment by Chen: …" and "Chen made a motion". If
// one were passed over, its vote would settle the question under it.
pub fn read_near_miss(sentence: Span) -> Statement? {
  words = fronts.without(sentence, :lead_in)
  is_passive = find_verb(words) is some(verb) and people.is_passive(words.before(verb))
  if is_passive and is_previous_question(words) { return :unclear(:proposal) }

  noun = try words.find(question_nouns)
  opening = words.before(noun)
  is_labeled = noun <= 1 and words.key(noun + 1) == "by" and words.has(":")
  is_made = opening.find(making_verbs) is not none
  article = opening.after_last(making_verbs)
  is_new = article.key(0) is "a" | "an" and article.from(1).skip(preambles.adjectives).size() <= 1
  if is_labeled or (is_new and (is_passive or is_made)) { :unclear(:proposal) } else { none }
}

// Tells a motion from "Discussion moved to parking" and "The stop was moved to Elm Street".
fn is_other_sense(subject: Span, preamble: Span, body: Span) -> Bool {
  if preamble.find(motion_nouns) is not none or amendment_nouns.has(body.key(0)) { return false }

  credits = preamble.skip(articles)
  if body.is_empty() or not (credits.is_empty() or credit_openers.has(credits.key(0))) {
    return true
  }

  match body.key(0) {
    "to" if not amendments.is_amendment(body) => is_no_mover(subject) or names_place(subject, body)
    "we" => is_no_mover(subject) or is_subordinate(subject)
    "the" | "previous" => is_no_mover(subject)
    else => false
  }
}

fn is_no_mover(subject: Span) -> Bool {
  things_that_move_on.has(subject.last_key())
    or (people.is_passive(subject) and not subject.has("it") and subject.find(motion_nouns) is none)
    or (not subject.is_empty()
      and not people.is_passive(subject)
      and people.subjects(subject).is_empty())
}

// True of "When the depot (moved we lost staff)", but not of "After discussion Chen".
fn is_subordinate(subject: Span) -> Bool {
  words = fronts.without(subject, :lead_in)
  conjunctions.has(words.key(0)) and articles.has(words.key(1)) and words.size() <= 4
}

// True of "to the next item" and "to Leeds". Where all is in capitals, the subject has to tell
// "CHEN MOVED TO ADJOURN" from "THE DEPOT MOVED TO LEEDS".
fn names_place(subject: Span, body: Span) -> Bool {
  if articles.has(body.key(1)) or body.key(1) == "item" or numbers.starts_with_digit(body.key(1)) {
    return true
  }

  if not is_capitalized(body.from(1).written()) { return false }
  body.before(1).written() != "TO" or people.is_thing(subject)
}

// "Chen proposed an amendment" moves one. "Chen proposed that we wait" is only talk, and so is
// "Lee opposed the proposed amendment".
fn is_formal(preamble: Span, body: Span) -> Bool {
  if preamble.is_empty() {
    return body.key(0) is "to" | "that" and amendments.is_amendment(body)
  }

  articles.has(preamble.key(0))
    and (preamble.find(motion_nouns) is not none or amendments.is_amendment(body))
}

fn mover(subject: Span, preamble: Span) -> Text? {
  // In "Motion: Ruiz moved", the label stands where the verb usually does.
  if subject.is_empty() and preamble.key(0) == ":" and find_verb(preamble) is some(verb) {
    return mover(preamble.before(verb), preamble.from(verb + 1))
  }

  if preamble.key(0) == "by" {
    names = people.split_list(preamble.from(1).without_stop())
    name = try names.first()
    return copy name.up_to(credit_openers).written()
  }

  if people.is_passive(subject) { none } else { copy try people.subjects(subject).first() }
}

fn read_motion(category: Str, body: Span, has_clear_start: Bool) -> Proposal {
  words = seconders.without_endings(
    if body.ends_with_abbreviation() { body } else { body.without_stop() }
  )
  quotation = if words.size() == 1 { words.quoted(0) } else { none }
  text = quotation else words.written()
  unclear: Unclear? = if text.is_blank() {
    :motion
  } else if not has_clear_start {
    :wording_start
  } else if seconders.may_be_in(words) {
    :seconder
  } else if quotation is none and not has_clear_end(body, words) {
    :wording_end
  } else {
    none
  }

  procedure = if quotation is none {
    procedures.read_procedure(words)
  } else {
    quoted_procedure(text)
  }

  kind: Kind = if procedure is some(found) { :procedural(found) } else { :motion(category) }
  Proposal {
    kind,
    words: wording.split(text),
    unclear,
    resembles_amendment: amendments.resembles_amendment(words),
    resembles_setting_aside: procedures.resembles_setting_aside(words),
  }
}

// Quotes only show where the wording ends, so putting them in doesn't change what a motion does.
fn quoted_procedure(text: Str) -> Procedure? {
  tokens = sentences.tokenize(text)
  procedures.read_procedure(Span { line: text, tokens }.without_stop())
}

// Wording that isn't in quotes ends with its sentence, so any doubt about that end is reported.
// With no full stop, it may go on in the next line.
fn has_clear_end(body: Span, words: Span) -> Bool {
  has_open_quote = words.has("\"") or words.has("“")
  ending = body.from(words.size())

  // The two parts make no vote between them, as in "be approved, the motion was seconded by Chen".
  has_vote = ballots.resembles_vote(body)
    and (ballots.resembles_vote(words) or ballots.resembles_vote(ending))
  body.is_finished()
    and not body.may_be_cut_short()
    and not words.may_be_two_sentences()
    and not seconders.may_have_lost_label(words, ending)
    and not has_open_quote
    and not has_vote
}
