// Reads what comes before the wording, as in "Ruiz moved, seconded by Chen, a budget motion".
import ../sentences { Span, vocabulary }
import ./fronts
import ./numbers
import ./people

// What a mover calls an ordinary motion. A recommendation can be moved, but a vote can't name one,
// so `question_nouns` lacks it.
pub const motion_nouns = vocabulary("motion resolution recommendation recommendations")

// What comes before a motion's kind, as in "as a budget motion" and "the following motion".
pub const articles = vocabulary("as a an the this another his her their following main ordinary")

// These describe a motion, but name no kind of one.
pub const adjectives = vocabulary("substantive further second new")
const before_kind = articles.union(adjectives)

// What can come between a motion and its verb, as in "A budget motion was then duly moved".
const before_moved = vocabulary("was is has had been then also now later duly formally")

const clause_marks = vocabulary(", ; : ( ) - – —")
const credits = vocabulary("by moved moves proposed second seconds seconded seconding")

// These join the mover, the seconder and the kind, and are no part of the wording.
const credit_links = vocabulary(
  ", ; : - – — & / and as it was which duly follows reading resolved stating unanimously"
)

const number_signs = vocabulary("no number . #")

// "Not" in "seconded by Chen not (to buy)" is wording, and never a name in lower case.
const wording_negations = vocabulary("no not never")

// Returns "budget" from "as a budget motion" or ", budget motion".
pub fn kind(words: Span) -> Span? {
  noun = try words.find(motion_nouns)
  before_noun = words.before(noun)
  if before_noun.find(articles) is none and is_recommendation(words.key(noun)) { return none }
  before_noun.after_last(articles).after_last(clause_marks).skip(adjectives)
}

// Returns "budget" from what comes before "moved", as in "After a debate, a budget motion was then"
// or "Budget motion: Ruiz". Someone who "opposed a budget motion and" moved another names no kind,
// and neither do the headings "Item 4 motion" and "Notice of motion".
pub fn kind_in_subject(subject: Span) -> Span? {
  words = fronts.without(subject, :lead_in)
  noun = try words.tokens.find_last_where(token => motion_nouns.has(token.key))
  clause = words.before(noun + 1).after_last(clause_marks)
  if clause.size() == 3 and clause.key(0) is "item" | "notice" { return none }

  rest = words.from(noun + 1)
  stands_alone = clause_marks.has(rest.key(0)) and clause.skip(articles).find(articles) is none
  if stands_alone or rest.skip(before_moved).is_empty() { kind(clause) } else { none }
}

fn is_recommendation(key: Str) -> Bool { key is "recommendation" | "recommendations" }

// Finds the first words that give neither the kind, the mover nor the seconder. They may be part of
// the wording, as in "a motion not (to buy a bus)".
pub fn find_other_words(preamble: Span) -> Size? {
  noun = preamble.find(motion_nouns) else 0
  kind_start = noun - (kind(preamble)?.size() else 0)
  var start: Size = 0
  for at in 0..=preamble.size() {
    if at < start { continue }

    aside_end = preamble.aside_end(at)
    is_gap = at == preamble.size() or kind_start <= at < noun or is_set_word(preamble, at)
    if not is_gap and aside_end is none { continue }
    if not is_formality(preamble, start, at) { return start }
    start = aside_end else (at + 1)
  }

  none
}

fn is_set_word(preamble: Span, at: Size) -> Bool {
  key = preamble.key(at)
  is_in_number = key is "-" and numbers.starts_with_digit(preamble.key(at + 1))
  motion_nouns.has(key) or credits.has(key) or (credit_links.has(key) and not is_in_number)
}

// Whether the words from `start` to `end` are only an article, a motion's number or its authors.
fn is_formality(preamble: Span, start: Size, end: Size) -> Bool {
  words = preamble.before(end).from(start)
  (previous, next) = (preamble.key(start - 1), preamble.key(end))
  if words.skip(before_kind).without_stop().is_empty() { return true }
  if motion_nouns.has(previous)
      and words.skip(number_signs).tokens.all(token => is_figure(token.key)) {
    return true
  }

  if is_recommendation(next) { return words.normalized() is "staff" | "officer" }
  if words.find(wording_negations) is not none { return false }
  if previous is "by" | "second" | "seconded" or credits.has(next) {
    return people.names_only_people(words)
  }

  people.is_addition(words)
    or (people.is_capitalized_name(words) and (previous is "and" | "/" or next is "," | ";" | "/"))
}

fn is_figure(key: Str) -> Bool { key is "-" | "." or numbers.starts_with_digit(key) }
