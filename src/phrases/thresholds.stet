// Reads "Quorum: 5" and "Budget motions need two thirds of those present."
import ../procedure { Verb }
import ../sentences { Span, vocabulary }
import ../statements { Statement }
import ../voting { Base, Quorum, Share, Threshold }
import ./fronts
import ./numbers
import ./preambles
import ./procedures

// These begin a rule without naming a kind. A rule is for many motions, so "all", "any" and "other"
// are here, and `preambles.articles` such as "this" and "her" aren't.
const rule_openers = vocabulary("the a an all any other ordinary main")

const before_rule_kind = rule_openers.union(preambles.adjectives)

// Only the plurals make a rule. The singulars are here so that "This motion needs…" is flagged.
const rule_subjects = vocabulary("motion motions amendment amendments")

const needs = vocabulary("need needs require requires :")
const verb_openers = needs.union(vocabulary("shall must"))
const quorum_verbs = vocabulary(": = is was shall be")
const amount_fillers = vocabulary("the a an all those at least simple vote whole")
const share_words = vocabulary("majority supermajority half unanimity unanimous consensus")
const never_in_a_kind = vocabulary("that amendments motions resolutions , ; : . ( ) – —")

const unanimous = Threshold { share: Share { numerator: 100, denominator: 100 }, base: :cast }

table denominator(word: Str) -> Int? {
  "half"              => 2
  "third" or "thirds" => 3
  "quarter" or "quarters" or "fourth" or "fourths" => 4
  "fifth" or "fifths" => 5
  else                => none
}

table base(words: Str) -> Base? {
  "votes" or "votes cast" or "voting" or "present and voting" => :cast
  "members voting" or "members present and voting" => :cast
  "present" or "members present"           => :present
  "members" or "membership" or "committee" => :members
  else                                     => none
}

pub fn read_quorum(sentence: Span) -> Statement? {
  words = fronts.without(sentence, :bullet_or_time).skip(rule_openers)
  if words.key(0) != "quorum" { return none }

  is_in_full = words.normalized().starts_with("quorum for this committee is ")
  predicate = words.from(if is_in_full { 4 } else { 1 })
  if not quorum_verbs.has(predicate.key(0)) { return none }

  amount = plain(predicate.skip(quorum_verbs))
  if quorum(amount) is some(stated) { return :rule(:quorum(stated)) }
  if has_quantity(amount) or is_in_full or predicate.key(0) == ":" {
    :unclear(:quorum)
  } else {
    none
  }
}

pub fn read_threshold(sentence: Span) -> Statement? {
  (noun, verb, verb_end) = try find_noun_and_verb(sentence)
  amount = plain(sentence.from(verb_end))
  if not has_quantity(amount) and threshold(amount) is none { return none }

  // "This motion needs…" mustn't be taken as a rule for every motion after it.
  opening = fronts.without(sentence.before(noun), :bullet_or_time)
  kind = opening.skip(before_rule_kind)
  purpose = sentence.before(verb).from(noun + 1)
  match (sentence.key(noun), threshold(amount)) {
    ("motions", some(stated)) if not purpose.is_empty() => match purpose_verb(purpose) {
      some((named, rest)) if kind.is_empty() and rest.is_empty() =>
        :rule(:motions_to(named, stated))
      else => :unclear(:threshold)
    }
    ("motions", some(stated)) if could_be_kind(kind) => :rule(:motions(kind.normalized(), stated))
    ("amendments", some(stated)) if opening.skip(rule_openers).is_empty() =>
      :rule(:amendments(stated))
    else => :unclear(:threshold)
  }
}

// Returns where "motions" or the like is, and where "need", or what stands for it, begins and ends.
fn find_noun_and_verb(sentence: Span) -> (Size, Size, Size)? {
  for noun in 0..sentence.size() {
    if not rule_subjects.has(sentence.key(noun)) { continue }

    at = sentence.size() - after_rule_subject(sentence.from(noun)).size()
    if needs.has(sentence.key(at)) { return (noun, at, at + 1) }
    if (sentence.key(at), sentence.key(at + 1)) is ("shall", "require") | ("must", "have") {
      return (noun, at, at + 2)
    }
  }

  none
}

// Drops the noun, and any purpose. All of "motions to table or defer" goes, so that it's flagged.
fn after_rule_subject(words: Span) -> Span {
  match (words.key(0), purpose_verb(words.from(1))) {
    ("motions", some((_, rest))) => rest.from(rest.find(verb_openers) else 0)
    ("motion", some((_, rest))) => rest
    else => words.from(1)
  }
}

fn purpose_verb(words: Span) -> (Verb, Span)? { procedures.leading_verb(try words.after("to")) }

// A rule for "Ruiz said that" motions would look recognized, and never apply.
fn could_be_kind(words: Span) -> Bool {
  (words.find(rule_openers) else words.find(never_in_a_kind)) is none
    and words.key(0) is not "and" | "or"
}

// Turns "at least two-thirds of the members" into "two thirds of members".
fn plain(words: Span) -> Text {
  words.normalized()
    .replace("-", " ")
    .words()
    .filter(word => not amount_fillers.has(word))
    .join(" ")
}

fn has_quantity(amount: Str) -> Bool {
  amount.words().any(word => {
    share_words.has(word) or numbers.starts_with_digit(word) or numbers.count(word) is not none
  })
}

fn quorum(amount: Str) -> Quorum? {
  (portion, whole) = amount.cut_text(" of ")
  if numbers.count(portion.trim_suffix(" members")) is some(count) { return :fixed(count) }
  if base(whole else "members") != :members { return none }
  :of_members(try share(portion))
}

fn threshold(amount: Str) -> Threshold? {
  if amount == "unanimous" { return unanimous }

  (portion, whole) = amount.cut_text(" of ")
  Threshold { share: try share(portion), base: try base(whole else "votes cast") }
}

fn share(portion: Str) -> Share? {
  if portion == "majority" { return voting.majority }

  fraction = portion.trim_prefix("more than ").trim_suffix(" majority").replace("/", " / ")
  (numerator, parts): (Int, Int) = match fraction.words().list() {
    [part] => (1, try denominator(part))
    [count, "%" | "percent"] => (try numbers.count(count), 100)
    [count, part] => (try numbers.count(count), try denominator(part))
    [count, "/", whole] => (try numbers.count(count), try numbers.count(whole))
    else => return none
  }

  if not (1 <= numerator <= parts <= 100) { return none }
  Share { numerator, denominator: parts, must_exceed: portion.starts_with("more than ") }
}
