// Finds the names in a sentence. Whether they're members is for the roll to say.
import ../names { is_title }
import ../sentences { Span, is_capitalized, name_suffixes, vocabulary }
import ./fronts { clause_openers }
import ./numbers

const separators = vocabulary(", ; and &")
const closing_parenthesis = vocabulary(")")

// What can come between a name and its verb, as in "Lee has then left" and "Lee and Chen both
// left".
const after_name = vocabulary("then also later both all has have had briefly formally")

const particles = vocabulary("van von der den de del della da di du dos la le al bin ibn")
const chairs = vocabulary("chair chairman chairwoman chairperson president")
const officers = vocabulary("secretary treasurer clerk")

// Splits "Ruiz (chair), Chen and Lee" into its names, leaving out an aside at either end of one.
pub fn split_list(list: Span) -> List<Span> {
  var parts = List<Span>(), first: Size? = none, end: Size = 0, at: Size = 0
  while at <= list.size() {
    aside_end = list.aside_end(at)
    if at == list.size() or separators.has(list.key(at)) {
      if first.take() is some(start) { parts.push(list.before(end).from(start)) }
    } else if aside_end is none {
      (first, end) = (first else at, at + 1)
    }

    at = aside_end else (at + 1)
  }

  parts
}

// Returns "Ana Ruiz" from "Ana (Annie) Ruiz".
fn name_in(entry: Span) -> Text {
  var name = "", start: Size = 0
  for at in 0..entry.size() {
    if at >= start and entry.aside_end(at) is some(end) {
      if start < at { name += "{entry.before(at).from(start).written()} " }
      start = end
    }
  }

  name + entry.from(start).written()
}

// Returns the entries of an attendance list, without the offices that follow a name. A suffix stays
// with its name, since it may be all that tells two members apart.
pub fn listed(entries: [Span]) -> List<Text> {
  var names = List<Text>(), follows_name = false
  for entry in entries {
    if not (follows_name and is_addition(entry)) {
      names.push(name_in(entry))
      follows_name = not is_addition(entry) and not numbers.starts_with_number(entry.written())
    } else if is_suffix(entry) {
      names[names.size - 1] += " {entry.written()}"
    }
  }

  names
}

pub fn is_addition(entry: Span) -> Bool { is_office(entry) or is_suffix(entry) }

fn is_office(entry: Span) -> Bool {
  office = run_together(entry)
  officers.has(office) or chairs.has(office.strip_prefix("vice") else office.trim_prefix("deputy"))
}

fn is_suffix(entry: Span) -> Bool { name_suffixes.has(run_together(entry)) }

// Turns "Vice-Chair." and "vice chair" into "vicechair".
fn run_together(entry: Span) -> Text {
  var letters = ""
  for char in entry.written().chars {
    if not char.is_space() and char is not '.' | '-' | '‐' | '‑' | '–' {
      letters.push_char(char.lower_ascii())
    }
  }

  letters
}

// Returns "Lee" from "Lee has then".
pub fn without_adverbs(before_verb: Span) -> Span {
  last = before_verb.tokens.find_last_where(token => not after_name.has(token.key))
  before_verb.before(last.map(at => at + 1) else 0)
}

// Returns who the words before a verb name. That's nobody if they read like a clause of their own,
// as in "Residents said that the last bus (left)".
pub fn subjects(before_verb: Span) -> List<Text> {
  label = before_verb.tokens.find_last_where(token => token.key == ":")
  var subject = without_adverbs(
    fronts.without(before_verb.from(label.map(colon => colon + 1) else 0), :lead_in)
  )
  if subject.last_key() == "and" { subject = leading_names(subject) }

  parts = split_list(subject)
  last = parts.last() else return []
  if subject.last_key() != "," and not could_be_name(last) { return [] }

  var names = List<Text>()
  for at, part in parts {
    if at > 0 and is_suffix(part) {
      names[names.size - 1] += " {part.written()}"
    } else if at == 0 or not clause_openers.has(part.key(0)) {
      names.push(name_in(part))
    }
  }

  names
}

// Returns "Ruiz and Chen" from "Ruiz and Chen declared an interest and".
fn leading_names(clause: Span) -> Span {
  for at in 1..clause.size() {
    is_name = clause.tokens[at].kind is :mark or is_capitalized(clause.from(at).written())
    if not is_name and clause.key(at) != "and" { return clause.before(at) }
  }

  clause
}

// True of "Chen", "Cllr. M. Chen" and "Jan van Dijk".
pub fn is_capitalized_name(words: Span) -> Bool {
  for at in 0..words.size() {
    is_inside = words.key(at) == "." or (particles.has(words.key(at)) and at + 1 < words.size())
    if not is_inside and not is_capitalized(words.from(at).written()) { return false }
  }

  not words.is_empty()
}

// Looser than a capitalized name: true of "Chen and Lee", "Chen (Kent)", "the treasurer" and
// "chen".
pub fn names_only_people(words: Span) -> Bool {
  entries = split_list(words)
  if entries.is_empty() { return false }

  is_name_in_lower_case(words) or entries.all(entry => {
    name = if entry.key(0) == "the" { entry.from(1) } else { entry }
    is_office(name) or is_capitalized_name(name)
  })
}

fn is_name_in_lower_case(words: Span) -> Bool {
  words.size() <= 2
    and words.tokens.all(token => token.kind is :word and token.key != "the")
    and not is_capitalized(words.written())
}

// True of "The depot", but not of "The chair", "The deputy mayor" or "Chen".
pub fn is_thing(subject: Span) -> Bool {
  words = without_adverbs(fronts.without(subject, :lead_in))
  words.key(0) == "the"
    and not is_passive(words)
    and not is_office(words.from(1))
    and not words.tokens.any(token => is_title(token.key))
}

pub fn is_passive(subject: Span) -> Bool {
  subject.tokens.last_where(token => not after_name.has(token.key)) is some(last)
    and last.key is "was" | "were" | "is" | "be" | "been"
}

// Drops a closing ", Jr.".
pub fn without_suffix(words: Span) -> Span {
  comma = words.tokens.find_last_where(token => token.key == ",") else return words
  if is_suffix(words.from(comma + 1)) { words.before(comma) } else { words }
}

fn could_be_name(part: Span) -> Bool {
  part.after_last(closing_parenthesis).size() <= 3
    or is_capitalized(part.from(part.size() - 1).written())
}
