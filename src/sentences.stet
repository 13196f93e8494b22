// Splits a line of the minutes into sentences, and those into tokens.
import unicode

pub type TokenKind = word | quotation | mark

// `key` is a word in lower case, or a mark. A quotation has none, so that nothing inside quotes is
// ever taken for a phrase. `start` and `end` are offsets in the line.
pub data Token { kind: TokenKind, key: Text, start: Size, end: Size }

// A sentence, or a run of tokens from one.
pub data Span { line: Str, tokens: [Token] }

const byte_order_mark = '\u{feff}'
const bracket_marks = vocabulary("( ) [ ]")

// A full stop after one of these never ends a sentence.
const titles = vocabulary("mr mrs ms mx dr prof rev cllr cllrs cr e.g i.e vs")

// A full stop after one of these ends a sentence only if a capital follows.
const abbreviations = vocabulary(
  "a.m p.m etc no nos approx ltd inc co corp dept st rd ave para art sec max min incl excl"
    + " jan feb apr aug sep sept oct nov dec"
)

// These end a name. A full stop after one ends a sentence only if a capital or a figure follows.
pub const name_suffixes = vocabulary("jr sr")

// A single letter after one of these is a label, as in "Option B", and not someone's initial.
const labeled_things = vocabulary(
  "option plan appendix annex schedule item part section exhibit route site zone phase block"
)

pub fn vocabulary(words: Str) -> Set<Text> {
  var set = Set<Text>()
  for word in words.words() { set.add(word) }
  set
}

pub fn is_blank(char: Char) -> Bool { char.is_space() or char == byte_order_mark }

fn is_word_char(char: Char) -> Bool {
  not char.is_space() and not unicode.is_punctuation_or_symbol(char)
}

fn first_char(text: Str) -> Char? {
  var rest = text
  rest.next_char()
}

fn starts_word(text: Str) -> Bool { first_char(text) is some(char) and is_word_char(char) }

pub fn is_capitalized(text: Str) -> Bool {
  first_char(text) is some(char) and unicode.is_letter(char) and not unicode.is_lower(char)
}

// "O'Neill", "sub-amendment", "7:45" and "2/3" are one word each, but "5-2" is two numbers.
fn word_size(text: Str) -> Size {
  claim if starts_word(text) { result > 0 }

  var previous: Char = ' '
  for (at, char) in unicode.char_indices(text) {
    joiners = if previous.is_digit() { "./:" } else { ".-'’" }
    is_joiner = joiners.contains("{char}") and starts_word(text[at + char.utf8_size()..])
    if not is_word_char(char) and not is_joiner { return at }
    previous = char
  }

  text.size
}

// Quotations may nest. Returns none if this one is never closed.
fn quotation_size(text: Str) -> Size? {
  var depth = 0, may_open = true
  for (at, char) in unicode.char_indices(text) {
    end = at + char.utf8_size()
    opens =
      at == 0 or char == '“' or (char == '"' and may_open and starts_quoted_words(text[end..]))
    if opens {
      depth += 1
    } else if char is '"' | '”' {
      depth -= 1
      if depth == 0 { return end }
    }

    may_open = opens or char.is_space() or char == '('
  }

  none
}

fn starts_quoted_words(text: Str) -> Bool {
  first_char(text) is some(char) and not char.is_space() and char is not '.' | ',' | ';'
}

// No token is empty, and each ends before any later one starts.
pub spec fn are_in_order(tokens: [Token], line_size: Int) -> Bool {
  every at, token in tokens {
    token.start < token.end <= line_size
      and every earlier in 0..at { tokens[earlier].end <= token.start }
  }
}

pub fn tokenize(line: Str) -> List<Token> {
  claim are_in_order(result, line.size)

  var tokens = List<Token>(), start: Size = 0
  while first_char(line[start..]) is some(char) {
    // The prover can find this by itself, but only by a long search.
    invariant start <= line.size and are_in_order(tokens, start)

    if is_blank(char) {
      start += char.utf8_size()
      continue
    }

    // A quote that touches the word before it means inches, and opens nothing.
    follows_word = tokens.last() is some(last) and last.kind is :word and last.end == start
    (kind, size): (TokenKind, Size) = if is_word_char(char) {
      (:word, word_size(line[start..]))
    } else if char is '"' | '“'
        and not follows_word
        and quotation_size(line[start..]) is some(whole) {
      (:quotation, whole)
    } else {
      (:mark, char.utf8_size())
    }

    key = if kind is :quotation { "" } else { line[start..start + size].lower_ascii() }
    tokens.push(Token { kind, key, start, end: start + size })
    start += size
  }

  tokens
}

pub fn Span.size(self) -> Size { @tokens.size }
pub fn Span.is_empty(self) -> Bool { @tokens.is_empty() }
pub fn Span.before(self, at: Size) -> Span { Span { line: @line, tokens: @tokens[..at] } }
pub fn Span.from(self, at: Size) -> Span { Span { line: @line, tokens: @tokens[at..] } }

// Returns "" beyond either end, so that a phrase can look around itself freely.
pub fn Span.key(self, at: Int) -> Str {
  if 0 <= at < @tokens.size { @tokens[at].key } else { "" }
}

pub fn Span.last_key(self) -> Str { @key(@size() - 1) }

pub fn Span.find(self, keys: Set<Text>) -> Size? {
  @tokens.find_where(token => keys.has(token.key))
}

pub fn Span.has(self, key: Str) -> Bool { @tokens.any(token => token.key == key) }

// Drops any of these keys from the front.
pub fn Span.skip(self, keys: Set<Text>) -> Span {
  @from(@tokens.find_where(token => not keys.has(token.key)) else @size())
}

// Returns what `skip` would drop.
pub fn Span.leading(self, keys: Set<Text>) -> Span { @without_end(@skip(keys)) }

// Returns what comes before `end`, which is the last part of this span.
pub fn Span.without_end(self, end: Span) -> Span { @before(@size() - end.size()) }

// Returns what follows this phrase, if the span begins with it.
pub fn Span.after(self, phrase: Str) -> Span? {
  var at: Size = 0
  for word in phrase.words() {
    if @key(at) != word { return none }
    at += 1
  }

  @from(at)
}

// Stops before the first of these keys, if there is one.
pub fn Span.up_to(self, keys: Set<Text>) -> Span { @before(@find(keys) else @size()) }

// Drops everything up to the last of these keys, and that too.
pub fn Span.after_last(self, keys: Set<Text>) -> Span {
  @from(@tokens.find_last_where(token => keys.has(token.key)).map(at => at + 1) else 0)
}

// If a parenthesis opens here and is closed, returns the position just after it. They may nest.
pub fn Span.aside_end(self, start: Size) -> Size? {
  if @key(start) != "(" { return none }

  var depth = 0
  for at in start..@size() {
    if @key(at) == "(" { depth += 1 }
    if @key(at) == ")" { depth -= 1 }
    if depth == 0 { return at + 1 }
  }

  none
}

pub fn Span.before_bracket(self) -> Span { @up_to(bracket_marks) }

// Returns what follows the bracket here, as far as the next one of any kind.
pub fn Span.inside_bracket(self, at: Size) -> Span { @from(at + 1).before_bracket() }

pub fn Span.brackets(self) -> List<Span> {
  var insides = List<Span>()
  for at in 0..@size() {
    if @key(at) is "(" | "[" { insides.push(@inside_bracket(at)) }
  }

  insides
}

pub fn Span.without_stop(self) -> Span {
  if @last_key() is "." | "!" { @before(@size() - 1) } else { self }
}

pub fn Span.is_finished(self) -> Bool {
  @last_key() is "." | "!" or (@quoted(@size() - 1) is some(inside) and inside.ends_with("."))
}

// The span in lower case, with single spaces.
pub fn Span.normalized(self) -> Text { @tokens.map(token => token.key).join(" ") }

// The span exactly as it was typed.
pub fn Span.written(self) -> Str {
  (some(first), some(last)) = (@tokens.first(), @tokens.last()) else return ""
  @line[first.start..last.end]
}

// Returns what's between the quotes, if the token here is a quotation.
pub fn Span.quoted(self, at: Int) -> Str? {
  token = try @tokens.get(at)
  if token.kind is not :quotation { return none }

  var inside = @line[token.start..token.end]
  _ = inside.next_char()
  _ = inside.next_back()
  inside
}

// How many tokens make up a paragraph's number at the front, such as "4.", "(4)", "4.2" or "- iv.".
pub fn Span.paragraph_number_size(self) -> Size {
  at = if @key(0) is "(" | "-" | "–" | "—" | "*" | "•" { 1 } else { 0 }
  number = @key(at)
  is_in_figures = number.get(0) is some('0'..='9')

  // One letter may be an initial.
  is_roman = number.size > 1 and number.chars.all(char => char is 'i' | 'v' | 'x')
  if (is_in_figures or is_roman) and @key(at + 1) is "." | ")" { return at + 2 }
  if is_in_figures and number.has('.') { at + 1 } else { 0 }
}

fn Span.ends_sentence_at(self, at: Size) -> Bool {
  next = @tokens.get(at + 1) else return true
  if next.start == @tokens[at].end { return false }

  is_before_capital = is_capitalized(@line[next.start..])
  if @quoted(at) is some(inside) { return inside.ends_with(".") and is_before_capital }

  previous = @key(at - 1)
  match @key(at) {
    "." if titles.has(previous) or at + 1 == @paragraph_number_size() => false
    "." if abbreviations.has(previous) => is_before_capital
    "." if name_suffixes.has(previous) => is_before_capital or @line[next.start].is_digit()
    "." if (@key(at - 3), @key(at - 2), previous) is ("n", "/", "a") => true
    "." if is_initials(previous) => labeled_things.has(@key(at - 2))
    "." | "!" | "?" => true
    ")" => previous == "."
    else => false
  }
}

pub fn Span.ends_with_abbreviation(self) -> Bool {
  @last_key() == "." and abbreviations.has(@key(@size() - 2))
}

// Whether ending here was a guess, as it is in "the stop at St. Mary's" or "as follows: 1. Buy".
pub fn Span.may_be_cut_short(self) -> Bool {
  last = @tokens.last() else return false
  rest = @line[last.end..].trim()
  is_odd_case = is_capitalized(@line) and not is_capitalized(rest.trim_prefix("("))
  not rest.is_empty() and (@ends_with_abbreviation() or @key(@size() - 3) == ":" or is_odd_case)
}

// Whether something was guessed to be an initial, as in "fund Corridor B. Lee left".
pub fn Span.may_be_two_sentences(self) -> Bool {
  for at in 1..@size() {
    if @key(at) != "." or not is_initials(@key(at - 1)) { continue }

    has_title = titles.has(@key(at - 2)) or titles.has(@key(at - 3))
    if not has_title and is_capitalized(@from(at + 1).written()) { return true }
  }

  false
}

pub fn is_initials(key: Str) -> Bool {
  key.split('.').all(part => part.char_list() is [char] and unicode.is_letter(char))
}

pub spec fn Span.start(self) -> Int { @tokens.first()?.start else 0 }
pub spec fn Span.end(self) -> Int { @tokens.last()?.end else 0 }

pub fn Span.sentences(self) -> List<Span> {
  claim if are_in_order(@tokens, @line.size) {
    every at, sentence in result {
      sentence.line == @line
        and sentence.start() < sentence.end() <= @line.size
        and every earlier in 0..at { result[earlier].end() <= sentence.start() }
    }
  }

  var sentences = List<Span>(), first: Size = 0
  for at in 0..@size() {
    // The sentences so far end before the next one's first token.
    invariant if are_in_order(@tokens, @line.size) {
      every sentence in sentences { first > 0 and sentence.end() <= @tokens[first - 1].end }
    }

    if @ends_sentence_at(at) {
      sentences.push(@before(at + 1).from(first))
      first = at + 1
    }
  }

  sentences
}
