// Reads a count, in figures or in words, and tells one from a time.
import ../sentences { vocabulary }
import ../voting { Votes }

const in_words: List<Text> = [
  "zero", "one", "two", "three", "four", "five", "six", "seven", "eight", "nine", "ten", "eleven",
  "twelve", "thirteen", "fourteen", "fifteen", "sixteen", "seventeen", "eighteen", "nineteen",
  "twenty",
]

const tens = vocabulary("thirty forty fifty sixty seventy eighty ninety")
const large_numbers = vocabulary("dozen hundred thousand")

pub fn count(key: Str) -> Votes? {
  if key is "none" | "nil" { return 0 }
  Votes.of(try (key.to_int() else in_words.find_where(word => word == key)))
}

pub fn starts_with_digit(key: Str) -> Bool { key.get(0) is some('0'..='9') }

pub fn has_colon_in_figures(key: Str) -> Bool { starts_with_digit(key) and key.has(':') }

// "9:20" is a time, but "9:2" may be a tally.
pub fn is_time(key: Str) -> Bool {
  has_colon_in_figures(key)
    and key.cut(':').1 is some(minutes)
    and minutes.get(1) is some('0'..='9')
}

// True of "2 visitors", "twenty-five residents" and "a hundred others".
pub fn starts_with_number(text: Str) -> Bool {
  tokens = sentences.tokenize(text)
  if tokens is [article, next, ..] and article.key == "a" { return large_numbers.has(next.key) }

  first = tokens.first_where(token => token.kind is :word) else return false
  (key, _) = first.key.cut('-')
  starts_with_digit(key) or count(key) is not none or tens.has(key) or large_numbers.has(key)
}

expect count("twelve") == 12 and count("12") == 12 and count("none") == 0
expect count("4294967296") is none and count("2.5") is none
