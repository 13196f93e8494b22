// Reads a count, in figures or in words.
import ../voting { Votes }

const in_words: List<Text> = [
  "zero", "one", "two", "three", "four", "five", "six", "seven", "eight", "nine", "ten", "eleven",
  "twelve", "thirteen", "fourteen", "fifteen", "sixteen", "seventeen", "eighteen", "nineteen",
  "twenty",
]

pub fn count(key: Str) -> Votes? {
  if key is "none" | "nil" { return 0 }
  Votes.of(try (key.to_int() else in_words.find_where(word => word == key)))
}

pub fn starts_with_digit(key: Str) -> Bool { key.get(0) is some('0'..='9') }

expect count("twelve") == 12 and count("12") == 12 and count("none") == 0
expect count("4294967296") is none and count("2.5") is none
