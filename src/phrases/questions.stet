// Reads which question a sentence names.
import ../sentences { Span, vocabulary }

// The words of "the main motion, as amended", "her amendment to the amendment" and the like.
pub const naming_words = vocabulary(
  "the a an his her their this it main original substantive motion resolution proposal question"
    + " amendment sub-amendment subamendment to as amended ,"
)

pub const nouns = vocabulary("motion resolution amendment sub-amendment subamendment")

// Returns 0 for "the motion", 1 for "the amendment" and 2 for "the amendment to the amendment".
pub fn named_degree(words: Span) -> Size? {
  degree = words.tokens.sum(token => match token.key {
    "amendment" => 1
    "sub-amendment" | "subamendment" => 2
    else => 0
  })

  if degree > 0 or words.has("motion") or words.has("resolution") { degree } else { none }
}

// True of "The amendment carried and the motion carried".
pub fn names_two(words: Span) -> Bool {
  first = words.from(words.find(nouns) else words.size())
  named_degree(first.skip(naming_words)) is some(later) and leading_degree(first) != later
}

// The degree of the question that these words begin with, whatever others they go on to mention.
pub fn leading_degree(words: Span) -> Size? {
  named_degree(words.before(words.size() - words.skip(naming_words).size()))
}

pub fn starts_with_question(words: Span) -> Bool { leading_degree(words) is not none }
