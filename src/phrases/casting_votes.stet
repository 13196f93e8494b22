// Reads the words for the chair's casting vote.
import ../sentences { Span, Token }

// Drops "on the chair's casting vote". Returns none if that isn't there.
pub fn without_phrase(words: Span) -> List<Token>? {
  at = try words.tokens.find_where(token => token.key is "chair's" | "chair’s")
  if (words.key(at - 2), words.key(at - 1)) != ("on", "the") { return none }

  rest = try words.from(at + 1).after("casting vote")
  words.tokens[..at - 2] + rest.tokens
}
