// Reads the words for the chair's casting vote.
import ../sentences { Span, Token }
import ../statements { Statement }
import ../voting { CastingVote, Outcome }
import ./fronts
import ./questions { naming, naming_words }

// Drops "on the chair's casting vote". Returns none if that isn't there.
pub fn without_phrase(words: Span) -> List<Token>? {
  at = try words.tokens.find_where(token => token.key is "chair's" | "chair’s")
  if (words.key(at - 2), words.key(at - 1)) != ("on", "the") { return none }

  rest = try words.from(at + 1).after("casting vote")
  words.tokens[..at - 2] + rest.tokens
}

// Reads "The chair gave a casting vote for" and "The chair used her casting vote against the
// amendment".
pub fn read_casting_vote(sentence: Span) -> Statement? {
  predicate = try fronts.without(sentence, :bullet_or_time).after("the chair")
  if (predicate.key(0), predicate.key(1)) is not ("gave" | "used", "a" | "her" | "his" | "the") {
    return none
  }

  (favors, name) = try side(try predicate.from(2).after("casting vote"))
  if not name.is_empty() and not is_question_name(name) { return none }
  :casting_vote(CastingVote { favors, about: naming(name) })
}

// Returns the side that these words begin with, and what follows it.
fn side(words: Span) -> (Outcome, Span)? {
  if words.after("against") is some(rest) { return (:lost, rest) }
  if words.after("for") is some(rest) { return (:carried, rest) }

  rest = try (words.after("in favor") else words.after("in favour"))
  (:carried, rest.after("of") else rest)
}

// True of "the motion to table" and "it", but not of "the motion to buy a bus" or "her".
fn is_question_name(words: Span) -> Bool {
  words.skip(naming_words).is_empty()
    and (naming(words) is not none or words.last_key() is "it" | "question" | "proposal")
}

// Finds "casting vote" in any other sentence. Whether that's flagged depends on what's before it.
pub fn read_near_miss(sentence: Span) -> Statement? {
  if find_mention(sentence) is none { none } else { :talk_of_casting_vote }
}

pub fn find_mention(words: Span) -> Size? {
  for at in 0..words.size() {
    if (words.key(at), words.key(at + 1)) is ("casting", "vote" | "votes") | ("casting-vote", _) {
      return at
    }
  }

  none
}
