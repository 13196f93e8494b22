// Gives a phrase the tokens of the one that it's read as, so that no reader can tell the two apart.
// Wording and names come from the line itself, so they stay as they were typed.
import ../sentences { Span, Token }
import ./numbers
import ./tallies

// Returns none if the sentence has no such phrase, as most don't.
pub fn respelled(sentence: Span) -> List<Token>? {
  if not has_synonym(sentence) { return none }

  var tokens = copy sentence.tokens
  for at in 0..sentence.size() {
    keys = keys_at(sentence, at) else continue
    for offset, key in keys.words().list() { tokens[at + offset].key = key }
  }

  var parted = List<Token>()
  for at, token in tokens { parted += count_parts(sentence, at) else [token] }
  parted
}

fn has_synonym(sentence: Span) -> Bool {
  for at in 0..sentence.size() {
    if keys_at(sentence, at) is not none or count_parts(sentence, at) is not none { return true }
  }

  false
}

// The new keys for the words from here on.
fn keys_at(sentence: Span, at: Size) -> Str? {
  match (sentence.key(at), sentence.key(at + 1), sentence.key(at + 2)) {
    ("did", "not", "carry" | "pass") | ("failed", "to", "carry") => "was not carried"
    ("result", ":", _) if tallies.starts_like_tally(sentence.from(at + 2)) => "vote"
    ("member", "abstained", _) => "members"
    else => none
  }
}

// "Ayes-4" is one word to the tokenizer. So is the first word of "No-one spoke", which is no count.
fn count_parts(sentence: Span, at: Size) -> List<Token>? {
  token = sentence.tokens[at]
  (label, some(number)) = token.key.cut('-') else return none
  if not tallies.is_label_word(label) or numbers.count(number) is none { return none }
  if token.key == "no-one" and sentence.tokens.get(at + 1)?.kind == :word { return none }

  dash = token.start + label.size
  [
    Token { ..token, key: label, end: dash },
    Token { kind: :mark, key: "-", start: dash, end: dash + 1 },
    Token { ..token, key: number, start: dash + 1 },
  ]
}
