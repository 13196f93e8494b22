// Gives a phrase the keys of the one that it's read as, so that no reader can tell the two apart.
// Wording and names come from the line itself, so they stay as they were typed.
import ../sentences { Span, Token }

// Returns none if the sentence has no such phrase, as most don't.
pub fn respelled(sentence: Span) -> List<Token>? {
  var tokens: List<Token>? = none
  for at in 0..sentence.size() {
    keys = keys_at(sentence, at) else continue
    var changed = tokens.take() else copy sentence.tokens
    for offset, key in keys.words().list() { changed[at + offset].key = key }
    tokens = changed
  }

  tokens
}

// The keys for the phrase that begins here, one for each of its words.
fn keys_at(sentence: Span, at: Size) -> Str? {
  match (sentence.key(at), sentence.key(at + 1), sentence.key(at + 2)) {
    ("did", "not", "carry" | "pass") | ("failed", "to", "carry") => "was not carried"
    else => none
  }
}
