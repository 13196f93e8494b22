import ../meeting { Statement }
import ../sentences { Span, tokenize }
import ./phrases

pub fn statement(line: Str) -> Statement? {
  tokens = tokenize(line)
  phrases.recognize(Span { line, tokens })
}
