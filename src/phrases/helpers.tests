import ../meeting { Proposal, Statement }
import ../sentences { Span, tokenize }
import ./phrases

pub fn statement(line: Str) -> Statement? {
  tokens = tokenize(line)
  phrases.recognize(Span { line, tokens })
}

pub fn proposal(line: Str) -> Proposal {
  some(:proposal(moved)) = statement(line) else panic("nothing is moved in {line}")
  moved
}
