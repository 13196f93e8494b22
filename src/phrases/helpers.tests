import ../roll { Movement }
import ../sentences { Span, tokenize }
import ../statements { Proposal, Statement }
import ./phrases

pub fn statement(line: Str) -> Statement? {
  tokens = tokenize(line)
  phrases.recognize(Span { line, tokens })
}

pub fn proposal(line: Str) -> Proposal {
  some(:proposal(found)) = statement(line) else panic("nothing is moved in {line}")
  found
}

pub fn moved(line: Str) -> (Movement, List<Text>) {
  some(:movement(direction, names, _)) = statement(line) else panic("nobody moves in {line}")
  (direction, names)
}
