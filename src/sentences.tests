fn split(line: Str) -> List<Text> {
  tokens = tokenize(line)
  Span { line, tokens }.sentences().map(sentence => copy sentence.written())
}

test "a paragraph is split into its sentences" {
  expect split("Ruiz left. Why? (Chen knew.) lee arrived")
    == ["Ruiz left.", "Why?", "(Chen knew.)", "lee arrived"]
  expect split("We chose Option B. Chen left at 8 p.m. Lee stayed.")
    == ["We chose Option B.", "Chen left at 8 p.m.", "Lee stayed."]
}

test "titles, initials, abbreviations and decimals don't end a sentence" {
  line = each("Dr. A. Ruiz and J.R. Lee left.", "Pay Acme Ltd. approx. £2.50 for No. 4.")
  expect split(line) == [line]
}

test "a suffix's full stop ends a sentence only if a new one seems to begin" {
  expect split("Present: Lee, Jr. and Day, Sr. Lee Jr. thanked Day Sr. 7:10 Day left.")
    == ["Present: Lee, Jr. and Day, Sr.", "Lee Jr. thanked Day Sr.", "7:10 Day left."]
}

test "a quotation is one token, whatever it holds" {
  expect split(`Ruiz moved "Go. Name it "Elm". Stop." Chen left.`)
    == [`Ruiz moved "Go. Name it "Elm". Stop."`, "Chen left."]
  expect tokenize(`replacing ", and" with “or”`).map(token => token.key)
    == ["replacing", "", "with", ""]
}

test "a stray quote doesn't swallow the sentences after it" {
  expect split(`A 6" pipe burst. Ruiz left. So did a 9" one.`).size == 3
  expect split(`Lee said "enough. Ruiz left.`).size == 2
}

test "a tally comes apart, and a time or a name doesn't" {
  expect tokenize("5-2 7:45 O'Neill-Day Vote:5").map(token => token.key)
    == ["5", "-", "2", "7:45", "o'neill-day", "vote", ":", "5"]
}

test "everything but spaces ends up in a sentence" (line: Text) {
  expect visible(split(line).join("")) == visible(line)
}

fn visible(text: Str) -> List<Char> {
  text.char_list().filter(char => not char.is_space() and char != byte_order_mark)
}
