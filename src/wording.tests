const motion = "that we spend £5,000 (in May), and report in June."

fn after(action: Action, words: Str) -> Text { join(amended(split(motion), action, split(words))) }

test "wording reads back as it was typed" {
  text = each(motion, `that the park be named "Elm Green".`, "that A. O'Neill's 2.5% stand — now!")
  expect join(split(text)) == text
}

test "splitting and joining changes nothing but spaces" (text: Text) {
  expect unicode.words(join(split(text))).join("") == unicode.words(text).join("")
}

test "each kind of amendment changes its own words, and leaves the punctuation tidy" {
  expect after(:strike, "(in May)") == "that we spend £5,000, and report in June."
  expect after(:strike, ", and report in June") == "that we spend £5,000 (in May)."
  expect after(:replace(split("May")), "late April")
    == "that we spend £5,000 (in late April), and report in June."
  expect after(:insert_before(split("£5,000")), "up to")
    == "that we spend up to £5,000 (in May), and report in June."
  expect after(:insert_after(split("report")), ", in writing,")
    == "that we spend £5,000 (in May), and report, in writing, in June."
  expect after(:substitute, "that we wait") == "that we wait"
}

test "added words go before the full stop, unless they're a sentence themselves" {
  expect after(:add, "or July").ends_with("in June or July.")
  expect after(:add, "The clerk will write.").ends_with("in June. The clerk will write.")
}

test "an amendment has to name whole words, in exactly one place" {
  phrase = each("£5", "port", "may", "")
  expect after(:strike, phrase) fails Misfit.missing(phrase)
  expect after(:strike, "in") fails Misfit.repeated("in")
  expect amended(split("very very very"), :strike, split("very very")) fails Misfit.repeated(
    "very very"
  )
}
