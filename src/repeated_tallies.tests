// An outcome that repeats the numbers of the tally beside it.
import ./decisions
import ./helpers { Summary, after_bus, bus, summary }

const amendment = `Chen moved to strike "red".`
const amended = "“that we buy a bus”"
const counts = "Ayes: 3\nNoes: 1\nAbstentions: 0"

test "a tally and an outcome that repeats it settle only the amendment" {
  vote = each("{counts}\nCarried 3-1.", "Carried 3-1.\n{counts}")
  expect summary(after_bus("{amendment}\n{vote}")) == Summary { pending: [amended] }
}

test "another question, or other numbers, make two votes" {
  outcome = each("The motion carried 3-1.", "Carried 4-0.")
  expect summary(after_bus("{amendment}\n{counts}\n{outcome}"))
    == Summary { decided: [(amended, 7, [])] }
}

test "the one vote is on the line of the last count" {
  minutes = after_bus("{counts}\nCarried 3-1.")
  expect summary(minutes) == Summary { decided: [(bus, 5, [])] }
  expect decisions.report_text(minutes).contains("carried 3–1")
}
