// An outcome that repeats the numbers of the tally beside it.
import ../helpers { Summary, after_amendment, after_bus, bus, remarks, report, results, summary }

const amended = "“that we buy a bus”"
const counts = "Ayes: 3\nNoes: 1\nAbstentions: 0"

test "a tally and an outcome that repeats it settle only the amendment" {
  vote = each("{counts}\nCarried 3-1.", "Carried 3-1.\n{counts}")
  expect summary(after_amendment(vote)) == Summary { pending: [amended] }
}

test "another question, or other numbers, make two votes" {
  outcome = each("The motion carried 3-1.", "Carried 4-0.")
  expect summary(after_amendment("{counts}\n{outcome}")) == Summary { decided: [(amended, 7, [])] }
}

test "the one vote is on the line of the last count" {
  minutes = after_bus("{counts}\nCarried 3-1.")
  expect summary(minutes) == Summary { decided: [(bus, 5, [])] }
  expect report(minutes).contains("carried 3–1")
}

type Few = Int where 0 <= it <= 2

// With no abstentions given, it has only two numbers.
data Numbers { ayes: Few, noes: Few, abstentions: Few? }

fn Numbers.text(self) -> Text {
  "{@ayes}-{@noes}{@abstentions.map(count => "-{count}") else ""}"
}

fn questions_settled(votes: Str) -> Int { results(after_amendment(votes)).size }

test "it's one vote exactly when the outcome has no number that the tally lacks" (tally: Numbers) {
  said = Numbers {
    ayes: each(0..=2),
    noes: each(0..=2),
    abstentions: each(none, some(0), some(1), some(2)),
  }

  is_repeat = (said.ayes, said.noes) == (tally.ayes, tally.noes)
    and (said.abstentions is none or said.abstentions == (tally.abstentions else 0))
  (vote, outcome) = ("Vote: {tally.text()}.", "Carried {said.text()}.")
  for votes in ["{vote} {outcome}", "{outcome} {vote}"] {
    expect (votes, questions_settled(votes)) == (votes, if is_repeat { 1 } else { 2 })
  }
}

test "a sentence is in one pair at most" {
  votes = each(
    "Carried. Vote: 3-1. Vote: 3-1.",
    "Carried 3-1. Vote: 3-1. Vote: 3-1.",
    "Vote: 3-1. Carried 3-1. Vote: 3-1. Carried 3-1.",
    "Vote: 3-1. Carried. Carried 3-1. Vote: 3-1.",
    "Carried 3-1. Carried 3-1.",
  )
  expect questions_settled(votes) == 2
}

test "a defeat repeats its tally in the order that it's read in" {
  expect questions_settled("Ayes: 1. Noes: 3. Lost by 3 votes to 1.") == 1
  expect questions_settled("Ayes: 1. Noes: 3. Lost 3-1.") == 2
}

test "a casting vote counts wherever it stands among them" {
  casting = "The chair gave a casting vote for."
  votes = each(
    "Vote: 2-2. Carried 2-2 on the chair's casting vote.",
    "Vote: 2-2. {casting} Carried 2-2.",
    "Vote: 2-2. {casting} Carried 2-2 on the chair's casting vote.",
    "Vote: 2-2. Carried 2-2. {casting}",
    "Carried 2-2. {casting} Ayes: 2. Noes: 2.",
  )
  expect summary(after_amendment(votes)) == Summary { pending: [amended] }
}

test "“Lost 3-1” gives the votes in favor first, so it doesn't repeat one for and three against" {
  numbered = "4) Ayes: 1\n5) Noes: 3"
  expect remarks(after_amendment("{numbered}\n6) Lost 3-1.")) == [
    "5: Amendment (Chen) lost 1–3 (3 needed)",
    "6: Motion (Ruiz) carried 3–1 (3 needed)",
    "6: Recorded as lost, but it has the 3 in favor that it needs",
  ]
  expect summary(after_amendment("{numbered}\n6) Lost 3-1."))
    == Summary { decided: [(bus, 6, [6])], flagged: [6] }
  expect summary(after_amendment("{numbered}\n6) Lost 1-3.")) == Summary { pending: [bus] }
}
