// The chair's casting vote, from the typed minutes to what's shown and printed.
import ./decisions
import ./describe
import ./review { Review }

// What's added to this begins on line 3.
const red_bus = """
  Present: Ana Ruiz, Ben Okafor, Mei Chen, Tom Lee.
  Ruiz moved that we buy a red bus.

  """

const carried_on_line_3 = """
  Decisions

  1. “that we buy a red bus”
     Motion (Ruiz) carried 2–2 on the casting vote (3 needed), line 3

  """

const no_decision = "Decisions\nNone.\n"

const no_tie =
  "No tie to break: a casting vote counts only with a tied tally, or straight after one"

fn report(rest: Str) -> Text { decisions.report_text(Review(red_bus + rest)) }

// Each result and flag, with its line.
fn remarks(rest: Str) -> List<Text> {
  var said = List<Text>()
  for entry in Review(red_bus + rest).entries {
    if entry.effect.settlement is some(settled) {
      said.push("{entry.line + 1}: {describe.settlement(settled)}")
    }

    for flag in entry.effect.flags { said.push("{entry.line + 1}: {flag}") }
  }

  said
}

test "a tie is carried on the chair's casting vote" {
  line = each(
    "Carried 2-2 on the chair's casting vote.",
    "4.2 The motion was adopted by 2 votes to 2, on the Chair’s casting vote.",
    "After a debate, it passed on the chair's casting vote, 2 for, 2 against.",
    "On the chair's casting vote, the motion carried 2-2.",
    "Result: 2 for, 2 against, carried (on the chair's casting vote)",
  )
  expect report(line) == carried_on_line_3
}

test "a tie is lost on the chair's casting vote, or with none" {
  vote = each("Lost 2-2", "The motion did not carry, 2-2,", "Defeated by 2 votes to 2")
  expect remarks("{vote} on the chair's casting vote.")
    == ["3: Motion (Ruiz) lost 2–2 on the casting vote (3 needed)"]
  expect remarks("{vote}.") == ["3: Motion (Ruiz) lost 2–2 (3 needed)"]
  expect report("Vote: 2 for, 2 against.") == no_decision
}

test "the result keeps the tally as written" {
  expect remarks("Carried 1-1-2 on the chair's casting vote.")
    == ["3: Motion (Ruiz) carried 1–1, 2 abstaining, on the casting vote (2 needed)"]
  expect remarks("Carried 0-0 on the chair's casting vote.")
    == ["3: Motion (Ruiz) carried 0–0 on the casting vote (1 needed)"]
}

test "with no tie, the tally decides" {
  expect remarks("Carried 1-2 on the chair's casting vote.") == [
    "3: Motion (Ruiz) lost 1–2 (2 needed)",
    "3: {no_tie}",
    "3: Recorded as carried, but it needs 2 in favor",
  ]
}

test "it's one more vote toward the committee's own threshold" {
  (rule, outcome, result) = each(
    ("a majority of those present", "Carried", "carried 2–2 on the casting vote (3 needed)"),
    ("half of votes cast", "Lost", "lost 2–2 on the casting vote (3 needed)"),
    ("two thirds of votes cast", "Carried", "lost 2–2 despite the casting vote (4 needed)"),
    ("one third of votes cast", "Lost", "carried 2–2 despite the casting vote (2 needed)"),
  )
  said = remarks("Motions need {rule}. {outcome} 2-2 on the chair's casting vote.")
  expect said[0] == "3: Motion (Ruiz) {result}"
  expect said[1..].map(flag => flag.starts_with("3: Recorded as"))
    == if result.contains("despite") { [true] } else { [] }
}

test "it needs both an outcome and a tally in its sentence" {
  line = each("Carried on the chair's casting vote.", "Vote: 2-2 on the chair's casting vote.")
  expect remarks(line) is [flag] and flag.starts_with("3: Not understood: write a vote")
}

test "an opening that only talks of the casting vote gives none" {
  expect remarks("After a debate on the chair's casting vote, the motion carried 3-1.")
    == ["3: Motion (Ruiz) carried 3–1 (3 needed)"]
}

test "a procedural motion can carry on it, and a motion that's lost on it can come back" {
  minutes = """
    Lee moved that we table the motion. Carried 2-2 on the chair's casting vote.
    Chen moved that we buy a tram. Lost 2-2 on the chair's casting vote.
    Lee moved to reconsider. Carried 3-1.
    Chen moved to postpone the motion for a week. Carried 4-0.
    """
  expect report(minutes) == """
    Decisions
    None.

    Set aside
    Motion (Ruiz): “that we buy a red bus”
       by “that we table the motion”, line 3
    Motion (Chen): “that we buy a tram”
       by “to postpone the motion for a week”, line 6

    """
}
