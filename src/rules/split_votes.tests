// A tally and its outcome in neighboring sentences.
import ../describe
import ../helpers { after_amendment, bus_minutes, remarks, report, results }
import ../review { Review }

test "a tally and then its outcome settle only the amendment" {
  first = bus_minutes("Chen moved to strike \"red\".\nVote: 3 for, 2 against. Carried.", :five)
  minutes = Review("{first}\nVote: 1 for, 4 against.")
  expect minutes.meeting_at(first.size).floor.questions.map(question => describe.question(question))
    == ["“that we buy a bus”"]
  expect report(minutes) == "Decisions\nNone.\n"
}

test "an outcome and then its tally settle only the amendment" {
  expect report(after_amendment("The amendment carried.\nVote: 3 for, 2 against.", :five)) == """
    Decisions
    None.

    Still pending
    Motion (Ruiz): “that we buy a bus”

    """
}

test "an outcome is checked against the tally beside it" {
  minutes = after_amendment("Vote: 2 for, 3 against. Carried.\nThe motion carried 5-0.", :five)
  expect report(minutes) == """
    Decisions

    1. “that we buy a red bus”
       Motion (Ruiz) carried 5–0 (3 needed), line 5
       FLAGGED: see line 4

    Flags
    Line 4: Recorded as carried, but it needs 3 in favor

    """
}

test "an outcome that names another question is a vote of its own" {
  expect report(after_amendment("Vote: 3 for, 2 against. The motion carried.", :five)) == """
    Decisions

    1. “that we buy a bus”
       Motion (Ruiz) carried without a count, line 4

    """
}

test "tallies and outcomes are paired from the top, each once at most" {
  amendment = "4: Amendment (Chen) carried 3–2 (3 needed)"
  expect remarks(after_amendment("Vote: 3-2. Carried. Vote: 1-4.", :five))
    == [amendment, "4: Motion (Ruiz) lost 1–4 (3 needed)"]
  expect remarks(after_amendment("Carried. Vote: 3-2. Lost.", :five))
    == [amendment, "4: Motion (Ruiz) lost without a count"]
  expect remarks(after_amendment("Vote: 3-2. The motion carried. Vote: 4-1.", :five))
    == [amendment, "4: Motion (Ruiz) carried 4–1 (3 needed)"]
}

test "a vote that was unanimous can have a tally too" {
  votes = each("Carried unanimously. Vote: 5-0.", "Vote: 5-0. Carried unanimously.")
  expect remarks(after_amendment(votes, :five)) == ["4: Amendment (Chen) carried 5–0 (3 needed)"]
}

test "any sentence parts a tally from an outcome" {
  between = each("There was a pause.", "Note: a pause.\n", "Quorum: 2.", "\n4.\n")
  minutes = after_amendment("Vote: 3-2. {between} Carried.", :five)
  expect results(minutes)
    == ["Amendment (Chen) carried 3–2 (3 needed)", "Motion (Ruiz) carried without a count"]
  expect minutes.flag_count() == 0
}

test "a vote that's out of turn settles nothing by its second sentence" {
  votes =
    each("The motion carried. Vote: 3-2.", "On the motion, the vote was 3-2. The motion carried.")
  expect remarks(after_amendment(votes, :five))
    == ["4: Out of turn: the amendment has to be settled first"]
}
