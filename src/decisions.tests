import ./helpers {
  after_amendment, after_bus, after_roll_call, bus_minutes, decided, flags, results,
}
import ./voting

const example: Str = embed "../examples/transport.txt"

test "the example's decisions are listed in their final wording" {
  expect report_text(Review(example)) == """
    Decisions

    1. “that we spend £55,000 from parking income on a night bus from Millford to the hospital”
       Motion (Okafor) carried 5–1, 1 abstaining (5 needed), line 19

    2. “that the shelters be repainted by May”
       Motion (Lee) carried 5–1 (4 needed), line 24
       FLAGGED: see line 24

    Flags
    Line 24: Too many votes: 6 counted, but 5 present

    """
}

test "a motion that was lost, withdrawn or never put isn't a decision" {
  minutes = """
    Present: Ana, Ben.
    Ana moved that we go now. Ben moved to strike "now". Carried 2-0. Lost 1-1.
    Ana moved that we stay. Ana withdrew her motion.
    Ben moved that we wait. Ana moved to add "a week".
    """
  expect report_text(Review(minutes)) == """
    Decisions
    None.

    Still pending
    Motion (Ben): “that we wait”
    Amendment (Ana): Add “a week” at the end

    """
}

test "a flagged vote on an amendment marks its own motion, and no other" {
  minutes = """
    Present: Ana, Ben. Ana moved that we begin. Carried unanimously.
    Ana moved that we go now.
    Ben moved to strike "now". Carried 3-0.
    Carried 2-0.
    Ana moved to adjourn. Carried.
    """
  expect helpers.flagged_lines(Review(minutes)) == [[], [3], []]
}

test "a tally and then its outcome settle only the amendment" {
  first = bus_minutes("Chen moved to strike \"red\".\nVote: 3 for, 2 against. Carried.", :five)
  minutes = Review("{first}\nVote: 1 for, 4 against.")
  expect minutes.meeting_at(first.size).floor.questions.map(question => describe.question(question))
    == ["“that we buy a bus”"]
  expect report_text(minutes) == "Decisions\nNone.\n"
}

test "an outcome and then its tally settle only the amendment" {
  expect report_text(after_amendment("The amendment carried.\nVote: 3 for, 2 against.", :five))
    == """
      Decisions
      None.

      Still pending
      Motion (Ruiz): “that we buy a bus”

      """
}

test "an outcome is checked against the tally beside it" {
  minutes = after_amendment("Vote: 2 for, 3 against. Carried.\nThe motion carried 5-0.", :five)
  expect report_text(minutes) == """
    Decisions

    1. “that we buy a red bus”
       Motion (Ruiz) carried 5–0 (3 needed), line 5
       FLAGGED: see line 4

    Flags
    Line 4: Recorded as carried, but it needs 3 in favor

    """
}

test "an outcome that names another question is a vote of its own" {
  expect report_text(after_amendment("Vote: 3 for, 2 against. The motion carried.", :five)) == """
    Decisions

    1. “that we buy a bus”
       Motion (Ruiz) carried without a count, line 4

    """
}

test "an amendment that was defeated by four votes to one changes nothing" {
  minutes =
    after_amendment("The amendment was defeated by 4 votes to 1.\nThe motion carried 5-0.", :five)
  expect minutes.entries[3].effect.settlement.map(settled => describe.settlement(settled))
    == "Amendment (Chen) lost 1–4 (3 needed)"
  expect report_text(minutes) == """
    Decisions

    1. “that we buy a red bus”
       Motion (Ruiz) carried 5–0 (3 needed), line 5

    """
}

test "a seconder is no part of a motion or an amendment" {
  minutes = """
    Present: Ana Ruiz, Mei Chen, Tom Lee.
    Ruiz moved that we buy a red bus and Chen seconded.
    Chen moved to strike "red", Lee seconded. Carried 3-0. Carried 2-1.
    Lee moved that an officer be seconded. Carried 3-0.
    """
  expect report_text(Review(minutes)) == """
    Decisions

    1. “that we buy a bus”
       Motion (Ruiz) carried 2–1 (2 needed), line 3

    2. “that an officer be seconded”
       Motion (Lee) carried 3–0 (2 needed), line 4

    """
}

test "a tally in a column is checked, at its last count" {
  first = bus_minutes("Ayes: 4", :three)
  minutes = Review("{first}\nNoes: 2\nMotion carried.")
  expect minutes.meeting_at(first.size).floor.questions.size == 1
  expect report_text(minutes) == """
    Decisions

    1. “that we buy a red bus”
       Motion (Ruiz) carried 4–2 (4 needed), line 4
       FLAGGED: see line 4

    Flags
    Line 4: Too many votes: 6 counted, but 3 present

    """
}

test "an outcome is checked against the counts after it" {
  minutes =
    after_roll_call("Ruiz moved that we buy a bus.\nMotion carried. Noes: 2. Ayes: 1.", :three)
  expect report_text(minutes) == """
    Decisions
    None.

    Flags
    Line 3: Recorded as carried, but it needs 2 in favor

    """
}

test "counts with no outcome settle their question" {
  minutes =
    after_roll_call("Ruiz moved that we buy a bus. Ayes: 1. Noes: 2. Abstentions: 0.", :three)
  expect report_text(minutes) == "Decisions\nNone.\n"
}

test "a second count of one kind begins the next tally" {
  minutes = after_amendment("For: 3\nAgainst: 2\n\nFor: 4\nAgainst: none\nAbstentions: one", :five)
  expect report_text(minutes) == """
    Decisions

    1. “that we buy a bus”
       Motion (Ruiz) carried 4–0, 1 abstaining (3 needed), line 9

    """
}

test "counts that lack a side are flagged once, and settle nothing" {
  minutes = after_amendment("Ayes: 3\nAbstentions: 0\nThere was a pause.\nNoes: 2", :five)
  advice = "write a vote as in “Vote: 5 for, 2 against, 1 abstention.” or “Carried 5-2.”"
  expect report_text(minutes) == """
    Decisions
    None.

    Still pending
    Motion (Ruiz): “that we buy a red bus”
    Amendment (Chen): Strike “red”

    Flags
    Line 5: Not understood: {advice}
    Line 7: Not understood: {advice}

    """
}

test "a seconder who is said to second the question is no part of it" {
  minutes = after_roll_call(
    """
      Ruiz moved that we buy a red bus and Chen seconded the motion.
      Chen moved to strike "red" and Lee seconded the amendment. Carried 3-0. Carried 2-1.
      """,
    :three,
  )
  expect report_text(minutes) == """
    Decisions

    1. “that we buy a bus”
       Motion (Ruiz) carried 2–1 (2 needed), line 3

    """
}

test "a decision doesn't say who it was seconded by" {
  minutes = after_roll_call(
    """
      Ruiz moved "that we buy a bus", which was seconded by Chen. Carried 3-0.
      Lee moved that we paint it, and it was seconded by Ana Ruiz. Carried 2-1.
      """,
    :three,
  )
  expect decided(minutes) == ["“that we buy a bus”", "“that we paint it”"]
  expect minutes.flag_count() == 0
}

test "a seconder in shorthand is no part of a decision" {
  minutes = after_roll_call(
    """
      Ruiz moved to approve the minutes, second by Chen. Carried 3-0.
      Lee moved that we buy a bus (seconded Chen). Carried 3-0.
      """,
    :three,
  )
  expect decided(minutes) == ["“to approve the minutes”", "“that we buy a bus”"]
  expect minutes.flag_count() == 0
}

test "a decision that may hold its seconder keeps all its words, and is flagged" {
  minutes = after_roll_call(
    """
      Ruiz moved that we buy a bus, a course that Chen warmly seconded. Carried 3-0.
      Lee moved that an officer be seconded by Kent. Carried 3-0.
      Chen moved "that we thank the seconded officer". Carried 3-0.
      """,
    :three,
  )
  expect decided(minutes) == [
    "“that we buy a bus, a course that Chen warmly seconded”",
    "“that an officer be seconded by Kent”",
    "“that we thank the seconded officer”",
  ]
  expect helpers.flagged_lines(minutes) == [[2], [], []]
  expect minutes.flag_count() == 1
  expect report_text(minutes).contains("Line 2: Not understood: put the wording in quotes")
}

test "a decision keeps the words before its first “to” or “that”, and is flagged" {
  (opening, moved) = each(
    ("Ruiz moved a motion", "not to buy a bus"),
    ("Moved by Ruiz, seconded by Chen,", "not to buy a bus"),
    ("Motion:", "reject the plan to close the depot"),
    ("Ruiz moved", "rejection of the recommendation that we close the depot"),
  )
  minutes = after_roll_call("{opening} {moved}. Carried 3-0.", :three)
  expect decided(minutes) == ["“{moved}”"]
  expect helpers.flagged_lines(minutes) == [[2]]
}

test "talk of an amendment doesn't settle it, so its vote doesn't adopt the motion" {
  talk = each(
    "The committee agreed to put the amendment to a vote.",
    "The amendment referred to the color of the bus.",
  )
  minutes = after_amendment("{talk} Berg spoke. Vote: 4-1.", :five)
  expect decided(minutes).is_empty()
  expect pending(minutes).map(paragraph => paragraph.text) == ["Motion (Ruiz): “that we buy a bus”"]
}

test "substituting one word doesn't replace the whole motion" {
  minutes = after_roll_call(
    """
      Ruiz moved that we buy a bus.
      Chen moved to substitute the word "tram" at the end. Carried 3-0.
      Carried 3-0.
      """,
    :three,
  )
  expect decided(minutes) == ["“that we buy a bus”"]
  expect helpers.flagged_lines(minutes) == [[3]]
}

test "the vote on an amendment that wasn't read doesn't adopt the motion unflagged" {
  moved = each(`An amendment to strike "red" was moved by Chen`, `Amendment by Chen: strike "red"`)
  minutes = after_bus("{moved}. Carried 3-0.", :three)
  expect helpers.flagged_lines(minutes) == [[3]]
}

test "counts with bullets or voters' names aren't passed over" {
  counts = each("- Ayes: 4\n- Noes: 1", "Ayes: 4,\nNoes: 1 (Lee)")
  minutes = after_roll_call("Ruiz moved that we buy a bus.\n{counts}\nCarried.", :three)
  expect helpers.flagged_lines(minutes) == [[3, 4]]
}

test "an amendment that failed or was dropped leaves the next vote to the motion" {
  minutes = after_bus(
    """
      Chen moved to strike "red". The amendment did not carry.
      Lee moved to add "today". Withdrawn.
      Lee moved to replace "bus" with "tram". There was no seconder.
      Carried 3-0.
      """,
    :three,
  )
  expect report_text(minutes) == """
    Decisions

    1. “that we buy a red bus”
       Motion (Ruiz) carried 3–0 (2 needed), line 6

    """
}

test "a question that was tabled or lapsed is flagged, and stays pending" {
  minutes = after_bus("The motion {each("was tabled", "lapsed")}.", :three)
  expect report_text(minutes) == """
    Decisions
    None.

    Still pending
    Motion (Ruiz): “that we buy a red bus”

    Flags
    Line 3: Not understood: say just how the question ended, as in “The amendment was withdrawn.”

    """
}

test "to change or remove quoted words is an amendment, and single quotes make a void one" {
  minutes = after_bus(
    """
      Chen moved to change "red" to "big blue". Carried 3-0.
      Lee moved to amend by removing "big". Carried 2-1.
      Lee moved to delete 'blue'. Carried 3-0.
      Carried 2-1.
      """,
    :three,
  )
  expect report_text(minutes).starts_with("""
    Decisions

    1. “that we buy a blue bus”
       Motion (Ruiz) carried 2–1 (2 needed), line 6
       FLAGGED: see line 5

    Flags
    """)
  expect flags(minutes) is [flag] and flag.starts_with("5: Not understood: write")
}

test "the vote after “moved we adjourn” settles that, and not the motion under it" {
  minutes = after_bus("Chen moved we adjourn. Lost 1-2.\nThe motion was tabled.", :three)
  expect minutes.entries[3].effect.settlement.map(settled => describe.question(settled.question))
    == "“we adjourn”"
  expect decided(minutes).is_empty()
  expect pending(minutes).map(paragraph => paragraph.text)
    == ["Motion (Ruiz): “that we buy a red bus”"]
  expect flags(minutes) is [flag] and flag.starts_with("4: Not understood: say")
}

test "a motion in capitals takes its own vote" {
  expect decided(after_bus("CHEN MOVED TO ADJOURN. Carried 3-0.", :three)) == ["“TO ADJOURN”"]
}

test "a result, and counts with no colon, are checked as any tally is" {
  minutes = after_bus(
    """
      Result: 9-2
      Carried.
      Lee moved that we paint it.
      Ayes 2
      Noes - 0
      One member abstained.
      Carried.
      """,
    :three,
  )
  expect report_text(minutes) == """
    Decisions

    1. “that we buy a red bus”
       Motion (Ruiz) carried 9–2 (6 needed), line 3
       FLAGGED: see line 3

    2. “that we paint it”
       Motion (Lee) carried 2–0, 1 abstaining (2 needed), line 8

    Flags
    Line 3: Too many votes: 11 counted, but 3 present

    """
}

test "a vote that's called unanimous is flagged if it has votes on both sides" {
  minutes = after_bus(
    """
      Result: 9-2
      Carried.
      Lee moved that we paint it.
      Ayes 2
      Noes - 0
      One member abstained.
      Carried.
      Chen moved that we sell it. Vote: 2 for, 1 against. Carried unanimously.
      """,
    :three,
  )
  expect adopted(minutes).map(made => "{describe.settlement(made.settlement)}, {made.line}") == [
    "Motion (Ruiz) carried 9–2 (6 needed), 3",
    "Motion (Lee) carried 2–0, 1 abstaining (2 needed), 8",
    "Motion (Chen) carried 2–1 (2 needed), 10",
  ]
  expect flags(minutes) == [
    "3: Too many votes: 11 counted, but 3 present",
    "10: Called unanimous, but it has 2 in favor and 1 against",
  ]
}

test "a member who leaves isn't counted, and one who was excused is flagged" {
  minutes = after_bus("Lee leaves.\nChen {each("was excused", "exited")}.\nCarried 3-0.", :three)
  expect flags(minutes) == [
    "4: Not understood: give each arrival or departure its own sentence, as in “Lee left at 8.”",
    "5: Too many votes: 3 counted, but 2 present",
  ]
}

test "a bullet, “N/A” and a time in parentheses don't hide who is there" {
  minutes = Review("""
    - Present: Ana Ruiz, Mei Chen, Tom Lee (until 8:15) and Ruiz.
    Apologies: N/A
    Lee left.
    Ruiz moved that we buy a bus. Carried 2-0.
    """)
  expect minutes.at_end.house() == voting.House { present: 2, members: 3, quorum: 2 }
  expect decided(minutes) == ["“that we buy a bus”"]
  expect helpers.flagged_lines(minutes) == [[]]
  expect flags(minutes) == [
    "1: Ana Ruiz is listed twice",
    "1: “(until 8:15)” changes no count: write the arrival or departure, as in “Lee left at 8.”",
  ]
}

test "“the quorum for this committee” is the quorum" {
  minutes = after_roll_call(
    "The quorum for this committee is 6.\nCHEN MOVED TO ADJOURN. Carried 3-0.",
    :three,
  )
  expect decided(minutes) == ["“TO ADJOURN”"]
  expect helpers.flagged_lines(minutes) == [[3]]
  expect flags(minutes) == ["3: No quorum: 3 present, 6 needed"]
}

test "what motions “shall require” is their threshold" {
  rule = "Motions shall require three quarters of votes cast."
  expect decided(after_bus("{rule} Vote: 2-1.", :three)).is_empty()
}

test "a rule for substantive motions is the ordinary one, which a further motion is held to" {
  minutes = Review("""
    Present: Ana Ruiz, Ben Okafor, Mei Chen, Tom Lee, Ida Berg.
    Motions shall require three quarters of votes cast.
    Ruiz moved a further motion that we buy a bus. Vote: 3 for, 2 against.
    Substantive motions need a unanimous vote.
    Lee moved that we buy a tram. Vote: 4 for, 1 against.
    Berg moved that we walk. Vote: 4 for, 0 against, 1 abstention.
    """)
  expect results(minutes) == [
    "Motion (Ruiz) lost 3–2 (4 needed)",
    "Motion (Lee) lost 4–1 (5 needed)",
    "Motion (Berg) carried 4–0, 1 abstaining (4 needed)",
  ]
  expect decided(minutes) == ["“that we walk”"]
  expect minutes.flag_count() == 0
}

test "“No abstentions” doesn't part a tally from its outcome" {
  minutes = after_amendment("Ayes 3\nNoes 2\nNo abstentions.\nCarried.", :five)
  expect decided(minutes).is_empty() and minutes.flag_count() == 0
  expect pending(minutes).map(paragraph => paragraph.text) == ["Motion (Ruiz): “that we buy a bus”"]
}
