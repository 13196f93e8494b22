// A seconder at the end of a motion or an amendment.
import ../helpers { after_roll_call, decided, flagged_lines, report }
import ../review { Review }

test "a seconder is no part of a motion or an amendment" {
  minutes = """
    Present: Ana Ruiz, Mei Chen, Tom Lee.
    Ruiz moved that we buy a red bus and Chen seconded.
    Chen moved to strike "red", Lee seconded. Carried 3-0. Carried 2-1.
    Lee moved that an officer be seconded. Carried 3-0.
    """
  expect report(Review(minutes)) == """
    Decisions

    1. “that we buy a bus”
       Motion (Ruiz) carried 2–1 (2 needed), line 3

    2. “that an officer be seconded”
       Motion (Lee) carried 3–0 (2 needed), line 4

    """
}

test "a seconder who is said to second the question is no part of it" {
  minutes = after_roll_call(
    """
      Ruiz moved that we buy a red bus and Chen seconded the motion.
      Chen moved to strike "red" and Lee seconded the amendment. Carried 3-0. Carried 2-1.
      """,
    :three,
  )
  expect report(minutes) == """
    Decisions

    1. “that we buy a bus”
       Motion (Ruiz) carried 2–1 (2 needed), line 3

    """
}

test "a decision doesn't say who it was seconded by" {
  minutes = after_roll_call(
    """
      Ruiz moved "that we buy a bus", which was seconded by Chen. Carried 3-0.
      Lee moved that we paint it, and it was seconded by Ana Ruiz. Carried 2-1.
      """,
    :three,
  )
  expect decided(minutes) == ["“that we buy a bus”", "“that we paint it”"]
  expect minutes.flag_count() == 0
}

test "a seconder in shorthand is no part of a decision" {
  minutes = after_roll_call(
    """
      Ruiz moved to approve the minutes, second by Chen. Carried 3-0.
      Lee moved that we buy a bus (seconded Chen). Carried 3-0.
      """,
    :three,
  )
  expect decided(minutes) == ["“to approve the minutes”", "“that we buy a bus”"]
  expect minutes.flag_count() == 0
}

test "a decision that may hold its seconder keeps all its words, and is flagged" {
  minutes = after_roll_call(
    """
      Ruiz moved that we buy a bus, a course that Chen warmly seconded. Carried 3-0.
      Lee moved that an officer be seconded by Kent. Carried 3-0.
      Chen moved "that we thank the seconded officer". Carried 3-0.
      """,
    :three,
  )
  expect decided(minutes) == [
    "“that we buy a bus, a course that Chen warmly seconded”",
    "“that an officer be seconded by Kent”",
    "“that we thank the seconded officer”",
  ]
  expect flagged_lines(minutes) == [[2], [], []]
  expect minutes.flag_count() == 1
  expect report(minutes).contains("Line 2: Not understood: put the wording in quotes")
}
