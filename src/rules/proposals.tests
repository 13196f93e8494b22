// Moving a motion or an amendment.
import ../helpers {
  after_amendment, after_bus, after_roll_call, bus, decided, flagged_lines, flags, pending, remarks,
  report, settled,
}
import ../review { Review }

test "a decision keeps the words before its first “to” or “that”, and is flagged" {
  (opening, moved) = each(
    ("Ruiz moved a motion", "not to buy a bus"),
    ("Moved by Ruiz, seconded by Chen,", "not to buy a bus"),
    ("Motion:", "reject the plan to close the depot"),
    ("Ruiz moved", "rejection of the recommendation that we close the depot"),
  )
  minutes = after_roll_call("{opening} {moved}. Carried 3-0.", :three)
  expect decided(minutes) == ["“{moved}”"]
  expect flagged_lines(minutes) == [[2]]
}

test "wording whose end is a guess is flagged, until it's put in quotes" {
  text = each(
    "that we close the stop at St. Mary's",
    "that we fund Corridor B. Ana left",
    "that we use the amt. agreed in May",
    "that we act as follows: 1. Buy a bus",
  )
  expect flags(Review("Present: Ana. Ana moved {text}."))[0].contains("where the wording ends")
  expect flags(Review("Present: Ana. Ana moved \"{text}\".")).is_empty()
}

test "the vote after “moved we adjourn” settles that, and not the motion under it" {
  minutes = after_bus("Chen moved we adjourn. Lost 1-2.\nThe motion was tabled.", :three)
  expect settled(minutes) == ["“we adjourn”"]
  expect decided(minutes).is_empty()
  expect pending(minutes) == [bus] and report(minutes).contains("pending\nMotion (Ruiz): ")
  expect flags(minutes) is [flag] and flag.starts_with("4: Not understood: say")
}

test "a motion in capitals takes its own vote" {
  expect decided(after_bus("CHEN MOVED TO ADJOURN. Carried 3-0.", :three)) == ["“TO ADJOURN”"]
}

test "to change or remove quoted words is an amendment, and single quotes make a void one" {
  minutes = after_bus(
    """
      Chen moved to change "red" to "big blue". Carried 3-0.
      Lee moved to amend by removing "big". Carried 2-1.
      Lee moved to delete 'blue'. Carried 3-0.
      Carried 2-1.
      """,
    :three,
  )
  expect report(minutes).starts_with("""
    Decisions

    1. “that we buy a blue bus”
       Motion (Ruiz) carried 2–1 (2 needed), line 6
       FLAGGED: see line 5

    Flags
    """)
  expect flags(minutes) is [flag] and flag.starts_with("5: Not understood: write")
}

test "substituting one word doesn't replace the whole motion" {
  minutes = after_roll_call(
    """
      Ruiz moved that we buy a bus.
      Chen moved to substitute the word "tram" at the end. Carried 3-0.
      Carried 3-0.
      """,
    :three,
  )
  expect decided(minutes) == ["“that we buy a bus”"]
  expect flagged_lines(minutes) == [[3]]
}

test "the vote on an amendment that wasn't read doesn't adopt the motion unflagged" {
  moved = each(`An amendment to strike "red" was moved by Chen`, `Amendment by Chen: strike "red"`)
  minutes = after_bus("{moved}. Carried 3-0.", :three)
  expect flagged_lines(minutes) == [[3]]
}

test "what's said of the motion isn't done to its amendment" {
  line = each(
    `An amendment to the motion was moved by Lee to add "by bus".`,
    "The motion was deferred with its amendment.",
    "4.2 On the motion to buy a bus, the vote was 5-0.",
  )
  expect remarks(after_amendment(line, :five))
    == ["4: Out of turn: the amendment has to be settled first"]
}

test "amendments stack to any depth, and one that can't be read takes its place" {
  minutes = after_bus("""
    Chen moved to add "by early next May".
    Lee moved to replace "early next" with "late next".
    Okafor moved to strike "late".
    Ruiz moved to strike the last word.
    """)
  expect flags(minutes) is [flag] and flag.starts_with("6: Not understood")
  expect report(minutes).contains("""
    Still pending
    Motion (Ruiz): “that we buy a red bus”
    Amendment (Chen): Add “by early next May” at the end
    Amendment to the amendment (Lee): Replace “early next” with “late next”
    Amendment at depth 3 (Okafor): Strike “late”
    Amendment at depth 4 (Ruiz): Void, so it can change nothing: “to strike the last word”

    Flags
    """)
}
