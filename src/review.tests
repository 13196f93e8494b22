fn flags_of(minutes: Str) -> List<Text> {
  Review(minutes).entries
    .flat_map(entry => entry.effect.flags.map(flag => "{entry.line + 1}: {flag}"))
}

test "attendance follows the caret" {
  review = Review("Present: Ana, Ben.\r\nIt rained. Ben left. Ben returned.")
  expect [0, 1, 31, 32, 41, 42].map(caret => review.meeting_at(caret).house().present)
    == [0, 2, 2, 1, 1, 2]
}

test "a stranger is flagged, unless the line is a note" {
  expect flags_of("Present: Ana\nThe auditor arrived.\nNote: Tea arrived. Pat left.")
    == ["2: “The auditor” isn't listed as a member"]
}

test "correcting an earlier departure rechecks every later vote" {
  minutes = """
    Present: Ana, Ben, Cy, Di. Absent: Ed.
    Cy and Di left.
    Ana moved that we meet in May. Vote: 2-0.
    Ana moved that we meet at six. Vote: 2-1.
    Ana moved that we adjourn. Vote: 4-0.
    """
  expect flags_of(minutes) == [
    "3: No quorum: 2 present, 3 needed",
    "4: Too many votes: 3 counted, but 2 present",
    "4: No quorum: 2 present, 3 needed",
    "5: Too many votes: 4 counted, but 2 present",
    "5: No quorum: 2 present, 3 needed",
  ]
  expect flags_of(minutes.replace("Cy and ", "")) == ["5: Too many votes: 4 counted, but 3 present"]
}

test "each kind of question is held to its own threshold" {
  minutes = """
    Present: Ana, Ben, Cy, Di, Ed. Budget motions need two thirds of those present.
    Ana moved a budget motion that we spend £9 now.
    Ben moved to strike "now". Carried 3-2.
    Carried 3-2.
    Ana moved that we wait. Carried 3-2.
    Ana moved a bugdet motion that we spend £5.
    Carried 3-2.
    """
  expect flags_of(minutes) == [
    "4: Recorded as carried, but it needs 4 in favor",
    "6: No threshold is given for bugdet motions",
    "7: No threshold is given for bugdet motions",
  ]
}

test "wording whose end is a guess is flagged, until it's put in quotes" {
  text = each(
    "that we close the stop at St. Mary's",
    "that we fund Corridor B. Ana left",
    "that we use the amt. agreed in May",
    "that we act as follows: 1. Buy a bus",
  )
  expect flags_of("Present: Ana. Ana moved {text}.")[0].contains("where the wording ends")
  expect flags_of("Present: Ana. Ana moved \"{text}\".").is_empty()
}
