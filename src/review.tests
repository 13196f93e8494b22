import ./helpers { flags }

test "attendance follows the caret" {
  review = Review("Present: Ana, Ben.\r\nIt rained. Ben left. Ben returned.")
  expect [0, 1, 31, 32, 41, 42].map(caret => review.meeting_at(caret).house().present)
    == [0, 2, 2, 1, 1, 2]
}

test "a stranger is flagged, unless the line is a note" {
  expect flags(Review("Present: Ana\nThe auditor arrived.\nNote: Tea arrived. Pat left."))
    == ["2: “The auditor” isn't listed as a member"]
}

test "correcting an earlier departure rechecks every later vote" {
  minutes = """
    Present: Ana, Ben, Cy, Di. Absent: Ed.
    Cy and Di left.
    Ana moved that we meet in May. Vote: 2-0.
    Ana moved that we meet at six. Vote: 2-1.
    Ana moved that we adjourn. Vote: 4-0.
    """
  expect flags(Review(minutes)) == [
    "3: No quorum: 2 present, 3 needed",
    "4: Too many votes: 3 counted, but 2 present",
    "4: No quorum: 2 present, 3 needed",
    "5: Too many votes: 4 counted, but 2 present",
    "5: No quorum: 2 present, 3 needed",
  ]
  expect flags(Review(minutes.replace("Cy and ", "")))
    == ["5: Too many votes: 4 counted, but 3 present"]
}
