fn flags_of(minutes: Str) -> List<Text> {
  Review(minutes).entries
    .flat_map(entry => entry.effect.flags.map(flag => "{entry.line + 1}: {flag}"))
}

test "attendance follows the caret" {
  review = Review("Present: Ana, Ben.\r\nIt rained. Ben left. Ben returned.")
  expect [0, 1, 31, 32, 41, 42].map(caret => review.meeting_at(caret).house().present)
    == [0, 2, 2, 1, 1, 2]
}

test "a stranger is flagged, unless the line is a note" {
  expect flags_of("Present: Ana\nThe auditor arrived.\nNote: Tea arrived. Pat left.")
    == ["2: “The auditor” isn't listed as a member"]
}
