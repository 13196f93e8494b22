import ./review { Review }

fn panel(minutes: Str) -> List<Text> {
  in_full(Review("Present: Ana, Ben, Cy, Di. Absent: Ed.\n{minutes}").at_end)
    .map(paragraph => paragraph.text)
}

test "the panel gives the threshold of the innermost question" {
  rules = "Motions need more than 60% of those present. Budget motions need 2/3 of members."
  (moved, expected) = each(
    ("that we adjourn", "Needs 3 in favor: more than 60% of those present"),
    ("a budget motion that we pay", "Needs 4 in favor: 2/3 of all members"),
    ("a bugdet motion that we pay", "Needs 3 in favor: more than 60% of those present"),
    (`to strike "now"`, "Needs a majority of votes cast"),
  )
  expect panel("{rules} Ana moved that we go now. Ben moved {moved}.").has(expected)
}

test "the panel says what an amendment does, and what would come of it" {
  (moved, shown, preview) = each(
    (`strike "now"`, "Strike “now”", "“that we go”"),
    (`replace "go" with "eat"`, "Replace “go” with “eat”", "“that we eat now”"),
    (`insert "all" before "go"`, "Insert “all” before “go”", "“that we all go now”"),
    (`insert "home" after "go"`, "Insert “home” after “go”", "“that we go home now”"),
    (`add "by bus"`, "Add “by bus” at the end", "“that we go now by bus”"),
    (`substitute "that we stay"`, "Substitute “that we stay” for the whole", "“that we stay”"),
    (`strike "soon"`, "Strike “soon”", "Changes nothing: “soon” isn't in the words that it amends"),
  )
  texts = panel("Ana moved that we go now. Ben moved to {moved}.")
  expect texts.has(shown) and texts.has("“that we go now”") and texts.has(preview)
}
