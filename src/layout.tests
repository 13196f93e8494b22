fn Window.lines(self) -> List<Text> {
  @rows.map(row => copy row.runs.map(run => run.text).join("").trim_end())
}

test "a flag appears under its line, and the caret steps over it" {
  minutes = Document("Then Pat left.\n\nTea.")
  layout = Layout(minutes, 20, 9)
  expect layout.window(0, 9).lines()
    == ["Then Pat left.", "! “Pat” isn't listed", "  as a member", "", "Tea."]
  expect layout.offset_at(minutes.text, -2, layout.caret_column) == 4
}

test "the caret moves through wrapped rows by columns, and not by bytes" {
  minutes = Document("会議 café next")
  layout = Layout(minutes, 10, 9)
  expect layout.caret_column == 4
  expect layout.offset_at(minutes.text, -1, 4) == "会議".size
  expect layout.offset_at(minutes.text, -5, 99) == "会議 café".size
}

test "the window scrolls only when the caret would leave it" {
  var minutes = Document("a\nb\nc\nd\ne")
  expect Layout(minutes, 9, 3).window(0, 3).lines() == ["c", "d", "e"]
  expect Layout(minutes, 9, 3).window(6, 3).lines() == ["d", "e"]
  minutes.apply(:move_to(2))
  expect Layout(minutes, 9, 3).window(6, 3).lines() == ["b", "c", "d"]
}

test "in any text, the caret is in view and can move" (text: Text, caret: u8, width: u8, top: u8) {
  var minutes = Document(text)
  minutes.apply(:move_to(Size(caret)))
  layout = Layout(minutes, Size(width) + 1, 3)
  expect layout.window(Size(top), 3).caret_row < 3
  expect layout.offset_at(text, each(-1, 1), layout.caret_column) <= text.size
}

test "a half-typed amendment gets a hint, which becomes a warning if it's left that way" {
  (ending, style): (Str, tui.Style) =
    each((" ", styles.muted), (".", styles.warning), ("\n", styles.warning))
  layout = Layout(Document("Ana moved to amend by{ending}"), 80, 9)
  expect layout.rows[1].runs[0].style == style
}
