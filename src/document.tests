test "a departure typed above a vote flags it, and undo and redo follow suit" {
  var document = Document("Present: Ana, Ben, Cy.\nAna moved that we go. Carried 3-0.")
  document.apply(:move_to(22))
  document.apply(:new_line)
  document.apply(:input(:paste("Cy left.")))
  expect document.review.flag_count() == 1 and document.at_caret.house().present == 2
  document.apply(:undo)
  expect document.review.flag_count() == 0 and document.at_caret.house().present == 3
  document.apply(:redo)
  expect document.review.flag_count() == 1
}

test "any text is opened unchanged" (text: Text) {
  expect Document(text).text == text
  expect Document("\u{feff}a\r\n{text}").text == "\u{feff}a\r\n{text}"
}
