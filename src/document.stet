// The minutes as they're being edited, with all that follows from them.
import extra/tui
import ./meeting { Meeting }
import ./review { Review }

pub type Edit =
  // A letter, a paste, or one of the line editor's own keys.
  | input(tui.Event)
  | new_line
  | move_to(Size)
  | undo
  | redo

// The state is copied for each key, so what's large and rebuilt whole is shared.
pub type Document {
  editor: tui.Editor,
  pub readonly text: Text,
  pub readonly caret: Size,
  pub readonly review: Frozen<Review>,
  pub readonly at_caret: Frozen<Meeting>,
}
  claim @text == @editor.text() and @caret == @editor.before_cursor.size

  // After any edit, the checks are those of reading the whole text afresh.
  claim identical(@review.value, Review(@text))
  claim identical(@at_caret.value, @review.meeting_at(@caret))

// The caret starts at the end, where the clerk left off.
pub fn Document.new(minutes: Str) -> Document {
  editor = tui.Editor.with_text(minutes, [])
  (text, caret) = (editor.text(), editor.before_cursor.size)
  review = Frozen.of(Review(text))
  Document { editor, text, caret, at_caret: Frozen.of(review.meeting_at(caret)), review }
}

// Returns false for an input that means nothing to the editor.
pub fn Document.apply(edit self, change: Edit) -> ignorable Bool {
  is_handled = perform(edit @editor, change)
  text = @editor.text()
  if text != @text {
    @review = Frozen.of(Review(text))
    @text = text
  }

  @caret = @editor.before_cursor.size
  @at_caret = Frozen.of(@review.meeting_at(@caret))
  is_handled
}

fn perform(edit editor: tui.Editor, change: Edit) -> Bool {
  match change {
    :input(event) => return editor.handle_event(event)
    :new_line => {
      _ = editor.replace(editor.before_cursor.size, editor.before_cursor.size, "\n")
      editor.end_undo_step()
    }
    :move_to(offset) => editor.set_cursor(offset)
    :undo => _ = editor.undo()
    :redo => _ = editor.redo()
  }

  true
}
