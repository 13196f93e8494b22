// The state of the interface.
import io
import ./document { Document }
import ./editor_pane { Viewport }
import ./pages { Page }
import ./storage { MinutesFile }

pub data App {
  name: Text,
  file: MinutesFile,
  document: Document,
  viewport: Viewport = Viewport {},
  // With none, the editor is shown.
  page: Page? = none,
  save_failure: Text? = none,
}

pub fn App.open(path: Path) -> App {
  file = MinutesFile.open(path)
  App { name: "{path.display()}", document: Document(file.saved), file }
}

// The caret stops just before the sentence, where the panel shows what it was checked against.
pub fn App.go_to_next_flag(edit self) {
  start = @document.review.next_flagged(@document.caret)?.start else return
  @document.apply(:move_to(start))
  @viewport.goal_column = none
  @page = none
}

pub fn App.is_saved(self) -> Bool { @save_failure is none and @file.holds(@document.text) }

// The meeting won't wait for a full disk, so a failure is only shown, and typing goes on.
pub fn App.save(edit self, may_overwrite: Bool = false) {
  @save_failure = none
  @file.save(@document.text, may_overwrite) catch e {
    @save_failure = match e {
      storage.ChangedElsewhere(_) => "the file was changed by someone else"
      io.Error(failure) => "{failure.reason}"
    }
  }
}
