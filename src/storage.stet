// The file that holds the minutes, as plain text.
import io

pub data ChangedElsewhere {}

// `saved` is what the file held when we last read or wrote it. A save that fails may still have
// reached the disk, so its text is kept in `attempted`, and isn't taken for someone else's.
pub type MinutesFile {
  path: Path,
  pub readonly saved: Text,
  attempted: Text? = none,
  has_written: Bool = false,
}

// A file that's missing is created by the first save.
pub fn MinutesFile.open(path: Path) -> MinutesFile {
  MinutesFile { path, saved: io.read_text(path) catch io.Error { reason: :missing, .. } { "" } }
}

pub fn MinutesFile.holds(self, text: Str) -> Bool { @attempted is none and @saved == text }

pub fn MinutesFile.save(edit self, text: Str, may_overwrite: Bool = false) {
  // Someone who has only read the minutes has nothing to lose.
  if @holds(text) and (not @has_written or @is_intact()) { return }

  io.update(@path, wait: 1s, found => {
    if found is some(bytes) and bytes != @saved.bytes {
      if @attempted is some(ours) and bytes == ours.bytes {
        @saved = ours
      } else if not may_overwrite {
        fail ChangedElsewhere {}
      }
    }

    @attempted = text
    copy text.bytes
  })

  (@saved, @attempted, @has_written) = (text, none, true)
}

fn MinutesFile.is_intact(self) -> Bool {
  found = io.read(@path) catch io.Error { reason: :missing, .. } { return false }
  found == @saved.bytes
}
