import sim
import system { FakeDisk, FakeLog }
import tasks

with Fs, Disk, FileInfo, FileControl = FakeDisk.new(), Log = FakeLog.new()

fn open_minutes() -> MinutesFile { MinutesFile.open("minutes.txt") }

test "someone else's changes are replaced only on request" {
  var ours = open_minutes(), theirs = open_minutes()
  theirs.save("theirs")
  expect ours.save("ours") fails ChangedElsewhere {}
  expect open_minutes().saved == "theirs" and not ours.holds("ours")
  ours.save("ours", may_overwrite: true)
  expect open_minutes().saved == "ours" and ours.holds("ours")
}

test "of two clerks who save at once, one who is told that it's saved is right" {
  opened = open_minutes()
  texts: List<Text> = ["first", "second"]
  is_saved = simulate(() => tasks.map(texts, text => {
    var file = copy opened
    file.save(text) catch _ {}
    file.holds(text)
  }))

  for at, text in texts {
    if is_saved[at] { expect open_minutes().saved == text }
  }
}

test "after a failing disk recovers, the next save goes through" {
  var file = open_minutes()
  simulate(
    () => for text in ["a", "ab", "abc"] {
      file.save(text) catch io.Error(_) {}
    }
  )
  file.save("a")
  expect open_minutes().saved == "a"
}

test "a crash or a power cut leaves the old minutes or the new, and never a part" {
  io.save("minutes.txt", "old")
  simulate(() => sim.with_crashes(() => {
    var file = open_minutes() catch _ { return }
    file.save("old and new") catch _ {}
  }))

  Disk.restart(Sim.below(9))
  expect open_minutes().saved is "old" | "old and new"
}

test "a save that failed doesn't let the next one replace someone else's" {
  var file = open_minutes()
  simulate(() => file.save("ours") catch io.Error(_) {})
  io.save("minutes.txt", "theirs")
  expect file.save("ours, and more") fails ChangedElsewhere {}
  expect open_minutes().saved == "theirs"
}

test "an edit that's undone is saved again, in case its failed save reached the disk" {
  var file = open_minutes()
  file.save("right")
  simulate(() => file.save("wrong") catch io.Error(_) {})
  file.save("right")
  expect open_minutes().saved == "right"
}

type Version = blank | draft | corrected
type Step = save(Version, may_overwrite: Bool) | replace(Version) | remove

fn Version.text(self) -> Str {
  if self is :blank { "" } else { @name }
}

test "whatever others do, a save leaves the clerk's work in the file, or fails" (
  steps: List<Step>,
) {
  var file = open_minutes(), has_saved_work = false, is_theirs = false
  for step in steps {
    match step {
      :replace(version) => io.save("minutes.txt", "their {version.name}")
      :remove => io.remove("minutes.txt")
      :save(version, may_overwrite) => {
        before = open_minutes().saved
        file.save(version.text(), may_overwrite) catch ChangedElsewhere(_) {
          expect is_theirs and not may_overwrite and open_minutes().saved == before
          continue
        }

        has_saved_work = has_saved_work or version is not :blank
        expect open_minutes().saved == if has_saved_work { version.text() } else { before }
        expect may_overwrite or not (is_theirs and has_saved_work)
      }
    }

    is_theirs = open_minutes().saved.starts_with("their")
  }
}
