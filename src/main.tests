// These tests run the real main on a fake terminal. Time is simulated, so waiting takes no time.
import sockets { FakeSignals }
import system { FakeDisk, FakeEnv, FakeLog, FakeStdin, FakeStdout }
import tasks
import unix { FakeTerminal }

with Env = FakeEnv { vars: Map(), arguments: ["minutes.txt"] },
  Fs, Disk, FileInfo, FileControl = FakeDisk.new(),
  Log = FakeLog.new(),
  Signals = FakeSignals.new(),
  Stdin = FakeStdin { input: [], stays_open: true },
  Stdout, Console = FakeStdout.new(),
  Terminal = FakeTerminal.new()

test "what's typed is saved at Ctrl-Q or Ctrl-C, and the terminal is put back" {
  run_as_written()  // If the key were lost, the program would rightly keep running.
  (key, exit_code): (Str, u8) = each(("\x11", 0), ("\x03", 130))
  io.save("minutes.txt", "Present: Ana")
  Stdin.after(500ms, ", Ben\r{key}")
  expect main() == exit_code and Terminal.mode is :normal
  expect io.read_text("minutes.txt") == "Present: Ana, Ben\n"
}

test "the minutes are saved, and the terminal is put back, after SIGTERM" {
  run_as_written()  // If the signal were lost, the program would rightly keep running.
  Stdin.after(100ms, "Tea.")
  Signals.after(200ms, :term)
  _ = main()
  expect Terminal.mode is :normal and Signals.exit_signal == :term
  expect io.read_text("minutes.txt") == "Tea."
}

test "minutes that can't be saved are printed at the end" {
  run_as_written()
  Fs.free_bytes = 0
  Stdin.after(500ms, "Tea was served.")
  Stdin.after(2s, "\x11")
  expect main() == 2
  expect Stdout.out.contains("NOT SAVED") and Stdout.out.ends_with("Tea was served.\n")
}

test "quitting replaces nobody else's changes, and prints what was typed" {
  run_as_written()
  Stdin.after(300ms, "Tea.")
  Stdin.after(each(400ms, 3s), each("\x11", "\x03"))
  (exit_code, _) = tasks.all(
    () => main(),
    () => {
      _ = tasks.sleep(200ms)
      io.save("minutes.txt", "theirs")
    },
  )

  expect exit_code == 2 and Stdout.out.ends_with("Tea.\n")
  expect io.read_text("minutes.txt") == "theirs"
}

test "a file that isn't text is left alone" {
  Fs.files["minutes.txt"] = [0xff]
  Stdin.after(1s, "x\x11")
  expect main() == 2 and Fs.files["minutes.txt"] == [0xff]
}

test "it says so if there's no terminal" {
  Terminal.attached = false
  expect main() == 2 and Log.lines.any(line => line.contains("can't use the terminal"))
  expect not Fs.files.has("minutes.txt")
}

test "--decisions prints them, and its exit code says whether anything is flagged" {
  Env.arguments = ["--decisions", "minutes.txt"]
  expect main() == 2
  (tally, exit_code): (Str, u8) = each(("1-0", 0), ("2-0", 1))
  io.save("minutes.txt", "Present: Ana. Ana moved to adjourn. Carried {tally}.")
  expect main() == exit_code and Stdout.out.starts_with("Decisions\n\n1. “to adjourn”\n")
}

const trams = """
  Quorum: 3. Motions need two thirds of those present.
  Present: Ana Ruiz, Mei Chen, Tom Lee and Ida Berg.
  Ruiz moved that we buy a bus.
  Chen moved to amend by replacing "a bus" with "two red trams".
  Lee moved to amend the amendment by striking "red". Carried 3-1.
  Berg left at 8:15.
  The amendment carried 2-1.
  The motion carried: 3 for, 1 against.

  """

const trams_printed = """
  Decisions

  1. “that we buy two trams”
     Motion (Ruiz) carried 3–1 (2 needed), line 8
     FLAGGED: see line 8

  Flags
  Line 8: Too many votes: 4 counted, but 3 present

  """

const readme: Str = embed "../README.md"

fn indented(text: Str) -> Text {
  text.lines().map(line => if line.is_empty() { "\n" } else { "    {line}\n" }).join("")
}

test "README.md's example prints what it shows" {
  expect readme.contains(indented(trams)) and readme.contains(indented(trams_printed))
  Env.arguments = ["--decisions", "minutes.txt"]
  io.save("minutes.txt", trams)
  expect main() == 1 and Stdout.out == trams_printed
}

test "without its departure, README.md's example isn't flagged" {
  Env.arguments = ["--decisions", "minutes.txt"]
  io.save("minutes.txt", trams.replace("Berg left at 8:15.\n", ""))
  expect main() == 0
  expect Stdout.out == """
    Decisions

    1. “that we buy two trams”
       Motion (Ruiz) carried 3–1 (3 needed), line 7

    """
}
