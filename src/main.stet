// minutes [--decisions] FILE
//
// An editor for a committee's minutes, which follows its attendance, motions and votes.
import cli
import io
import printf
import screen_io { ScreenIo }
import system
import terminal
import extra/term_ui as ui
import ./app { App }
import ./decisions
import ./review { Review }
import ./view

// Edits a committee's minutes, and follows its attendance, motions and votes.
data Options {
  file: cli.File,
  decisions: Bool,  // print the decisions instead, and exit with 1 if anything is flagged
}

Options is cli.Cli { file as "FILE" }

// How long the program has to finish after a signal such as SIGTERM.
const time_to_stop = 5s

const exit_flagged: u8 = 1
const exit_failed: u8 = 2
const exit_interrupted: u8 = 130

fn main() -> u8 {
  options = cli.read<Options>("minutes") catch e { return cli.report(e) }
  path = options.file.path()
  (if options.decisions { print_decisions(path) } else { edit_minutes(path) }) catch e {
    io.report(exit_failed, "minutes: {e}")
  }
}

fn print_decisions(path: Path) -> u8 {
  review = Review(io.read_text(path))
  for line in decisions.report_text(review).lines() {
    Console.print(printf.replace_control_chars(line))
  }

  if review.flag_count() > 0 { exit_flagged } else { 0 }
}

fn edit_minutes(path: Path) -> u8 {
  var app = App.open(path)
  exit_code = run_on_screen(edit app) catch e {
    io.report(exit_failed, "minutes: can't use the terminal: {e}")
  }

  // The minutes are saved however the screen ended.
  app.save()
  reason = app.save_failure else return exit_code
  Console.print(app.document.text)
  io.report(
    exit_failed,
    "minutes: not saved, so they're printed above: {system.unquoted_line(reason)}",
  )
}

fn run_on_screen(edit app: App) -> u8 {
  // Without the mouse, the terminal's own selecting and copying work as usual.
  options = ui.Options { uses_mouse: false }
  (ending, received) = terminal.full_screen(time_to_stop, screen => with ScreenIo = screen.io() {
    ui.run(edit app, options, (edit draft, edit provider) => with ui.View = edit provider {
      view.show(edit draft)
    })
  })

  // If a signal stopped the program, it exits by that signal once main has returned.
  if received is some(signal) { Signals.exit_with_signal(signal) }
  if ending is :quit { 0 } else { exit_interrupted }
}
