// A Session runs the view with no terminal.
import io
import system { FakeDisk, FakeLog }
import extra/tui
import ./helpers

with Fs, Disk, FileInfo, FileControl = FakeDisk.new(), Log = FakeLog.new()

const up = "\x1b[A"
const down = "\x1b[B"
const home = "\x1b[H"
const end = "\x1b[F"
const page_up = "\x1b[5~"
const ctrl_home = "\x1b[1;5H"
const ctrl_end = "\x1b[1;5F"
const ctrl_k = "\x0b"
const ctrl_y = "\x19"
const f1 = "\x1bOP"
const f2 = "\x1bOQ"
const f3 = "\x1bOR"
const f4 = "\x1bOS"
const escape = "\x1b"

type Desk { app: App, session: ui.Session }

fn Desk.new(minutes: Str, size: (Int, Int) = (120, 30)) -> Desk {
  io.save("minutes.txt", minutes)
  Desk.at("minutes.txt", size)
}

fn Desk.at(path: Path, size: (Int, Int) = (120, 30)) -> Desk {
  Desk { app: App.open(path), session: ui.Session.new(size) }
}

fn Desk.press(edit self, keys: Str) -> ignorable tui.Frame {
  @session.send_keys(keys)
  @session.render((edit provider) => with ui.View = edit provider { show(edit @app) })
}

fn Desk.wait(edit self, time: Duration) -> ignorable tui.Frame {
  @session.advance(time)
  @press("")
}

test "the usual keys edit the text" {
  var desk = Desk("")
  desk.press("first line\r\rthirdd\x7f{up}{up},{home}The {down}{down}{end}!")
  expect desk.app.document.text == "The first, line\n\nthird!"
  desk.press("\x1a\x1a\x12")
  expect desk.app.document.text == "The first, line\n\nthird"
}

test "the screen follows the caret through long minutes" {
  var desk = Desk("Top.\n" + "More.\n".repeat(100) + "Bottom.")
  expect desk.press("").text().contains("102 Bottom.")
  expect not desk.press(page_up).text().contains("Bottom.")
  frame = desk.press(ctrl_home)
  expect frame.text().contains("  1 Top.") and frame.cursor == (4, 1)
}

test "a vote's flag comes and goes as an earlier departure is corrected" {
  var desk = Desk("Present: Ana, Ben, Cy.\n\nAna moved that we go. Carried 3-0.")
  expect desk.press("{up}Cy left.").text().contains("! Too many votes: 3 counted, but 2 present")
  screen = desk.press("\x15").text()
  expect screen.contains("0 flags") and screen.contains("= Motion (Ana) carried 3–0 (2 needed)")
}

test "typing is saved within a second" {
  var desk = Desk("")
  expect desk.press("Tea.").text().contains("unsaved")
  expect not desk.wait(1s).text().contains("unsaved")
  expect io.read_text("minutes.txt") == "Tea."
}

test "only Ctrl-O overwrites a file that someone else has changed" {
  var desk = Desk("")
  io.save("minutes.txt", "Theirs.")
  expect desk.press("Ours.\x13").text().contains("NOT SAVED: the file was changed by someone else")
  desk.wait(1s)
  expect io.read_text("minutes.txt") == "Theirs."
  expect not desk.press("\x0f").text().contains("NOT SAVED")
  expect io.read_text("minutes.txt") == "Ours."
}

test "saved minutes that someone then replaces aren't called saved" {
  var desk = Desk("")
  desk.press("Ours.\x13")
  io.save("minutes.txt", "Theirs.")
  expect shows_in_order(desk.wait(1s), ["unsaved", "NOT SAVED: the file was changed"])
  expect io.read_text("minutes.txt") == "Theirs."
  desk.press("\x0f")
  expect io.read_text("minutes.txt") == "Ours."
}

const debate = """
  Present: Ana, Ben, Cy. Motions need two thirds of those present.
  Ana moved that we buy a bus.
  Ben moved to replace "a bus" with "two red trams".
  Cy moved to strike "red".
  Carried 2-1.
  Carried 2-1.
  """

fn shows_in_order(frame: tui.Frame, texts: [Str]) -> Bool {
  screen = frame.text()
  var rest: Str = screen
  for text in texts { rest = rest.cut_text(text).1 else return false }
  true
}

test "the panel shows the questions that are pending at the caret, innermost first" {
  var desk = Desk(debate, each((120, 30), (70, 34)))
  expect shows_in_order(desk.press(""), [
    "NOW: Motion (Ana)",
    "“that we buy two trams”",
    "Needs 2 in favor: 2/3 of those present",
  ])
  expect shows_in_order(desk.press(up), [
    "NOW: Amendment (Ben)",
    "Replace “a bus” with “two trams”",
    "Then: Motion (Ana)",
    "“that we buy a bus”",
    "If carried, the motion becomes:",
    "“that we buy two trams”",
  ])
  expect shows_in_order(desk.press(up), [
    "NOW: Amendment to the amendment (Cy)",
    "Strike “red”",
    "Then: Amendment (Ben)",
    "Replace “a bus” with “two red trams”",
    "Then: Motion (Ana)",
  ])
  expect desk.press("{up}{up}{home}").text().contains("No question is pending.")
}

test "the panel shows a procedural motion's target, and F2 what was set aside or rescinded" {
  var desk = Desk(
    """
      Present: Ana, Ben, Cy. Ana moved that we buy a bus. Carried 2-1.
      Ben moved that we buy a tram. The motion was deferred.
      Cy moved to rescind "bus".
      Carried 3-0.
      """,
    each((120, 30), (70, 34)),
  )
  expect shows_in_order(desk.press(up), [
    "NOW: Motion (Cy)",
    `“to rescind "bus"”`,
    "Target: “that we buy a bus”",
  ])
  expect shows_in_order(desk.press(f2), [
    "1. “that we buy a bus”",
    "RESCINDED, line 4",
    "Set aside",
    "Motion (Ben): “that we buy a tram”",
    "deferred, line 2",
  ])
}

test "the panel warns as soon as the quorum is lost" {
  var desk = Desk(debate)
  expect desk.press(" Cy left.").text().contains("2 of 3 present, quorum 2")
  expect shows_in_order(desk.press(" Ben left."), ["NO QUORUM", "Here: Ana", "Away: Ben, Cy"])
}

test "the panel widens to show all of a long motion" {
  var desk =
    Desk("Present: Ana. Ana moved that we{" talk and talk".repeat(50)} till dawn.", (80, 24))
  expect desk.press("").text().contains("dawn”")
}

test "F3 shows wording that's too long for the panel" {
  var desk = Desk("Present: Ana. Ana moved that we{" talk".repeat(900)} till dawn.", (80, 24))
  expect desk.press("").text().contains("F3 shows the rest")
  expect desk.press("{f3}{end}").text().contains("dawn”")
}

test "F2 lists the decisions, wherever the caret is" {
  var desk = Desk("{debate} Carried 3-0.")
  expect desk.press("{ctrl_home}{f2}").text().contains("1. “that we buy two trams”")
  expect desk.press(each(f2, escape)).text().contains("No question is pending.")
}

test "typing on a page goes into the minutes" {
  var desk = Desk("")
  expect desk.press(f1).text().contains("Thresholds")
  desk.press(" Tea.")
  expect desk.app.page is none and desk.app.document.text == " Tea."
}

test "Enter on a page begins a new line of the minutes" {
  var desk = Desk("Carried 3-0")
  desk.press("{f2}\rLee left.")
  expect desk.app.document.text == "Carried 3-0\nLee left."
}

test "what's typed on a page is what would be typed in the editor" {
  keys = each("é", "L", " ", "\r", "\n", "\x1b[200~Tea.\x1b[201~") + "x"
  var on_page = Desk("Ana", (60, 12)), in_editor = Desk("Ana", (60, 12))
  on_page.press("{each(f1, f2, f3)}{keys}")
  in_editor.press(keys)
  expect on_page.app.document.text == in_editor.app.document.text
}

test "Tab does what the space bar does, on any page" {
  page = each("", f1, f2, f3)
  next = each("", "x", "\x1a", "\x7f")
  var tabbed = Desk("Ana", (60, 12)), spaced = Desk("Ana", (60, 12))
  expect tabbed.press("{page}\t{next}").text() == spaced.press("{page} {next}").text()
  expect tabbed.app.document.text == spaced.app.document.text
}

test "F1 shows a tally in a column" {
  var desk = Desk("", (100, 70))
  expect shows_in_order(desk.press(f1), ["in a column", "Ayes: 2", "Noes: 1", "Abstentions: none"])
}

test "F1 shows both forms of a casting vote" {
  var desk = Desk("", (100, 80))
  expect shows_in_order(desk.press(f1), ["on the chair's casting vote", "gave a casting vote"])
}

test "every screen can be drawn, and typed on, at any size" (columns: u8, rows: u8) {
  var desk = Desk(debate, (Int(columns), Int(rows) / 4))
  desk.press("{up}{up}{each("", f1, f2, f3)}")
  desk.press("x")
  expect desk.app.document.text.size == debate.size + 1
}

test "F4 goes round the flagged sentences" {
  var desk = Desk("Present: Ana.\nPat left.\nTea.\nCarried.")
  for expected in ["Pat left.", "Carried.", "Pat left."] {
    desk.press("{f2}{f4}")
    expect desk.app.page is none
    expect desk.app.document.text[desk.app.document.caret..].starts_with(expected)
  }
}

test "a vote in two sentences is shown once, under its tally" {
  var desk = Desk("""
    Present: Ana Ruiz, Ben Okafor, Mei Chen, Sam Patel, Ida Berg.
    Ruiz moved that we buy a red bus.
    Chen moved to strike "red".
    The amendment carried.
    Vote: 3 for, 2 against.
    """)
  frame = desk.press("")
  expect shows_in_order(frame, ["5 Vote: 3 for, 2 against.", "= Amendment (Chen) carried 3–2"])
  expect shows_in_order(frame, ["0 flags", "NOW: Motion (Ruiz)", "“that we buy a bus”"])
  expect frame.text().count("= ") == 1
  expect desk.press(up).text().contains("NOW: Amendment (Chen)")
}

test "offices and the public aren't counted as present" {
  minutes = """
    Present: Ana Ruiz, Chair; Mei Chen, Vice-Chair; Tom Lee and 2 members of the public.
    Ruiz moved that we buy a bus. Carried 4-0.
    """
  var desk = Desk(minutes, (160, 30))
  frame = desk.press("")
  expect frame.text().contains("3 of 3 present")
  expect shows_in_order(frame, [
    "2 flags",
    "! “2 members of the public”",
    "2 Ruiz moved",
    "! Too many votes: 4 counted, but 3 present",
  ])
}

test "no apologies don't raise the quorum" {
  var desk = Desk("""
    Present: Ana Ruiz, Mei Chen, Tom Lee.
    Apologies: none received.
    Lee left.
    Ruiz moved that we buy a bus. Carried 2-0.
    """)
  expect shows_in_order(desk.press(""), ["0 flags", "2 of 3 present, quorum 2"])
  screen = desk.press(f2).text()
  expect screen.contains("1. “that we buy a bus”") and not screen.contains("FLAGGED")
}

test "a tally in a column is shown once, under its last count" {
  var desk = Desk("""
    Present: Ana Ruiz, Ben Okafor, Mei Chen, Sam Patel, Ida Berg.
    Ruiz moved that we buy a red bus.
    Chen moved to strike "red".
    """)
  frame = desk.press("\rFor: 3\rAgainst: 2\r\rFor: 4\rAgainst: none\rAbstentions: one")
  expect shows_in_order(frame, [
    "0 flags",
    "5 Against: 2",
    "= Amendment (Chen) carried 3–2",
    "7 For: 4",
    "9 Abstentions: one",
    "= Motion (Ruiz) carried 4–0, 1 abstaining",
  ])
  expect frame.text().count("= ") == 2
}

test "Tab parts a count's label from its number" {
  var desk = Desk("Present: Ana, Ben, Cy. Ana moved that we go.")
  expect desk.press("\rAyes\t9\rNoes\t2").text().contains("! Too many votes: 11 counted")
  expect desk.app.document.text.ends_with("\nAyes 9\nNoes 2")
}

test "a pasted tab parts a count's label from its number" {
  var desk = Desk("Present: Ana, Ben, Cy. Ana moved that we go.")
  expect desk.press("\x1b[200~\rAyes\t9\rNoes\t2\x1b[201~").text().contains("! Too many votes")
}

test "a casting vote is shown under its tally, and rechecked after a departure" {
  var desk = Desk("""
    Present: Ana Ruiz, Ben Okafor, Mei Chen, Tom Lee.
    Ruiz moved that we buy a red bus.
    Vote: 2 for, 2 against. The chair gave a casting vote for. Carried.
    """)
  result = "Motion (Ruiz) carried 2–2 on the casting vote (3 needed)"
  expect shows_in_order(desk.press(""), ["0 flags", "3 Vote: 2 for", "= {result}"])
  expect shows_in_order(desk.press("{home}Lee left.\r"), [
    "4 Vote: 2 for",
    "= {result}",
    "! Too many votes: 4 counted, but 3 present",
  ])
  expect shows_in_order(desk.press(f2), ["1 flag", "{result}, line 4", "FLAGGED: see line 4"])

  desk.press(f2)
  frame = desk.press("{"\x7f".repeat("Lee left.\n".size)}{f2}")
  expect shows_in_order(frame, ["0 flags", "1. “that we buy a red bus”", "{result}, line 3"])
  expect not frame.text().contains("FLAGGED")
}

test "a departure that's cut from above a vote and put back below it no longer flags it" {
  var desk = Desk.at("new.txt")
  expect desk.press("").text().contains("Begin with “Present: Ana Ruiz, …”")

  typed = helpers.bus_minutes("Lee left.\nCarried 3-1.").replace("\n", "\r")
  expect desk.press(typed).text().contains("1 flag ")
  expect shows_in_order(desk.press("{up}{home}{ctrl_k}"), [
    "0 flags",
    "4 of 4 present, quorum 3",
    "NOW: Motion (Ruiz)",
  ])
  expect shows_in_order(desk.press("{ctrl_end}\r{ctrl_y}"), ["0 flags", "3 of 4 present, quorum 3"])
  expect desk.app.document.text.lines()[4] == "Lee left."
}
