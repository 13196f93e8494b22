// A result that's written inside another sentence.
import ../floor { Kind }
import ../helpers { Summary, after_amendment, after_bus, bus, remarks, report, summary }

const advice = "Not understood: give the result its own sentence"

fn is_advised(lines: Str, line: Size) -> Bool {
  report(after_bus(lines)).contains("Line {line}: {advice}")
}

test "a motion that holds a result is flagged, and is pending" {
  (line, moved) = each(
    ("Lee moved _.", "that we walk, but there was no seconder"),
    ("Lee moved _.", "that we walk, but it was withdrawn"),
    ("Lee moved _.", "that we walk, which was carried unanimously"),
    ("Lee moved _, seconded by Chen (carried).", "that we walk"),
    ("After the motion carried 3-1, Lee moved _.", "that we adjourn"),
    ("After the amendment was lost, Lee moved _.", "that we adjourn"),
  )
  minutes = line.replace("_", moved)
  expect summary(after_bus(minutes)) == Summary { pending: [bus, "“{moved}”"], flagged: [3] }
  expect is_advised(minutes, 3)
}

test "an amendment that holds a result takes its vote, and changes nothing" {
  line = each(
    `Chen moved to strike "red", seconded by Lee (lost 1-3).`,
    `After the motion was lost 1-3, Lee moved to add "by May".`,
  )
  expect summary(after_bus(line)).pending is [first, _] and first == bus
  expect summary(after_bus("{line}\nCarried 3-1.")) == Summary { pending: [bus], flagged: [3] }
  expect is_advised(line, 3)
}

test "quotes hide a result, and other openings and brackets hold none" {
  (line, moved) = each(
    (
      `Lee moved "That we replace the bell, which was lost".`,
      "That we replace the bell, which was lost",
    ),
    ("After discussion, Lee moved that we walk, seconded by Chen (by video).", "that we walk"),
  )
  expect summary(after_bus(line)) == Summary { pending: [bus, "“{moved}”"] }
}

table Subject | text: Str {
  it          | "it"
  that        | "that"
  motion      | "the motion"
  question    | "the question"
  owned       | "Chen's amendment"
  described   | "the motion to buy a tram and a boat"
  set_off     | "the motion, as amended,"
}

// Each way to say how a question ended. The question goes in place of the underscore.
const results: List<Text> = [
  "_ carried",
  "_ was carried unanimously",
  "_ was then narrowly adopted",
  "_ had been agreed to",
  "_ failed 1-3",
  "_ was lost after a debate",
  "_ was defeated by 3 votes to 1",
  "_ did not pass",
  "members rejected _",
  "_ was withdrawn",
  "Chen withdrew _",
  "_ was ruled out of order",
  "the chair ruled _ out of order",
  "_ was not seconded",
  "nobody seconded _",
  "_ did not receive a second",
  "_ died for lack of a second",
  "_ lapsed",
  "_ was deferred until May",
  "_ was referred to Finance",
  "there was no seconder",
  "the vote was 1-3",
]

// These need no subject after a comma, or in brackets.
const short_results: List<Text> = [
  "carried",
  "CARRIED UNANIMOUSLY",
  "lost 1-3",
  "agreed on a show of hands",
  "not carried",
  "withdrawn",
  "later withdrawn by Lee",
  "ruled out of order",
  "not seconded",
  "no seconder",
  "unseconded",
  "lost in a recorded vote",
  "which he later withdrew",
  "and agreed",
  "1 for, 3 against",
]

// What's moved goes in place of the @, and the result in place of the underscore.
const frames: List<Text> = [
  "Lee moved @, _.",
  "Lee moved @ - _.",
  "Lee moved @ (_).",
  "Lee moved @ [_].",
  "Lee moved @, seconded by Chen (_).",
  "Lee moved @ (seconded by Chen; _).",
  "Lee (_) moved @.",
  "Lee moved (_) @.",
  "Motion by Lee (_): @.",
]

const clause_frames: List<Text> = [
  "After _, Lee moved @.",
  "4. When _, it was moved by Lee @.",
  "_ and Lee moved @.",
  "Lee moved @, but _.",
  "Lee moved @ and _.",
  "Lee moved @; however, _, and Ruiz was sorry.",
  "Lee moved @, though _, seconded by Chen.",
]

table Moved | text: Str {
  motion    | "that we walk"
  passive   | "that the minutes be approved"
  quoted    | `"That we walk"`
  amendment | `to strike "red"`
  procedure | "to close debate"
}

test "no result in a proposal is passed over" (subject: Subject, moved: Moved) {
  choice = each(0..results.size)
  result = results[choice].replace("_", subject.text)
  lines = (frames + clause_frames).map(frame => frame.replace("_", result))
    + frames.map(frame => frame.replace("_", short_results[choice % short_results.size]))
  for form in lines {
    line = form.replace("@", moved.text)
    expect (line, is_advised(line, 3)) == (line, true)

    // The next vote is on what's moved, and leaves the motion under it as it was.
    expect (line, summary(after_bus("{line}\nCarried 3-1.")).pending) == (line, [bus])
  }

  expect summary(after_bus("Lee moved “that we walk, but {result}”.")).flagged.is_empty()
}

test "a word for a result that's said of something else raises no flag" {
  line = each(
    "Lee moved that the report be received and adopted.",
    "Lee moved that the minutes be read, approved and signed.",
    "Lee moved that we replace the bell that was lost.",
    "Lee moved that we pay the sum (as agreed).",
    "Lee moved that the plan, approved in May, be funded.",
    "Lee moved that we list pending and rejected bids.",
    "Lee moved that we order a survey and have it carried out.",
    "Lee moved that we fix the lift, which is out of order.",
    "Lee moved that we thank Day, who lost her seat.",
    "Lee moved that we adopt the plan (2027-28).",
    "Lee moved that we buy a bus and no second one.",
    "As the trial had failed, Lee moved that we walk.",
    `Lee agreed with the motion and moved to add "by May".`,
    `Lee referred to the motion and moved to add "by May".`,
    "After 2 members spoke for and 1 against, Lee moved that we walk.",
  )
  expect not is_advised(line, 3) and summary(after_bus(line)).pending.size == 2
}

test "a result leaves a motion a motion, and an amendment an amendment" {
  (line, kind): (Str, Kind) = each(
    ("The amendment having been withdrawn, Lee moved that we walk.", :motion("")),
    ("After withdrawing his amendment, Lee moved that we walk.", :motion("")),
    ("After the amendment was lost, it was moved that we walk.", :motion("")),
    ("Lee moved that the minutes be approved, and agreed.", :motion("")),
    ("As an amendment, Lee moved that we walk, which was lost.", :void_amendment),
    ("Amendment (lost): Lee moved that we walk.", :void_amendment),
    (`After the motion carried Lee moved to add "by May".`, :void_amendment),
  )
  expect is_advised(line, 3) and after_bus(line).at_end.floor.questions[1].kind == kind
}

test "a vote that holds another result, or a casting vote in neither form, settles nothing" {
  minutes = """
    Lee moved to table the motion.
    After that failed 1-3, the motion carried 3-1.
    Vote: 2 for, 2 against (casting vote by Ruiz).
    """
  expect summary(after_bus(minutes))
    == Summary { pending: [bus, "“to table the motion”"], flagged: [4, 5] }
  expect is_advised(minutes, 4) and is_advised(minutes, 5)
}

const votes: List<Text> = [
  "the motion carried 3-1",
  "carried",
  "it was lost",
  "vote: 2 for, 2 against",
  "carried, 3 for, 0 against, 1 abstaining",
]

const casting_votes: List<Text> = [
  "casting vote by Ruiz",
  "Ruiz's casting vote",
  "the chair gave a casting vote for",
  "the chair used her casting-vote",
]

fn expect_refused(line: Str) {
  expect (line, is_advised(line, 3)) == (line, true)
  expect (line, summary(after_bus(line))) == (line, Summary { pending: [bus], flagged: [3] })
}

test "no result in a vote's opening is passed over" (choice: u8) {
  vote = votes[choice % votes.size]

  // A vote's opening ends at its first comma.
  subject = each(Subject.all.filter(named => not named.text.has(',')))
  other = each(results.map(result => result.replace("_", subject.text)) + casting_votes)

  // With no tally of its own, a vote may have that one. It's then flagged as a part that's unread.
  if other == "the vote was 1-3" and vote is "carried" | "it was lost" {
    expect summary(after_bus("After {other}, {vote}.")) == Summary { pending: [bus], flagged: [3] }
    return
  }

  for line in ["After {other}, {vote}.", "4. When {other}, {vote}."] { expect_refused(line) }

  // Every word of "With it carried" can be in a vote, so with no other outcome it's the vote's own.
  if not vote.starts_with("vote:") { expect_refused("With {other}, {vote}.") }
}

test "nor is one in its brackets" {
  vote = each(votes)

  // An outcome or a tally in brackets can be the vote's own.
  for aside in ["withdrawn", "not seconded", "the other was ruled out of order"] + casting_votes {
    for line in ["{vote} ({aside}).", "{vote} [{aside}].", "On the motion ({aside}), {vote}."] {
      expect_refused(line)
    }
  }
}

test "an opening or brackets with no other result leave a vote as it is" {
  line = each(
    "On the motion that the report be received and adopted, carried 3-1.",
    "On the motion to abolish the casting vote, carried 3-1.",
    "On the motion to fund the approved plan, carried 3-1.",
    "As the trial had failed, the motion carried 3-1.",
    "With 3 for and 1 against, the motion carried 3-1.",
    "Vote: 3 for, 1 against (Lee).",
    "Vote: 3 for, 1 against (motion carried).",
  )
  expect summary(after_bus(line)) == Summary { decided: [(bus, 3, [])] }
}

test "an amendment's end isn't passed over for the vote after it" {
  ending = each("was lost", "fell", "was withdrawn")
  expect remarks(after_amendment("After the amendment {ending}, carried 5-0.", :five)) is [flag]
    and flag.starts_with("4: Not understood: give the result its own sentence")
}
