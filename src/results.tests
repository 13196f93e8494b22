// A result that's written inside another sentence.
import ./decisions
import ./helpers { Summary, after_bus, bus, summary }

const advice = "Not understood: give the result its own sentence"

fn is_advised(lines: Str, line: Size) -> Bool {
  decisions.report_text(after_bus(lines)).contains("Line {line}: {advice}")
}

test "a motion that holds a result is flagged, and is pending" {
  (line, moved) = each(
    ("Lee moved _.", "that we walk, but there was no seconder"),
    ("Lee moved _.", "that we walk, but it was withdrawn"),
    ("Lee moved _.", "that we walk, which was carried unanimously"),
    ("Lee moved _, seconded by Chen (carried).", "that we walk"),
    ("After the motion carried 3-1, Lee moved _.", "that we adjourn"),
    ("After the amendment was lost, Lee moved _.", "that we adjourn"),
  )
  minutes = line.replace("_", moved)
  expect summary(after_bus(minutes)) == Summary { pending: [bus, "“{moved}”"], flagged: [3] }
  expect is_advised(minutes, 3)
}

test "an amendment that holds a result takes its vote, and changes nothing" {
  line = each(
    `Chen moved to strike "red", seconded by Lee (lost 1-3).`,
    `After the motion was lost 1-3, Lee moved to add "by May".`,
  )
  expect summary(after_bus(line)).pending is [first, _] and first == bus
  expect summary(after_bus("{line}\nCarried 3-1.")) == Summary { pending: [bus], flagged: [3] }
  expect is_advised(line, 3)
}

test "quotes hide a result, and other openings and brackets hold none" {
  (line, moved) = each(
    (
      `Lee moved "That we replace the bell, which was lost".`,
      "That we replace the bell, which was lost",
    ),
    ("After discussion, Lee moved that we walk, seconded by Chen (by video).", "that we walk"),
  )
  expect summary(after_bus(line)) == Summary { pending: [bus, "“{moved}”"] }
}
