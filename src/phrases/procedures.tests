import ../wording
import ./helpers { proposal, statement }

// The wording goes in place of the underscore.
const frames: List<Text> = [
  "Lee moved _.",
  "Lee moved “_”.",
  "Lee moved _, seconded by Chen.",
  "4.2 Lee then moved, seconded by Chen, _.",
  "It was moved by Lee and seconded by Chen: _.",
  "Motion: Lee moved _.",
  "Lee moved a procedural motion: _.",
  "After a debate on the amendment, Lee moved _ and Chen seconded.",
]

fn expect_procedure(text: Str, verb: Verb, aim: Aim) {
  for frame in frames {
    line = frame.replace("_", text)
    moved = proposal(line)
    expect (line, moved.kind) == (line, :procedural(Procedure { verb, aim }))
    expect (line, wording.join(moved.words), moved.mover, moved.unclear)
      == (line, text, "Lee", none)
    expect proposal(line.upper_ascii()).kind == moved.kind
  }
}

test "there are three ways to close debate" {
  text = each(
    "to close debate",
    "to close the debate",
    "the previous question",
    "that the question be now put",
  )
  expect_procedure(text, :close_debate, :unstated)
  expect_procedure("{text} on the motion", :close_debate, :the_motion)
  expect_procedure("{text} on the amendment", :close_debate, :the_amendment)
}

test "naming anything else makes an ordinary motion" {
  text = each(
    "to close the depot",
    "to close debate on the budget",
    "that the question be now put to the county",
  )
  moved = proposal("Lee moved {text}.")
  expect (moved.kind, wording.join(moved.words), moved.unclear) == (:motion(""), text, none)
}

test "the previous question is flagged in the passive, and may be only talk" {
  expect statement("The previous question was moved by Lee.") == :unclear(:proposal)
  expect statement(
    each(
      "The chair moved on to the previous question.",
      "The chair moved the previous question to the end of the agenda.",
      "Lee answered the previous question.",
    )
  ) is none
}
