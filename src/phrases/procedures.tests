import ../floor { Naming }
import ../statements { Statement }
import ../wording
import ./helpers { proposal, statement }

// The wording goes in place of the underscore.
const frames: List<Text> = [
  "Lee moved _.",
  "Lee moved “_”.",
  "Lee moved _, seconded by Chen.",
  "4.2 Lee then moved, seconded by Chen, _.",
  "It was moved by Lee and seconded by Chen: _.",
  "Motion: Lee moved _.",
  "Lee moved a procedural motion: _.",
  "After a debate on the amendment, Lee moved _ and Chen seconded.",
]

fn expect_procedure(text: Str, verb: Verb, aim: Aim) {
  for frame in frames {
    line = frame.replace("_", text)
    moved = proposal(line)
    expect (line, moved.kind) == (line, :procedural(Procedure { verb, aim }))
    expect (line, wording.join(moved.words), moved.mover, moved.unclear)
      == (line, text, "Lee", none)
    expect proposal(line.upper_ascii()).kind == moved.kind
  }
}

test "there are three ways to close debate" {
  text = each(
    "to close debate",
    "to close the debate",
    "that we close debate",
    "the previous question",
    "that the question be now put",
  )
  expect_procedure(text, :close_debate, :unstated)
  expect_procedure("{text} on the motion", :close_debate, :the_motion)
  expect_procedure("{text} on the amendment", :close_debate, :the_amendment(1))
  expect_procedure("{text} on the sub-amendment", :close_debate, :the_amendment(2))
}

test "a motion to set aside can say what, and until when or where to" {
  (word, participle, verb): (Str, Str, Verb) = each(
    ("table", "tabled", :lay_on_table),
    ("defer", "deferred", :defer),
    ("postpone", "postponed", :postpone),
    ("refer", "referred", :refer),
  )
  rest = each("", " indefinitely", " until 5 May", " for 2 weeks", " to the Finance Committee")
  opening = each("to", "that we")
  expect_procedure("{opening} {word}{rest}", verb, :unstated)

  (name, aim): (Str, Aim) = each(
    ("the motion", :the_motion),
    ("the main motion as amended", :the_motion),
    ("the amendment", :the_amendment(1)),
    ("the amendment to the amendment", :the_amendment(2)),
  )
  expect_procedure("{opening} {word} {name}{rest}", verb, aim)
  expect_procedure("that {name} be {participle}{rest}", verb, aim)
}

test "a motion that goes back names “the motion”, or quotes it" {
  (phrase, verb): (Str, Verb) = each(
    ("resume", :resume),
    ("take from the table", :resume),
    ("reconsider", :reconsider),
    ("rescind", :rescind),
  )
  text = "{each("to", "that we")} {phrase}"
  expect_procedure("{text} the motion", verb, :the_motion)
  expect_procedure("{text} the amendment", verb, :the_amendment(1))
  expect_procedure("{text} \"25 A\"", verb, :quoted(wording.split("25 A")))
  for rest in [" the survey", " the motion on parking", ` "red" and "blue"`, " for a week"] {
    expect proposal("Lee moved {text}{rest}.").kind == :motion("")
  }

  if verb is :reconsider {
    expect_procedure(text, verb, :the_motion)
  } else {
    expect proposal("Lee moved {text}.").kind == :motion("")
  }
}

test "naming anything else makes an ordinary motion" {
  text = each(
    "to close the depot",
    "to defer the audit until May",
    "to postpone indefinitely the audit",
    "that we defer the audit for a week",
    "that we should table the motion",
    "we table the motion",
    "to table a motion",
    "to table the motion on parking",
    "to refer the amendment schedule to Finance",
    "that the audit be deferred",
    "that the motion be approved",
    "to close debate on the budget",
    "that the question be now put to the county",
  )
  moved = proposal("Lee moved {text}.")
  expect (moved.kind, wording.join(moved.words), moved.unclear) == (:motion(""), text, none)
}

test "the previous question is flagged in the passive, and may be only talk" {
  expect statement("The previous question was moved by Lee.") == :unclear(:proposal)
  expect statement(
    each(
      "The chair moved on to the previous question.",
      "The chair moved the previous question to the end of the agenda.",
      "Lee answered the previous question.",
    )
  ) is none
}

test "a motion is named by its verb wherever “the motion” can stand" (verb: Verb) {
  (name, named): (Text, Naming) = each(
    ("the motion to {verb.phrase}", :motion_to(verb)),
    ("the motion to postpone indefinitely", :motion_to(:postpone)),
    ("the motion to {verb.phrase} the amendment", :motion_to(verb)),
    ("the amendment to the motion to {verb.phrase}", :at_depth(1)),
    ("the previous question", :motion_to(:close_debate)),
    ("the main motion", :main_motion),
    ("the original motion", :main_motion),
  )
  for form in [
    "_ carried 3-2.",
    "_, as amended, did not carry.",
    "The committee rejected _ by 3 votes to 2.",
    "_ was withdrawn.",
    "Lee withdrew _.",
    "The chair ruled _ out of order.",
    "_ failed for lack of a second.",
  ] {
    line = form.replace("_", name)
    expected: Statement = match statement(form.replace("_", "the motion")) {
      some(:vote(_, ballot)) => :vote(named, ballot)
      some(:dropped(_, reason)) => :dropped(named, reason)
      else => panic("{form} ends no question")
    }

    expect (line, statement(line)) == (line, expected)
  }

  expect proposal("Chen moved to amend {name} by striking \"now\".").about == named
}

test "an opening names a procedural motion only by a procedural motion's words" (verb: Verb) {
  (object, named): (Str, Naming) = each(("", :motion_to(verb)), (" the audit", :at_depth(0)))
  expect statement("On the motion to {verb.phrase}{object}, the vote was 3-2.")
      is some(:vote(about, _))
    and about == named
}

test "one sentence can't end both a procedural motion and another" (verb: Verb) {
  name = "the motion to {verb.phrase}"
  expect statement("{name} carried and the motion carried.") == :unclear(:vote)
  expect statement("After {name} was lost, carried 3-2.") == :unclear(:second_result)
}
