import ./helpers { statement }

table Numbering | text: Str {
  nothing       | ""
  dash          | "- "
  bullet        | "• "
  number        | "4.2 "
}

test "no way of saying that something was moved passes for prose" (numbering: Numbering) {
  noun = each("motion", "budget motion", "amendment", "sub-amendment")
  body = each("", " to adjourn", " that we wait", ` to strike "red"`)
  for line in [
    "A {noun}{body} was moved by Chen.",
    "A {noun}{body} was then proposed.",
    "A {noun} was proposed by Chen{body}.",
    "Chen made a {noun}{body}.",
    "{noun} by Chen: Strike \"red\".",
  ] {
    expect (line, statement("{numbering.text}{line}") is some(:proposal(_) | :unclear(_)))
      == (line, true)
  }
}

test "talk of what was moved earlier is prose" {
  line = each(
    "The motion was moved by Ruiz and seconded by Chen.",
    "A member asked why the amendment was moved.",
    "The amendment by Chen was debated.",
    "Lee made a speech on the motion.",
  )
  expect statement(line) is none
}

test "a count with more around it is flagged" (numbering: Numbering, number: u8) {
  label = each("Ayes", "Votes against", "Abstentions")
  ending = each(",", ";", " (Lee and Chen)", " (Lee),")
  for line in ["{numbering.text}{label}: {number}{ending}", "* {label}: {number}"] {
    expect statement(line) == :unclear(:vote)
  }
}

test "a word that one reader's list has isn't read by another's" {
  expect statement("Lee and Chen were excused.") == :unclear(:movement)
  expect statement("The motion has been withdrawn.") == :unclear(:withdrawal)
  expect statement("The recommendation carried 3-1.") == :unclear(:vote)
  expect statement("Her motions need two thirds.") != statement("All motions need two thirds.")
  expect helpers.proposal("Lee moved to table a motion.").kind == :motion("")
}

test "a sentence that two readers know goes to the right one" {
  expect statement("Absent: Lee (moved a motion to leave), Chen.") is some(:list(..))
  expect statement("Lee moved that the motion be withdrawn, 3-1.") is some(:proposal(_))
  expect statement("The motion failed for lack of a second.") is some(:dropped(..))
  expect statement("Ayes: 4") is some(:count(..))
  expect statement("Amendment: carried 3-1.") is some(:vote(..))
  expect statement("After Lee left, the motion carried 3-0.") == :unclear(:movement)
  expect statement("Lee left when the motion lapsed.") is some(:movement(..))
  expect statement("Lee left before the casting vote.") is some(:movement(..))
}
