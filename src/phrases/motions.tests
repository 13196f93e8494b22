import ./helpers { proposal, statement }

test "a motion can be written in many ways" {
  line = each(
    "Ruiz moved that we buy a bus.",
    `After a short debate, Ruiz then moved "that we buy a bus"`,
    "Ruiz moved, seconded by Chen, that we buy a bus.",
    "Ruiz moved and Chen seconded that we buy a bus.",
    "Ruiz moved that we buy a bus, seconded by Chen.",
    "It was moved by Ruiz and seconded by Chen that we buy a bus.",
    "Motion by Ruiz: that we buy a bus.",
    "Ruiz moved the following resolution: “that we buy a bus”.",
  )
  expect proposal(line)
    == Proposal { kind: :motion(""), words: wording.split("that we buy a bus"), mover: "Ruiz" }
}

test "the wording is kept as it was typed, whatever phrases it holds" {
  text = each(
    "to add a stop",
    "approval of the minutes",
    "that the bylaws be amended",
    "that an officer be seconded by May",
    `that staff who left be paid £2.50, and the stop moved to "Elm St."`,
  )
  moved = proposal("Ruiz moved {text}.")
  expect wording.join(moved.words) == text and moved.kind == :motion("") and moved.unclear is none
}

test "a motion can name its category" {
  expect proposal("Ruiz moved as a Standing Orders motion that we meet at 6.").kind
    == :motion("standing orders")
}

test "other things move too" {
  line = each(
    "Discussion moved to parking.",
    "The chair moved on to item 4.",
    "The chair moved to the next item.",
    "The stop was moved to make room.",
    "The depot moved to Leeds.",
    "Chen said that residents had moved to avoid the noise.",
    "Chen proposed that we wait.",
    "Lee opposed the proposed amendment.",
    "Ruiz moved the table to make room.",
  )
  expect statement(line) is none
}

test "a motion whose wording is missing or may be cut short is pending, but unclear" {
  expect proposal("Ruiz moved the recommendation.").unclear == :motion
  expect proposal("Ruiz moved that we buy a").unclear == :wording_end
  expect proposal(`Ruiz moved "that we buy a bus.`).unclear == :wording_end
  expect proposal("After Chen left, Ruiz moved that we wait.").unclear == :movement
}

test "an abbreviation at the end keeps its full stop" {
  moved = proposal("Ruiz moved that we meet Dr. A. Lee at 7 p.m.")
  expect wording.join(moved.words) == "that we meet Dr. A. Lee at 7 p.m." and moved.unclear is none
}
