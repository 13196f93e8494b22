import ./helpers { moved, statement }

test "a list is read without its asides" {
  expect statement("Present: Dr. A. Ruiz (chair, East), Chen and Jan van Dijk.")
    == :list(:present, ["Dr. A. Ruiz", "Chen", "Jan van Dijk"], [])
  expect statement("Apologies: none") == :list(:apologies, [], [])
}

test "an office belongs to the name before it, however it's written" {
  office = each(
    "Vice Chair",
    "vice-chairman",
    "Vice - President.",
    "DEPUTY CHAIR",
    "Clerk.",
    "Secretary and Treasurer",
  )
  expect statement("Present: Ruiz (East), {office}; Chen.") == :list(:present, ["Ruiz", "Chen"], [])
}

test "any other entry is kept" {
  entry = each("Deputy Clerk", "Vice", "Chair Lee", "the Chair", "A. Dozen", "Tenney")
  expect statement("Present: Ruiz, {entry}.") == :list(:present, ["Ruiz", entry], [])
  expect not numbers.starts_with_number(entry)
  expect statement("Present: Chair, Secretary.") == :list(:present, ["Chair", "Secretary"], [])
}

test "a suffix stays with its name" {
  expect statement("Present: Lee, Chair, Sr. and Lee, Jr.")
    == :list(:present, ["Lee Sr.", "Lee Jr"], [])
  expect moved("Ruiz and Tom Lee, Jr., arrived.") == (:arrived, ["Ruiz", "Tom Lee Jr."])
}

test "a departure can be written in many ways" {
  line = each(
    "Ruiz left",
    "Ruiz left the meeting at 8:15 p.m.",
    "At 8:15 pm, Ruiz stepped out.",
    "20:15 Ruiz then departed.",
    "Item 4: Ruiz left to catch a train.",
    "Having declared an interest, Ruiz withdrew from the room.",
    "Ruiz declared an interest and left.",
    "Ruiz thanked Chen and Lee and left.",
    "Ruiz, who had a train to catch, left early.",
  )
  expect moved(line) == (:left, ["Ruiz"])
}

test "several can arrive together" {
  verb = each("arrived late", "came back", "joined the call", "returned to the room")
  expect moved("Ruiz, chen and Lee {verb}.") == (:arrived, ["Ruiz", "chen", "Lee"])
}

test "prose that uses the same verbs moves nobody" {
  line = each(
    "Ruiz left the report with the clerk.",
    "Chen returned to the question of fares.",
    "Ruiz and Chen said that the last bus left at 6.",
    `Lee read out "Ruiz left at 8" from the last minutes.`,
  )
  expect statement(line) is none
}

test "a movement that can't be read is never passed over" {
  line = each("Ruiz left at 8 and returned at 9.", "Ruiz left; Chen arrived.", "Ruiz left angrily.")
  expect statement(line) == :unclear(:movement)
}

type Place = meeting | room | chamber | hall | building | call | session

table Verb | text: Str        | direction: Movement {
  left     | "left"           | :left
  withdrew | "withdrew from"  | :left
  stepped  | "stepped out of" | :left
  joined   | "joined"         | :arrived
  returned | "returned to"    | :arrived
}

test "a movement that may be about the room is read or flagged" (verb: Verb, place: Place) {
  ending = each(
    "",
    " at 8",
    " (8:15)",
    " to take a call",
    " temporarily",
    " having spoken",
    " whilst we met",
  )
  (opening, noun) = ("Ruiz {verb.text}", place.name)
  for room in [noun, "{noun} room"] {
    expect moved("{opening} the {room}{ending}.") == (verb.direction, ["Ruiz"])
  }

  for doubtful in [
    "the council {noun}",
    "the assembly {noun}",
    "the {noun} papers",
    "a {noun}",
    "the queue and left",
  ] {
    expect statement("{opening} {doubtful}{ending}.") == :unclear(:movement)
  }
}

test "a doubtful departure is flagged wherever it stands" {
  verb =
    each("was excused", "has been excused", "is then excused", "exited", "then exited the room")
  for form in [
    "Lee _.",
    "4.2 Cllr Lee _ at 8:15.",
    "After a debate, Chen and Lee _.",
    "After Lee _, the motion carried 3-0.",
    "After Lee _, Chen withdrew her amendment.",
    "After Lee _, Chen left.",
    "Chen left and Lee _.",
    "Lee returned and _.",
  ] {
    line = form.replace("_", verb)
    expect (line, statement(line)) == (line, :unclear(:movement))
  }

  expect helpers.proposal("After Lee {verb}, Chen moved that we wait.").unclear == :movement
  expect moved(each("Lee {verb} and left.", "Lee, who {verb}, left.")) == (:left, ["Lee"])
}

test "other talk of excusing and exiting moves nobody, and hides no departure" {
  line = each(
    "Lee asked to be excused.",
    "Lee excused the delay.",
    "The operator exited the contract.",
    "Ruiz and Chen said that the last bus exited at 6.",
  )
  expect statement(line) is none
  expect moved("Having been excused, Lee left.") == (:left, ["Lee"])
}

test "a word before a heading isn't a bullet" {
  expect statement("{each("Later", "Then", "Also")} present: Lee.") is none
}
