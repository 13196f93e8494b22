import ./helpers { statement }

const two_thirds = Share { numerator: 2, denominator: 3 }

test "a quorum is a number, or a share of the members" {
  expect statement(each("Quorum: 5", "The quorum is five members.")) == :rule(:quorum(:fixed(5)))
  expect statement("Quorum: 2/3 of all members") == :rule(:quorum(:of_members(two_thirds)))
}

test "a threshold has a share and a base" {
  (words, expected) = each(
    ("a simple majority", Threshold {}),
    ("more than half of the members", Threshold { base: :members }),
    ("a two-thirds majority of those present and voting", Threshold { share: two_thirds }),
    ("at least two thirds of those present", Threshold { share: two_thirds, base: :present }),
    ("four fifths of members voting", Threshold { share: Share { numerator: 4, denominator: 5 } }),
    ("60% of votes cast", Threshold { share: Share { numerator: 60, denominator: 100 } }),
  )
  expect statement("All other motions need {words}.") == :rule(:motions("", expected))
  expect statement("Budget motions require {words}.") == :rule(:motions("budget", expected))
  expect statement("Amendments: {words}") == :rule(:amendments(expected))
}

test "a rule that can't be read is reported" {
  amount = each("2/0", "3/2", "0%", "66.7%", "two thirds of the public")
  expect statement("Motions need {amount}.") == :unclear(:threshold)
  expect statement("Quorum: {amount}") == :unclear(:quorum)
  expect statement("This motion needs two thirds.") == :unclear(:threshold)
}

test "prose about the rules changes none" {
  expect statement(
    each(
      "A quorum was present.",
      "Motions need a seconder.",
      "The quorum for this committee was met.",
      "The quorum for the finance panel is 3.",
    )
  ) is none
}

table Opening | text: Str                  | is_numbering: Bool {
  nothing     | ""                         | true
  bullet      | "- "                       | true
  number      | "2.1 "                     | true
  bracket     | "3) "                      | true
  time        | "7:05 pm "                 | true
  label       | "Standing orders: "        | false
  source      | "Under standing order 4, " | false
  speech      | "Ruiz said that "          | false
  scope       | "Tonight all "             | false
  ordinary    | "Ordinary and "            | false
  both        | "Amendments and "          | false
  target      | "Amendments to "           | false
}

test "no opening becomes part of a rule's kind" (opening: Opening) {
  kind = each("", "budget", "no confidence", "finance and audit")
  found = statement("{opening.text}{kind} motions need two thirds.")
  if opening.is_numbering {
    expect found == :rule(:motions(kind, Threshold { share: two_thirds }))
    expect statement("{opening.text}Quorum: 5") == :rule(:quorum(:fixed(5)))
  } else {
    expect found == :unclear(:threshold)
  }
}

test "no opening or share makes a rule pass for prose" (opening: Opening) {
  amount =
    each("a third", "a quarter", "a unanimous vote", "unanimity", "a supermajority", "consensus")
  rule = "{each("motions", "amendments")} need {amount}{each("", " of the members")}."
  expect statement("{opening.text}{rule}") is some(:rule(_) | :unclear(:threshold))
}

test "a threshold can be for one procedural verb" (verb: Verb) {
  motions = "{each("", "2.1 ", "All ")}motions to {verb.phrase}"
  expect statement("{motions} {each("need", "shall require", ":")} two thirds.")
    == :rule(:motions_to(verb, Threshold { share: two_thirds }))
  expect statement("{motions} need a seconder.") is none
  expect statement("Lee said the motion to {verb.phrase} was rash, as we need two weeks.") is none

  for subject in [
    "A motion to {verb.phrase} needs",
    "Budget motions to {verb.phrase} need",
    "Motions to {verb.phrase} or adjourn need",
  ] {
    expect (subject, statement("{subject} two thirds.")) == (subject, :unclear(:threshold))
  }
}
