import ./helpers { statement }

const two_thirds = Share { numerator: 2, denominator: 3 }

test "a quorum is a number, or a share of the members" {
  expect statement(each("Quorum: 5", "The quorum is five members.")) == :rule(:quorum(:fixed(5)))
  expect statement("Quorum: 2/3 of all members") == :rule(:quorum(:of_members(two_thirds)))
}

test "a threshold has a share and a base" {
  (words, expected) = each(
    ("a simple majority", Threshold {}),
    ("more than half of the members", Threshold { base: :members }),
    ("a two-thirds majority of those present and voting", Threshold { share: two_thirds }),
    ("at least two thirds of those present", Threshold { share: two_thirds, base: :present }),
    ("four fifths of members voting", Threshold { share: Share { numerator: 4, denominator: 5 } }),
    ("60% of votes cast", Threshold { share: Share { numerator: 60, denominator: 100 } }),
  )
  expect statement("All other motions need {words}.") == :rule(:motions("", expected))
  expect statement("Budget motions require {words}.") == :rule(:motions("budget", expected))
  expect statement("Amendments: {words}") == :rule(:amendments(expected))
}

test "a rule that can't be read is reported" {
  amount = each("2/0", "3/2", "0%", "66.7%", "two thirds of the public")
  expect statement("Motions need {amount}.") == :unclear(:threshold)
  expect statement("Quorum: {amount}") == :unclear(:quorum)
  expect statement("This motion needs two thirds.") == :unclear(:threshold)
}

test "prose about the rules changes none" {
  expect statement(each("A quorum was present.", "Motions need a seconder.")) is none
}
