fn Meeting.say(edit self, statement: Statement) -> List<Flag> { @apply(statement, 0).flags }

fn tally(ayes: voting.Votes, noes: voting.Votes) -> Ballot {
  :counted(voting.Tally { ayes, noes }, none, false)
}

fn strike(words: Str, about: Naming? = none) -> Statement {
  :proposal(Proposal { kind: :amendment(:strike), words: wording.split(words), about })
}

// Three of four members are debating an amendment to a motion.
fn in_debate() -> Meeting {
  var meeting = Meeting.new()
  statements: List<Statement> = [
    :list(:present, ["Ana", "Ben", "Cy"], []),
    :list(:absent, ["Di"], []),
    :proposal(Proposal { kind: :motion(""), words: wording.split("buy a big red bus") }),
    strike("red"),
  ]
  for statement in statements { expect meeting.say(statement).is_empty() }
  meeting
}

fn Meeting.motion_text(self) -> Text { wording.join(@floor.questions[0].words) }

test "the motion can't be settled while its amendment is pending" {
  var meeting = in_debate()
  statement: Statement = each(:vote(:at_depth(0), tally(3, 0)), :dropped(:at_depth(0), :withdrawn))
  expect meeting.say(statement) == [:out_of_turn(0, 1)]
  expect meeting.floor == in_debate().floor
}

test "a flagged vote still settles its question" {
  var meeting = in_debate()
  expect meeting.say(:movement(:left, ["Cy"], [])).is_empty()
  expect meeting.say(:vote(none, tally(2, 1))) == [:exceeds_present(3, 2), :no_quorum(2, 3)]
  expect meeting.motion_text() == "buy a big bus"
}

test "a withdrawn amendment changes nothing" {
  var meeting = in_debate()
  expect meeting.say(:dropped(:at_depth(1), :withdrawn)).is_empty()
  expect meeting.motion_text() == "buy a big red bus" and meeting.floor.questions.size == 1
}

test "a second amendment to the motion is void until the first is settled" {
  var meeting = in_debate()
  expect meeting.say(strike("big", about: :at_depth(0))) == [:out_of_turn(0, 1)]
  _ = meeting.say(:vote(none, tally(3, 0)))
  expect meeting.floor == in_debate().floor
}

test "an amendment or a vote needs a question" {
  var meeting = Meeting.new()
  expect meeting.say(strike("red")) == [:nothing_pending]
  expect meeting.say(:vote(none, tally(1, 0)))
    == [:nothing_pending, :exceeds_present(1, 0), :no_quorum(0, 1)]
}
