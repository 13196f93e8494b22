const two_thirds = Share { numerator: 2, denominator: 3 }
const nine_of_twelve = House { present: 9, members: 12, quorum: 7 }

fn counted(ayes: Votes, noes: Votes, abstentions: Votes = 0) -> Ballot {
  :counted(Tally { ayes, noes, abstentions }, none, false)
}

fn carries(ballot: Ballot, share: Share, base: Base) -> Bool {
  judge(ballot, Threshold { share, base }, nine_of_twelve).outcome is :carried
}

test "a majority of votes cast ignores abstentions, and a tie is lost" {
  expect carries(counted(2, 1, 6), majority, :cast)
  expect not carries(counted(4, 4, 1), majority, :cast)
}

test "exactly two thirds is enough, of whichever base the committee chose" {
  expect carries(counted(4, 2), two_thirds, :cast)
  expect carries(counted(6, 0), two_thirds, :present)
  expect not carries(counted(5, 0), two_thirds, :present)
  expect carries(counted(8, 1), two_thirds, :members)
  expect not carries(counted(7, 0), two_thirds, :members)
}

test "nothing carries if everyone abstains" {
  expect not carries(counted(0, 0, 9), two_thirds, each(Base.all))
}

test "abstentions count toward the total that's checked against those present" {
  expect not judge(counted(5, 3, 1), Threshold {}, nine_of_twelve).exceeds_present
  expect judge(counted(5, 3, 2), Threshold {}, nine_of_twelve).exceeds_present
}

test "exactly a quorum is enough" {
  expect not judge(counted(4, 1), Threshold {}, House { ..nine_of_twelve, present: 7 }).lacks_quorum
  expect judge(counted(4, 1), Threshold {}, House { ..nine_of_twelve, present: 6 }).lacks_quorum
  expect Quorum.of_members(majority).fewest_of(12) == 7
}

test "even a unanimous vote is lost if too few are there to meet the threshold" {
  threshold = Threshold { share: two_thirds, base: :members }
  verdict = judge(:unanimous(:carried), threshold, House { ..nine_of_twelve, present: 7 })
  expect verdict.outcome is :lost and verdict.is_misdeclared and verdict.ayes_needed == 8
}
