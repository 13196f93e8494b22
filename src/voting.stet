// The arithmetic of a vote: what it takes to carry, and when a vote can't be trusted.
import ./floor { Naming }

pub type Votes = Int where 0 <= it < 1 << 32

// A fraction to reach, or with `must_exceed` to pass. Hundredths allow for percentages.
pub data Share { numerator: Int, denominator: Int, must_exceed: Bool = false }
  where 1 <= numerator <= denominator <= 100

pub const majority = Share { numerator: 1, denominator: 2, must_exceed: true }

// What a threshold is a share of. An abstention isn't a vote cast.
pub table Base | label: Str {
  cast         | "votes cast"
  present      | "those present"
  members      | "all members"
}

pub data Threshold { share: Share = majority, base: Base = :cast }
pub type Quorum = fixed(Votes) | of_members(Share)

// The chair's second vote. It's in none of a tally's numbers. `about` is the question that it
// names.
pub data CastingVote { favors: Outcome, about: Naming? = none }

// `abstentions` is none if the clerk left them out.
pub data Tally {
  ayes: Votes,
  noes: Votes,
  abstentions: Votes? = none,
  casting_vote: CastingVote? = none,
}

pub type Column = ayes | noes | abstentions
pub type Outcome = carried | lost

// What the clerk recorded of a vote.
pub type Ballot =
  | counted(tally: Tally, declared: Outcome?, is_called_unanimous: Bool)
  | unanimous(Outcome)
  | uncounted(Outcome)

pub fn Ballot.is_called_unanimous(self) -> Bool { self is :unanimous(_) | :counted(_, _, true) }

// Only a tally can have a casting vote, so any other ballot stays as it is.
pub fn Ballot.with_casting_vote(take self, given: CastingVote?) -> Ballot {
  var ballot = self
  if edit ballot is :counted(tally, _, _) { tally.casting_vote = given }
  ballot
}

// The numbers that a vote is checked against.
pub data House { present: Size, members: Size, quorum: Int }

pub data Verdict {
  outcome: Outcome,
  ayes_needed: Int,
  exceeds_present: Bool,
  lacks_quorum: Bool,
  // The clerk wrote one outcome, or else a casting vote for it, and the numbers give the other.
  is_misdeclared: Bool,
  // What the casting vote was given for, if it had a tie to break.
  tie_broken_for: Outcome?,
}

// Nothing is reached by nobody, not even two thirds of no votes.
pub spec fn reaches(count: Int, share: Share, whole: Int) -> Bool {
  count >= 1
    and if share.must_exceed {
      count * share.denominator > whole * share.numerator
    } else {
      count * share.denominator >= whole * share.numerator
    }
}

// A casting vote is one more on its side, if the tally is tied.
pub spec fn votes_for(tally: Tally, side: Outcome) -> Int {
  (if side is :carried { tally.ayes } else { tally.noes })
    + if tally.ayes == tally.noes and tally.casting_vote?.favors == side { 1 } else { 0 }
}

pub spec fn votes_cast(tally: Tally) -> Int { votes_for(tally, :carried) + votes_for(tally, :lost) }

pub spec fn is_majority(share: Share) -> Bool {
  share.must_exceed and share.denominator == 2 * share.numerator
}

pub spec fn is_simple_majority(threshold: Threshold) -> Bool {
  is_majority(threshold.share) and threshold.base is :cast
}

// Returns the fewest people who make up this share of `whole`.
pub fn Share.fewest_of(self, whole: Size) -> Int {
  claim every count: Int { (count >= result) == reaches(count, self, whole) }

  product = whole * @numerator
  if @must_exceed { product / @denominator + 1 } else { max(product.ceil_div(@denominator), 1) }
}

pub fn Quorum.fewest_of(self, members: Size) -> Int {
  match self {
    :fixed(count) => count
    :of_members(share) => share.fewest_of(members)
  }
}

pub fn Tally.total(self) -> Size { @ayes + @noes + (@abstentions else 0) }

pub fn Tally.is_tied(self) -> Bool { @ayes == @noes }

// Whether these are the other tally's numbers again, perhaps without its abstentions.
pub fn Tally.repeats(self, other: Tally) -> Bool {
  (@ayes, @noes) == (other.ayes, other.noes)
    and (@abstentions is none or @abstentions == (other.abstentions else 0))
}

// "Defeated by 4 votes to 1" and "defeated by 1 vote to 4" both have four against.
pub fn Tally.as_defeat(self) -> Tally {
  claim result.total() == @total()
  claim result.ayes <= result.noes
  claim result == self or (result.ayes, result.noes) == (@noes, @ayes)

  Tally { ..self, ayes: min(@ayes, @noes), noes: max(@ayes, @noes) }
}

pub fn Threshold.ayes_needed(self, cast: Size, house: House) -> Int {
  @share.fewest_of(match @base {
    :cast => cast
    :present => house.present
    :members => house.members
  })
}

// What was defeated by one number to another never passes for a majority of the votes cast, unless
// it's a tie that the chair broke in its favor.
claim every tally: Tally, house: House {
  judge(:counted(tally.as_defeat(), :lost, false), Threshold {}, house).outcome is :lost
    or (tally.ayes == tally.noes and tally.casting_vote?.favors == :carried)
}

// A casting vote never changes the verdict on a tally that isn't tied.
pub proof fn only_a_tie_is_broken(
  tally: Tally,
  declared: Outcome?,
  is_unanimous: Bool,
  threshold: Threshold,
  house: House,
) {
  require tally.ayes != tally.noes

  claim judge(:counted(tally, declared, is_unanimous), threshold, house) == judge(
    :counted(Tally { ..tally, casting_vote: none }, declared, is_unanimous),
    threshold,
    house,
  )
}

// Where a majority of the votes cast is needed, a tie goes just the way that the chair breaks it.
pub proof fn a_tie_goes_the_chairs_way(
  tally: Tally,
  declared: Outcome?,
  is_unanimous: Bool,
  threshold: Threshold,
  house: House,
) {
  require tally.ayes == tally.noes and is_simple_majority(threshold)

  claim judge(:counted(tally, declared, is_unanimous), threshold, house).outcome
    == (tally.casting_vote?.favors else :lost)
}

pub fn judge(ballot: Ballot, threshold: Threshold, house: House) -> Verdict {
  claim result.lacks_quorum == (house.present < house.quorum)
  claim result.exceeds_present
    == (ballot is :counted(tally, _, _)
      and tally.ayes + tally.noes + (tally.abstentions else 0) > house.present)

  claim if ballot is :counted(tally, _, _) {
    (result.outcome is :carried)
      == reaches(votes_for(tally, :carried), threshold.share, match threshold.base {
        :cast => votes_cast(tally)
        :present => house.present
        :members => house.members
      })
  }

  // The number that's shown as needed is the fewest that would have been enough.
  claim every count: Int {
    (count >= result.ayes_needed) == reaches(count, threshold.share, match threshold.base {
      :cast => if ballot is :counted(tally, _, _) { votes_cast(tally) } else { house.present }
      :present => house.present
      :members => house.members
    })
  }

  claim result.is_misdeclared == match ballot {
    :counted(_, some(declared), _) | :unanimous(declared) | :uncounted(declared) =>
      declared != result.outcome
    :counted(_, none, _) => result.tie_broken_for is some(favored) and favored != result.outcome
  }

  // With no tally, what's declared carried does carry, unless all those present are too few.
  claim if ballot is :unanimous(:carried) | :uncounted(:carried) {
    whole = if threshold.base is :members { house.members } else { house.present }
    (result.outcome is :carried) == reaches(house.present, threshold.share, whole)
  }

  claim if ballot is :unanimous(:lost) | :uncounted(:lost) { result.outcome is :lost }

  claim result.tie_broken_for
    == if ballot is :counted(tally, _, _) and tally.ayes == tally.noes {
      tally.casting_vote?.favors
    } else {
      none
    }

  // No tally carries without a vote in favor, and a tie never passes for a majority unflagged,
  // unless the chair broke it in favor.
  claim if ballot is :counted(tally, _, _)
      and result.outcome is :carried
      and result.tie_broken_for != :carried {
    tally.ayes > 0
      and if threshold.share == majority and house.present <= house.members {
        tally.ayes > tally.noes or result.exceeds_present
      }
  }

  tie_broken_for: Outcome? = match ballot {
    :counted(tally, _, _) if tally.is_tied() => tally.casting_vote?.favors
    else => none
  }

  // Without a count, all that can be checked is whether everyone present would have been enough.
  (ayes, cast, stated): (Size, Size, Outcome?) = match ballot {
    :counted(tally, declared, _) => (
      tally.ayes + if tie_broken_for == :carried { 1 } else { 0 },
      tally.ayes + tally.noes + if tie_broken_for is none { 0 } else { 1 },
      declared else tie_broken_for,
    )
    :unanimous(declared) | :uncounted(declared) =>
      (if declared is :carried { house.present } else { 0 }, house.present, declared)
  }

  ayes_needed = threshold.ayes_needed(cast, house)
  outcome: Outcome = if ayes >= ayes_needed { :carried } else { :lost }
  Verdict {
    outcome,
    ayes_needed,
    exceeds_present: ballot is :counted(tally, _, _) and tally.total() > house.present,
    lacks_quorum: house.present < house.quorum,
    is_misdeclared: stated is some(declared) and declared != outcome,
    tie_broken_for,
  }
}
