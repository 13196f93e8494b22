// What a sentence of the minutes says, whatever state the meeting is in.
import ./flags
import ./floor { Kind, Naming }
import ./procedure { Verb }
import ./roll
import ./standing_orders { Rule }
import ./voting { Ballot, CastingVote, Column, Votes }
import ./wording { Word }

// `about` is the question that the sentence names. It's none where the sentence leaves that unsaid.
pub type Statement =
  // `times` are asides such as "(until 8:15)", which move nobody.
  | list(roll.Heading, names: List<Text>, times: List<Text>)
  // `other_words` are those in the rest of the sentence that could be a part of someone's name.
  | movement(roll.Movement, names: List<Text>, other_words: List<Text>)
  | rule(Rule)
  | proposal(Proposal)
  | vote(about: Naming?, Ballot)
  // One sentence of a vote that's written as several. Only split_votes.stet makes these.
  | joined(Part)
  // "The chair gave a casting vote for." It's flagged, unless it's joined to a tally.
  | casting_vote(CastingVote)
  // Prose that says "casting vote". It does nothing, and becomes unclear if it follows a tie.
  | talk_of_casting_vote
  // A sentence such as "Ayes: 4". It does nothing by itself: a tally's last count becomes its vote.
  | count(Column, Votes)
  | dropped(about: Naming?, Reason)
  | deferral(Deferral)
  | unclear(flags.Unclear)

// The tally's sentence holds the whole vote, and the others do nothing by themselves. None of them
// can be joined again. A tally that has only been given its casting vote is still a `vote`, since
// it may yet get an outcome.
pub type Part = tally(about: Naming?, Ballot) | outcome | casting_vote

pub data Proposal {
  kind: Kind,
  words: List<Word>,
  mover: Text? = none,
  about: Naming? = none,
  unclear: flags.Unclear? = none,
  // True of a motion such as `that "red" be deleted`.
  resembles_amendment: Bool = false,
  // True of a motion such as "to defer for one year the rise in fees".
  resembles_setting_aside: Bool = false,
}

// "The motion was deferred", or the like. `follows_statement` is false if prose comes just before
// it.
pub data Deferral { about: Naming, verb: Verb, follows_statement: Bool = false }

// Why a question left the floor without a vote.
pub table Reason | label: Str {
  withdrawn      | "withdrawn"
  out_of_order   | "ruled out of order"
  not_seconded   | "not seconded"
  deferred       | "deferred"
}
