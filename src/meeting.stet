// The state of the meeting at one point in the minutes. `Meeting.apply` takes it past one
// statement, by one of the steps in these parts.
part steps/attendance, steps/endings, steps/proposals, steps/votes

import ./archive { Archive, Record }
import ./flags { Flag }
import ./floor { Floor, Kind, Naming, Question, means_innermost }
import ./names { Name }
import ./procedure { Procedure }
import ./roll { Roll }
import ./settlements { Effect, Fate, Settlement, Vote }
import ./standing_orders { StandingOrders }
import ./statements { Deferral, Proposal, Statement }
import ./voting { Ballot, House, Tally }
import ./wording

pub type Meeting {
  pub readonly roll: Roll,
  pub readonly orders: StandingOrders,
  pub readonly floor: Floor,
  pub readonly archive: Archive,
  // The last statement was a vote that set a motion aside, or a later part of that vote.
  pub readonly has_just_set_aside: Bool = false,
}

pub fn Meeting.new() -> Meeting {
  claim result.roll.members.is_empty() and result.floor.questions.is_empty()
  claim result.archive.records.is_empty()
  claim result.orders.quorum is :of_members(share) and voting.is_majority(share)
  claim every kind: Kind { voting.is_simple_majority(result.orders.threshold(kind)) }

  Meeting {
    roll: Roll.new(),
    orders: StandingOrders {},
    floor: Floor.new(),
    archive: Archive.new(),
  }
}

pub fn Meeting.house(self) -> House {
  claim result.present == @roll.members.count(member => member.is_present)
  claim result.members == @roll.members.size
  claim (result.present >= result.quorum) == match @orders.quorum {
    :fixed(count) => result.present >= count
    :of_members(share) => voting.reaches(result.present, share, @roll.members.size)
  }

  members = @roll.members.size
  House { present: @roll.present_count(), members, quorum: @orders.quorum.fewest_of(members) }
}

// `offset` is where the statement stands in the minutes.
pub fn Meeting.apply(edit self, statement: Statement, offset: Size) -> Effect {
  // Whatever the statement is, only the innermost question is settled, and only a vote carries it.
  claim is_only_innermost_settled((old @floor).questions, result.settlement, @floor.questions)
  claim is_followed_through(old self, result.settlement, offset, self)
  claim if result.settlement is some(settled) and settled.has_carried() {
    statement is :vote(..) | :joined(:tally(..))
  }

  // Each part of the meeting is changed only by the statements that are about it.
  claim statement is :list(..) | :movement(..) or @roll == old @roll
  claim statement is :rule(_) or identical(@orders, old @orders)
  claim statement is :proposal(_) | :vote(..) | :joined(:tally(..)) | :dropped(..) | :deferral(_)
    or (result.settlement is none and @floor == old @floor)

  // Each of these terms stands beside its step.
  claim match statement {
    :list(heading, names, times) => is_listed(old @roll, heading, names, times, result.flags, @roll)
    :movement(movement, names, other_words) =>
      are_moved(old @roll, movement, names, other_words, result.flags, @roll)
    :rule(rule) => standing_orders.is_adopted(old @orders, rule, @orders)
    :proposal(proposal) => result.settlement is none
      and is_opened((old @floor).questions, proposal, offset, @archive, @floor.questions)
      and (is_properly_moved(old self, proposal) or not result.flags.is_empty())
    :vote(about, ballot) | :joined(:tally(about, ballot)) =>
      is_voted_on(old self, about, ballot, result, @floor)
    :dropped(about, reason) => is_ended_in_turn(old @floor, about, result, @floor)
      and (result.settlement is none or result.settlement?.fate == :dropped(reason))
    :deferral(deferral) => is_deferred(old self, deferral, result, @floor)
    :casting_vote(_) | :unclear(_) => not result.flags.is_empty()
    :joined(:outcome | :casting_vote) | :talk_of_casting_vote | :count(..) => true
  }

  follows_vote = @has_just_set_aside
  if statement is not :joined(:outcome | :casting_vote) { @has_just_set_aside = false }
  match statement {
    :list(heading, names, times) => Effect { flags: @take_list(heading, names, times) }
    :movement(movement, names, other_words) => Effect {
      flags: @move_members(movement, names, other_words),
    }
    :rule(rule) => {
      @orders.adopt(rule)
      Effect {}
    }
    :proposal(proposal) => Effect { flags: @propose(proposal, offset) }
    :vote(about, ballot) | :joined(:tally(about, ballot)) => @vote(about, ballot, offset)
    :casting_vote(_) => Effect { flags: [:no_tie] }
    :joined(:outcome | :casting_vote) | :talk_of_casting_vote | :count(..) => Effect {}
    :dropped(about, reason) => @settle(about, :dropped(reason), offset)
    :deferral(deferral) => @defer(deferral, follows_vote, offset)
    :unclear(unclear) => Effect { flags: [:unclear(unclear)] }
  }
}

// Says why a statement that isn't in turn can't be taken now.
fn Meeting.turn_flag(self, about: Naming?) -> Flag {
  (some(named), some(innermost)) = (about, @floor.innermost_degree()) else return :nothing_pending
  match @floor.questions.last()?.kind {
    some(:procedural(moved)) => :wrong_motion(moved.verb)
    else => if named.degree() == innermost {
      :wrong_motion(none)
    } else {
      :out_of_turn(named.degree(), innermost)
    }
  }
}

// Returns the target of the pending question at this index, if it's a procedural motion with one.
pub fn Meeting.target(self, index: Size) -> read Question? {
  question = @floor.questions[index]
  :procedural(moved) = question.kind else return none
  if procedure.pending_target(moved, @floor.questions[..index]) is some(beneath) {
    return @floor.questions[beneath]
  }

  @archive.records[try @archive.target(question)].motion
}

// What's wrong with the innermost question itself. It's asked again at the vote, because an
// amendment that fitted when it was moved may have been amended since.
fn Meeting.defect(self) -> Flag? {
  if @floor.misfit() is some(misfit) { return :misfit(misfit) }
  :unknown_category(try @orders.unknown_category(try @floor.questions.last()?.kind))
}
