// The state of the meeting at one point in the minutes. `Meeting.apply` takes it past one
// statement, by one of the steps in these parts.
part steps/attendance, steps/endings, steps/proposals, steps/votes

import ./archive { Archive, Record }
import ./flags { Flag }
import ./floor { Floor, Kind, Naming, Question, means_innermost }
import ./names { Name }
import ./procedure { Procedure }
import ./roll { Roll }
import ./settlements { Effect, Fate, Settlement, Vote, is_archived }
import ./standing_orders { StandingOrders }
import ./statements { Deferral, Proposal, Statement }
import ./voting { Ballot, House, Tally }
import ./wording

pub type Meeting {
  pub readonly roll: Roll,
  pub readonly orders: StandingOrders,
  pub readonly floor: Floor,
  pub readonly archive: Archive,
  // The last statement was a vote that set a motion aside, or a later part of that vote.
  pub readonly has_just_set_aside: Bool = false,
}

pub fn Meeting.new() -> Meeting {
  claim result.roll.members.is_empty() and result.floor.questions.is_empty()
  claim result.archive.records.is_empty()
  claim result.orders.quorum is :of_members(share) and voting.is_majority(share)
  claim every kind: Kind { voting.is_simple_majority(result.orders.threshold(kind)) }

  Meeting {
    roll: Roll.new(),
    orders: StandingOrders {},
    floor: Floor.new(),
    archive: Archive.new(),
  }
}

pub fn Meeting.house(self) -> House {
  claim result.present == @roll.members.count(member => member.is_present)
  claim result.members == @roll.members.size
  claim (result.present >= result.quorum) == match @orders.quorum {
    :fixed(count) => result.present >= count
    :of_members(share) => voting.reaches(result.present, share, @roll.members.size)
  }

  members = @roll.members.size
  House { present: @roll.present_count(), members, quorum: @orders.quorum.fewest_of(members) }
}

// `offset` is where the statement stands in the minutes.
pub fn Meeting.apply(edit self, statement: Statement, offset: Size) -> Effect {
  // Only the innermost question is ever settled, in the words that it had, and the words of the
  // others change only by an amendment that carried.
  claim if result.settlement is some(settlement) {
    settlement.question == (old @floor).questions.last()
      and (settlement.takes_procedural_effect()
        or floor.is_settled((old @floor).questions, settlement.has_carried(), @floor.questions))
  } else {
    @floor.questions.first_items((old @floor).questions.size) == (old @floor).questions
  }

  claim if result.settlement is some(settlement) {
    floor.has_degree((old @floor).questions, (old @floor).questions.size - 1, settlement.degree)
  }

  // A procedural motion that carried acts on just its target. Otherwise the archive only gains an
  // ordinary motion that was voted on or set aside.
  claim if result.settlement is some(settlement) and settlement.takes_procedural_effect() {
    beneath = (old @floor).questions[..(old @floor).questions.size - 1]
    procedure.is_carried_out(
      settlement.question,
      offset,
      procedure.target(settlement.question, beneath, old @archive),
      beneath,
      (old @archive).records,
      @floor.questions,
      @archive.records,
    )
  } else {
    is_archived((old @archive).records, result.settlement, offset, @archive.records)
  }

  // A question is opened by its proposal, and leaves by a vote or a withdrawal that's in turn.
  claim match statement {
    :proposal(proposal) => result.settlement is none
      and is_opened((old @floor).questions, proposal, offset, @archive, @floor.questions)
    :vote(about, _) | :dropped(about, _) => (result.settlement is not none)
        == means_innermost((old @floor).questions, about)
      and (result.settlement is not none or @floor == old @floor)
    :deferral(deferral) => if result.settlement is some(settlement) {
      settlement.fate == :set_aside(deferral.verb) and settlement.question.kind is :motion(_)
    } else {
      @floor == old @floor
    }
    else => result.settlement is none and @floor == old @floor
  }

  // Whatever is out of turn, has a stranger come or go, or couldn't be read is flagged.
  claim if result.flags.is_empty() {
    match statement {
      :proposal(proposal) => proposal.unclear is none
        and (proposal.kind.is_motion() or means_innermost((old @floor).questions, proposal.about))
      :vote(..) | :dropped(..) => result.settlement is not none
      :deferral(deferral) => result.settlement is not none
        or ((old self).has_just_set_aside and deferral.follows_statement)
      :movement(_, names, other_words) => roll.are_members(@roll.members, names)
        and roll.name_nobody_else(@roll.members, other_words, names)
      :list(_, _, times) => times.is_empty()
      else => statement is not :unclear(_) | :casting_vote(_)
    }
  }

  // So is an amendment once debate is closed, and a procedural motion that has no target.
  claim if statement is :proposal(proposal) and result.flags.is_empty() {
    match proposal.kind {
      :amendment(_) => (old @floor).questions.last()?.is_debate_closed == false
      :procedural(moved) => procedure.pending_target(moved, (old @floor).questions) is not none
        or @archive.find(moved) is not none
      else => true
    }
  }

  // So is a motion that may have been meant to act on a pending question.
  claim if statement is :proposal(proposal) and result.flags.is_empty() {
    (old @floor).questions.is_empty()
      or not (proposal.resembles_amendment or proposal.resembles_setting_aside)
  }

  claim if statement is :vote(..)
      and result.settlement is some(settlement)
      and settlement.question.kind is :procedural(_)
      and settlement.question.goes_back_to is not none {
    (old @archive).target(settlement.question) is not none or not result.flags.is_empty()
  }

  // Nobody moves a question from outside the room without a flag.
  claim if statement is :proposal(proposal) and proposal.mover is some(mover) {
    roll.is_here(@roll.members, mover) or not result.flags.is_empty()
  }

  // Nobody who is named in an arrival or a departure is left on the wrong side of the door without
  // a flag.
  claim if statement is :movement(movement, _, other_words) and result.flags.is_empty() {
    every word in other_words {
      every member in @roll.members {
        if Name(word).can_stand_for(member.name) { member.is_present == (movement is :arrived) }
      }
    }
  }

  // The roll changes only as an arrival, a departure or a list says.
  claim match statement {
    :movement(movement, names, _) =>
      roll.have_moved((old @roll).members, movement, names, @roll.members)
    :list(heading, names, _) => roll.follows_list(
      old @roll,
      heading,
      names,
      result.flags.any(flag => flag is :attendance(_)),
      @roll,
    )
    else => @roll == old @roll
  }

  // The quorum and the thresholds change only as a rule says.
  claim if statement is :rule(rule) {
    standing_orders.is_adopted(old @orders, rule, @orders)
  } else {
    identical(@orders, old @orders)
  }

  // No motion of a special kind is put to the ordinary threshold without a flag.
  claim if statement is :vote(..)
      and result.flags.is_empty()
      and result.settlement is some(settlement)
      and settlement.question.kind is :motion(category) {
    category.is_empty() or @orders.by_category.has(category)
  }

  // An amendment that can't be applied is never voted on without a flag.
  claim if statement is :vote(..)
      and (old @floor).questions is [.., target, innermost]
      and innermost.kind is :amendment(action) {
    wording.fits(target.words, action, innermost.words) or not result.flags.is_empty()
  }

  // The vote on record is the one that was taken, and it's flagged if the clerk wrote otherwise.
  claim if statement is :vote(_, ballot) and result.settlement is some(settlement) {
    settlement.fate is :voted(vote)
      and vote.ballot == ballot
      and vote.verdict == voting.judge(
        as_taken(ballot, old @floor),
        @orders.threshold(settlement.question.kind),
        @house(),
      )
      and result.flags.any(flag => flag is :misdeclared(..)) == vote.verdict.is_misdeclared
  }

  // A casting vote on a tie is flagged exactly when it names another question.
  claim if statement is :vote(_, ballot) and result.settlement is not none {
    result.flags.any(flag => flag is :casting_vote_on_another)
      == (ballot is :counted(tally, _, _)
        and tally.ayes == tally.noes
        and tally.casting_vote is some(given)
        and not means_innermost((old @floor).questions, given.about))
  }

  // What's withdrawn is recorded as that, so it can't come back.
  claim if statement is :dropped(_, reason) and result.settlement is some(settlement) {
    settlement.fate == :dropped(reason)
  }

  // Nothing carries but by a vote, judged by the threshold for that question and those now present.
  claim if result.settlement is some(settlement) {
    settlement.has_carried()
      == (statement is :vote(_, ballot)
        and voting.judge(
          as_taken(ballot, old @floor),
          @orders.threshold(settlement.question.kind),
          @house(),
        ).outcome is :carried)
  }

  claim if statement is :vote(about, ballot) {
    @roll == old @roll
      and (result.settlement is not none) == (old @floor).is_in_turn(about)
      and is_checked(ballot, @house(), result.flags)
  }

  follows_vote = @has_just_set_aside
  if statement is not :outcome_of_tally | :casting_vote_of_tally { @has_just_set_aside = false }
  match statement {
    :list(heading, names, times) => Effect { flags: @take_list(heading, names, times) }
    :movement(movement, names, other_words) => Effect {
      flags: @move_members(movement, names, other_words),
    }
    :rule(rule) => {
      @orders.adopt(rule)
      Effect {}
    }
    :proposal(proposal) => Effect { flags: @propose(proposal, offset) }
    :vote(about, ballot) => @vote(about, ballot, offset)
    :casting_vote(_) => Effect { flags: [:no_tie] }
    :outcome_of_tally | :casting_vote_of_tally | :talk_of_casting_vote | :count(..) => Effect {}
    :dropped(about, reason) => @settle(about, :dropped(reason), offset)
    :deferral(deferral) => @defer(deferral, follows_vote, offset)
    :unclear(unclear) => Effect { flags: [:unclear(unclear)] }
  }
}

// Says why a statement that isn't in turn can't be taken now.
fn Meeting.turn_flag(self, about: Naming?) -> Flag {
  (some(named), some(innermost)) = (about, @floor.innermost_degree()) else return :nothing_pending
  match @floor.questions.last()?.kind {
    some(:procedural(moved)) => :wrong_motion(moved.verb)
    else => if named.degree() == innermost {
      :wrong_motion(none)
    } else {
      :out_of_turn(named.degree(), innermost)
    }
  }
}

// Returns the target of the pending question at this index, if it's a procedural motion with one.
pub fn Meeting.target(self, index: Size) -> read Question? {
  question = @floor.questions[index]
  :procedural(moved) = question.kind else return none
  if procedure.pending_target(moved, @floor.questions[..index]) is some(beneath) {
    return @floor.questions[beneath]
  }

  @archive.records[try @archive.target(question)].motion
}

// What's wrong with the innermost question itself. It's asked again at the vote, because an
// amendment that fitted when it was moved may have been amended since.
fn Meeting.defect(self) -> Flag? {
  if @floor.misfit() is some(misfit) { return :misfit(misfit) }
  :unknown_category(try @orders.unknown_category(try @floor.questions.last()?.kind))
}
