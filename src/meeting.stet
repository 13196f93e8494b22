// The state of the meeting at one point in the minutes, and what each statement does to it.
import ./archive { Archive, Record }
import ./flags { Flag }
import ./floor { Floor, Kind, Naming, Question, means_innermost }
import ./names { Name }
import ./procedure { Procedure }
import ./roll { Roll }
import ./settlements { Effect, Fate, Settlement, Vote, is_archived }
import ./standing_orders { StandingOrders }
import ./statements { Deferral, Proposal, Statement }
import ./voting { Ballot, House, Tally }
import ./wording

pub type Meeting {
  pub readonly roll: Roll,
  pub readonly orders: StandingOrders,
  pub readonly floor: Floor,
  pub readonly archive: Archive,
  // The last statement was a vote that set a motion aside, or a later part of that vote.
  pub readonly has_just_set_aside: Bool = false,
}

pub fn Meeting.new() -> Meeting {
  claim result.roll.members.is_empty() and result.floor.questions.is_empty()
  claim result.archive.records.is_empty()
  claim result.orders.quorum is :of_members(share) and voting.is_majority(share)
  claim every kind: Kind { voting.is_simple_majority(result.orders.threshold(kind)) }

  Meeting {
    roll: Roll.new(),
    orders: StandingOrders {},
    floor: Floor.new(),
    archive: Archive.new(),
  }
}

pub fn Meeting.house(self) -> House {
  claim result.present == @roll.members.count(member => member.is_present)
  claim result.members == @roll.members.size
  claim (result.present >= result.quorum) == match @orders.quorum {
    :fixed(count) => result.present >= count
    :of_members(share) => voting.reaches(result.present, share, @roll.members.size)
  }

  members = @roll.members.size
  House { present: @roll.present_count(), members, quorum: @orders.quorum.fewest_of(members) }
}

// `offset` is where the statement stands in the minutes.
pub fn Meeting.apply(edit self, statement: Statement, offset: Size) -> Effect {
  // Only the innermost question is ever settled, in the words that it had, and the words of the
  // others change only by an amendment that carried.
  claim if result.settlement is some(settlement) {
    settlement.question == (old @floor).questions.last()
      and (settlement.takes_procedural_effect()
        or floor.is_settled((old @floor).questions, settlement.has_carried(), @floor.questions))
  } else {
    @floor.questions.first_items((old @floor).questions.size) == (old @floor).questions
  }

  claim if result.settlement is some(settlement) {
    floor.has_degree((old @floor).questions, (old @floor).questions.size - 1, settlement.degree)
  }

  // A procedural motion that carried acts on just its target. Otherwise the archive only gains an
  // ordinary motion that was voted on or set aside.
  claim if result.settlement is some(settlement) and settlement.takes_procedural_effect() {
    beneath = (old @floor).questions[..(old @floor).questions.size - 1]
    procedure.is_carried_out(
      settlement.question,
      offset,
      procedure.target(settlement.question, beneath, old @archive),
      beneath,
      (old @archive).records,
      @floor.questions,
      @archive.records,
    )
  } else {
    is_archived((old @archive).records, result.settlement, offset, @archive.records)
  }

  // A question is opened by its proposal, and leaves by a vote or a withdrawal that's in turn.
  claim match statement {
    :proposal(proposal) => result.settlement is none
      and is_opened((old @floor).questions, proposal, offset, @archive, @floor.questions)
    :vote(about, _) | :dropped(about, _) => (result.settlement is not none)
        == means_innermost((old @floor).questions, about)
      and (result.settlement is not none or @floor == old @floor)
    :deferral(deferral) => if result.settlement is some(settlement) {
      settlement.fate == :set_aside(deferral.verb) and settlement.question.kind is :motion(_)
    } else {
      @floor == old @floor
    }
    else => result.settlement is none and @floor == old @floor
  }

  // Whatever is out of turn, has a stranger come or go, or couldn't be read is flagged.
  claim if result.flags.is_empty() {
    match statement {
      :proposal(proposal) => proposal.unclear is none
        and (proposal.kind.is_motion() or means_innermost((old @floor).questions, proposal.about))
      :vote(..) | :dropped(..) => result.settlement is not none
      :deferral(deferral) => result.settlement is not none
        or ((old self).has_just_set_aside and deferral.follows_statement)
      :movement(_, names, other_words) => roll.are_members(@roll.members, names)
        and roll.name_nobody_else(@roll.members, other_words, names)
      :list(_, _, times) => times.is_empty()
      else => statement is not :unclear(_) | :casting_vote(_)
    }
  }

  // So is an amendment once debate is closed, and a procedural motion that has no target.
  claim if statement is :proposal(proposal) and result.flags.is_empty() {
    match proposal.kind {
      :amendment(_) => (old @floor).questions.last()?.is_debate_closed == false
      :procedural(moved) => procedure.pending_target(moved, (old @floor).questions) is not none
        or @archive.find(moved) is not none
      else => true
    }
  }

  // So is a motion that may have been meant to act on a pending question.
  claim if statement is :proposal(proposal) and result.flags.is_empty() {
    (old @floor).questions.is_empty()
      or not (proposal.resembles_amendment or proposal.resembles_setting_aside)
  }

  claim if statement is :vote(..)
      and result.settlement is some(settlement)
      and settlement.question.kind is :procedural(_)
      and settlement.question.goes_back_to is not none {
    (old @archive).target(settlement.question) is not none or not result.flags.is_empty()
  }

  // Nobody moves a question from outside the room without a flag.
  claim if statement is :proposal(proposal) and proposal.mover is some(mover) {
    roll.is_here(@roll.members, mover) or not result.flags.is_empty()
  }

  // Nobody who is named in an arrival or a departure is left on the wrong side of the door without
  // a flag.
  claim if statement is :movement(movement, _, other_words) and result.flags.is_empty() {
    every word in other_words {
      every member in @roll.members {
        if Name(word).can_stand_for(member.name) { member.is_present == (movement is :arrived) }
      }
    }
  }

  // The roll changes only as an arrival, a departure or a list says.
  claim match statement {
    :movement(movement, names, _) =>
      roll.have_moved((old @roll).members, movement, names, @roll.members)
    :list(heading, names, _) => roll.follows_list(
      old @roll,
      heading,
      names,
      result.flags.any(flag => flag is :attendance(_)),
      @roll,
    )
    else => @roll == old @roll
  }

  // The quorum and the thresholds change only as a rule says.
  claim if statement is :rule(rule) {
    standing_orders.is_adopted(old @orders, rule, @orders)
  } else {
    identical(@orders, old @orders)
  }

  // No motion of a special kind is put to the ordinary threshold without a flag.
  claim if statement is :vote(..)
      and result.flags.is_empty()
      and result.settlement is some(settlement)
      and settlement.question.kind is :motion(category) {
    category.is_empty() or @orders.by_category.has(category)
  }

  // An amendment that can't be applied is never voted on without a flag.
  claim if statement is :vote(..)
      and (old @floor).questions is [.., target, innermost]
      and innermost.kind is :amendment(action) {
    wording.fits(target.words, action, innermost.words) or not result.flags.is_empty()
  }

  // The vote on record is the one that was taken, and it's flagged if the clerk wrote otherwise.
  claim if statement is :vote(_, ballot) and result.settlement is some(settlement) {
    settlement.fate is :voted(vote)
      and vote.ballot == ballot
      and vote.verdict == voting.judge(
        as_taken(ballot, old @floor),
        @orders.threshold(settlement.question.kind),
        @house(),
      )
      and result.flags.any(flag => flag is :misdeclared(..)) == vote.verdict.is_misdeclared
  }

  // A casting vote on a tie is flagged exactly when it names another question.
  claim if statement is :vote(_, ballot) and result.settlement is not none {
    result.flags.any(flag => flag is :casting_vote_on_another)
      == (ballot is :counted(tally, _, _)
        and tally.ayes == tally.noes
        and tally.casting_vote is some(given)
        and not means_innermost((old @floor).questions, given.about))
  }

  // What's withdrawn is recorded as that, so it can't come back.
  claim if statement is :dropped(_, reason) and result.settlement is some(settlement) {
    settlement.fate == :dropped(reason)
  }

  // Nothing carries but by a vote, judged by the threshold for that question and those now present.
  claim if result.settlement is some(settlement) {
    settlement.has_carried()
      == (statement is :vote(_, ballot)
        and voting.judge(
          as_taken(ballot, old @floor),
          @orders.threshold(settlement.question.kind),
          @house(),
        ).outcome is :carried)
  }

  claim if statement is :vote(about, ballot) {
    @roll == old @roll
      and (result.settlement is not none) == (old @floor).is_in_turn(about)
      and is_checked(ballot, @house(), result.flags)
  }

  follows_vote = @has_just_set_aside
  if statement is not :outcome_of_tally | :casting_vote_of_tally { @has_just_set_aside = false }
  match statement {
    :list(heading, names, times) => Effect {
      flags: @roll.take_list(heading, names).map(problem => Flag.attendance(problem))
        + times.map(aside => Flag.time_in_list(aside)),
    }
    :movement(movement, names, other_words) => {
      var raised = record_each(edit @roll, movement, names)
      @roll.check_all_moved(other_words, names) catch problem { raised.push(:attendance(problem)) }
      Effect { flags: raised }
    }
    :rule(rule) => {
      @orders.adopt(rule)
      Effect {}
    }
    :proposal(proposal) => Effect { flags: @propose(proposal, offset) }
    :vote(about, ballot) => @vote(about, ballot, offset)
    :casting_vote(_) => Effect { flags: [:no_tie] }
    :outcome_of_tally | :casting_vote_of_tally | :talk_of_casting_vote | :count(..) => Effect {}
    :dropped(about, reason) => @settle(about, :dropped(reason), offset)
    :deferral(deferral) => @defer(deferral, follows_vote, offset)
    :unclear(unclear) => Effect { flags: [:unclear(unclear)] }
  }
}

// `after` is `before` and then just the question that was moved. An amendment that's out of turn is
// void, and one with nothing to amend opens nothing.
pub spec fn is_opened(
  before: [Question],
  moved: Proposal,
  offset: Size,
  past: Archive,
  after: [Question],
) -> Bool {
  goes_back_to: Size? = if moved.kind is :procedural(stated) and past.find(stated) is some(index) {
    past.records.get(index)?.motion.moved_at
  } else {
    none
  }

  question = Question {
    kind: moved.kind,
    words: moved.words,
    mover: moved.mover,
    moved_at: offset,
    goes_back_to,
  }

  if moved.kind.is_motion() or means_innermost(before, moved.about) {
    after == before + [question]
  } else if before.size > 0 {
    after == before + [Question { ..question, kind: :void_amendment }]
  } else {
    after == before
  }
}

pub spec fn is_checked(ballot: Ballot, house: House, raised: [Flag]) -> Bool {
  is_excessive = ballot is :counted(tally, _, _)
    and tally.ayes + tally.noes + (tally.abstentions else 0) > house.present
  is_divided = ballot is :counted(tally, _, true) and tally.ayes > 0 and tally.noes > 0
  lacks_tie =
    ballot is :counted(tally, _, _) and tally.casting_vote is not none and tally.ayes != tally.noes
  raised.any(flag => flag is :exceeds_present(..)) == is_excessive
    and raised.any(flag => flag is :no_tie) == lacks_tie
    and raised.any(flag => flag is :not_unanimous(..)) == is_divided
    and raised.any(flag => flag is :no_quorum(..)) == (house.present < house.quorum)
    and every flag in raised {
      match flag {
        :exceeds_present(total, present) =>
          present == house.present and ballot is :counted(tally, _, _) and total == tally.total()
        :no_quorum(present, quorum) => present == house.present and quorum == house.quorum
        :not_unanimous(ayes, noes) =>
          ballot is :counted(tally, _, _) and ayes == tally.ayes and noes == tally.noes
        else => true
      }
    }
}

// Leaves out a casting vote that names any question but the innermost.
pub fn as_taken(ballot: Ballot, pending: Floor) -> Ballot {
  claim match ballot {
    :counted(tally, declared, is_unanimous)
      if not means_innermost(pending.questions, tally.casting_vote?.about) =>
        result == :counted(Tally { ..tally, casting_vote: none }, declared, is_unanimous)
    else => result == ballot
  }

  :counted(tally, declared, is_unanimous) = ballot else return ballot
  given = tally.casting_vote else return ballot
  if pending.is_in_turn(given.about) { return ballot }
  :counted(Tally { ..tally, casting_vote: none }, declared, is_unanimous)
}

fn record_each(edit attendance: Roll, movement: roll.Movement, names: [Text]) -> List<Flag> {
  claim roll.have_moved((old attendance).members, movement, names, attendance.members)
  claim if result.is_empty() { roll.are_members(attendance.members, names) }

  var raised = List<Flag>()
  for at, name in names {
    invariant if raised.is_empty() { roll.are_members(attendance.members, names[..at]) }

    attendance.record(movement, name) catch problem { raised.push(:attendance(problem)) }
  }

  raised
}

// Says why a statement that isn't in turn can't be taken now.
fn Meeting.turn_flag(self, about: Naming?) -> Flag {
  (some(named), some(innermost)) = (about, @floor.innermost_degree()) else return :nothing_pending
  match @floor.questions.last()?.kind {
    some(:procedural(moved)) => :wrong_motion(moved.verb)
    else => if named.degree() == innermost {
      :wrong_motion(none)
    } else {
      :out_of_turn(named.degree(), innermost)
    }
  }
}

// Returns the target of the pending question at this index, if it's a procedural motion with one.
pub fn Meeting.target(self, index: Size) -> read Question? {
  question = @floor.questions[index]
  :procedural(moved) = question.kind else return none
  if procedure.pending_target(moved, @floor.questions[..index]) is some(beneath) {
    return @floor.questions[beneath]
  }

  @archive.records[try @archive.target(question)].motion
}

// What's wrong with the innermost question itself. It's asked again at the vote, because an
// amendment that fitted when it was moved may have been amended since.
fn Meeting.defect(self) -> Flag? {
  if @floor.misfit() is some(misfit) { return :misfit(misfit) }
  :unknown_category(try @orders.unknown_category(try @floor.questions.last()?.kind))
}

// Returns the innermost question's procedure, if it had a target when it was moved and now has
// none.
fn Meeting.lost_target(self) -> Procedure? {
  question = try @floor.questions.last()
  :procedural(moved) = question.kind else return none
  if question.goes_back_to is not none and @archive.target(question) is none { moved } else { none }
}

fn Meeting.propose(edit self, proposal: Proposal, offset: Size) -> List<Flag> {
  var raised = List<Flag>(), kind = proposal.kind
  if not kind.is_motion() and not @floor.is_in_turn(proposal.about) {
    raised.push(@turn_flag(proposal.about))
    if @floor.questions.is_empty() { return raised }
    kind = :void_amendment
  }

  if not @floor.questions.is_empty() {
    if proposal.resembles_amendment { raised.push(:resembles_amendment) }
    if proposal.resembles_setting_aside { raised.push(:resembles_setting_aside) }
  }

  if kind is :amendment(_) and @floor.questions.last()?.is_debate_closed == true {
    raised.push(:debate_closed)
  }

  var question = Question { kind, words: proposal.words, mover: proposal.mover, moved_at: offset }
  if kind is :procedural(moved) and procedure.pending_target(moved, @floor.questions) is none {
    match @archive.find(moved) {
      some(index) => question.goes_back_to = @archive.records[index].motion.moved_at
      none => raised.push(:no_target(moved))
    }
  }

  @floor.open(question)
  if proposal.unclear is some(unclear) { raised.push(:unclear(unclear)) }
  if @defect() is some(defect) { raised.push(defect) }
  if proposal.mover is some(mover) {
    @roll.check_present(mover) catch problem { raised.push(:attendance(problem)) }
  }

  raised
}

fn Meeting.vote(edit self, about: Naming?, ballot: Ballot, offset: Size) -> Effect {
  house = @house()
  threshold = @orders.threshold(@floor.questions.last()?.kind else :motion(""))
  verdict = voting.judge(as_taken(ballot, @floor), threshold, house)

  // Attendance is checked even for a vote that's out of turn, and so settles nothing.
  var raised = List<Flag>()
  if verdict.exceeds_present and ballot is :counted(tally, _, _) {
    raised.push(:exceeds_present(tally.total(), house.present))
  }

  if verdict.lacks_quorum { raised.push(:no_quorum(house.present, house.quorum)) }
  if ballot is :counted(tally, _, true) and min(tally.ayes, tally.noes) > 0 {
    raised.push(:not_unanimous(tally.ayes, tally.noes))
  }

  if ballot is :counted(tally, _, _) and tally.casting_vote is not none {
    if not tally.is_tied() {
      raised.push(:no_tie)
    } else if verdict.tie_broken_for is none and @floor.is_in_turn(about) {
      raised.push(:casting_vote_on_another)
    }
  }

  if @floor.is_in_turn(about) {
    if verdict.is_misdeclared {
      raised.push(:misdeclared(verdict.outcome, verdict.ayes_needed))
    }

    if @defect() is some(defect) { raised.push(defect) }
    if @lost_target() is some(moved) { raised.push(:no_target(moved)) }
  }

  var effect = @settle(about, :voted(Vote { ballot, verdict }), offset)
  effect.flags += raised
  effect
}

fn Meeting.defer(edit self, deferral: Deferral, follows_vote: Bool, offset: Size) -> Effect {
  is_repeat = follows_vote and deferral.follows_statement and deferral.about is not :motion_to(_)
  if is_repeat { return Effect {} }

  // Committees differ on what this means, so it can only repeat a vote.
  if deferral.verb is :lay_on_table { return Effect { flags: [:unclear(:withdrawal)] } }
  if not @floor.is_in_turn(:main_motion) { return Effect { flags: [@turn_flag(deferral.about)] } }
  @settle(deferral.about, :set_aside(deferral.verb), offset)
}

fn Meeting.settle(edit self, about: Naming?, fate: Fate, offset: Size) -> Effect {
  if not @floor.is_in_turn(about) { return Effect { flags: [@turn_flag(about)] } }

  degree = @floor.degree(@floor.questions.size - 1)
  question = @floor.settle(fate is :voted(vote) and vote.verdict.outcome is :carried)
  settlement = Settlement { question, degree, fate }
  if settlement.takes_procedural_effect() {
    done = procedure.carry_out(settlement.question, offset, edit @floor, edit @archive)
    @has_just_set_aside = done == :set_aside
  } else if settlement.archived_as() is some(state) {
    @archive.add(Record { motion: settlement.question, left_at: offset, state })
  }

  Effect { settlement }
}
