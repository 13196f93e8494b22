// What moving a question does to the meeting.
part of meeting

fn Meeting.propose(edit self, proposal: Proposal, offset: Size) -> List<Flag> {
  var raised = List<Flag>(), kind = proposal.kind
  if not kind.is_motion() and not @floor.is_in_turn(proposal.about) {
    raised.push(@turn_flag(proposal.about))
    if @floor.questions.is_empty() { return raised }
    kind = :void_amendment
  }

  if not @floor.questions.is_empty() {
    if proposal.resembles_amendment { raised.push(:resembles_amendment) }
    if proposal.resembles_setting_aside { raised.push(:resembles_setting_aside) }
  }

  if kind is :amendment(_) and @floor.questions.last()?.is_debate_closed == true {
    raised.push(:debate_closed)
  }

  var question = Question { kind, words: proposal.words, mover: proposal.mover, moved_at: offset }
  if kind is :procedural(moved) and procedure.pending_target(moved, @floor.questions) is none {
    match @archive.find(moved) {
      some(index) => question.goes_back_to = @archive.records[index].motion.moved_at
      none => raised.push(:no_target(moved))
    }
  }

  @floor.open(question)
  if proposal.unclear is some(unclear) { raised.push(:unclear(unclear)) }
  if @defect() is some(defect) { raised.push(defect) }
  if proposal.mover is some(mover) {
    @roll.check_present(mover) catch problem { raised.push(:attendance(problem)) }
  }

  raised
}

// `after` is `before` and then just the question that was moved. An amendment that's out of turn is
// void, and one with nothing to amend opens nothing.
pub spec fn is_opened(
  before: [Question],
  moved: Proposal,
  offset: Size,
  past: Archive,
  after: [Question],
) -> Bool {
  goes_back_to: Size? = if moved.kind is :procedural(stated) and past.find(stated) is some(index) {
    past.records.get(index)?.motion.moved_at
  } else {
    none
  }

  question = Question {
    kind: moved.kind,
    words: moved.words,
    mover: moved.mover,
    moved_at: offset,
    goes_back_to,
  }

  if moved.kind.is_motion() or means_innermost(before, moved.about) {
    after == before + [question]
  } else if before.size > 0 {
    after == before + [Question { ..question, kind: :void_amendment }]
  } else {
    after == before
  }
}

// A proposal is flagged unless all of this holds.
pub spec fn is_properly_moved(before: Meeting, moved: Proposal) -> Bool {
  pending = before.floor.questions
  is_in_turn = moved.kind.is_motion() or means_innermost(pending, moved.about)
  has_its_target = match moved.kind {
    :amendment(_) => pending.last()?.is_debate_closed == false
    :procedural(stated) => procedure.pending_target(stated, pending) is not none
      or before.archive.find(stated) is not none
    else => true
  }

  may_be_meant_otherwise =
    not pending.is_empty() and (moved.resembles_amendment or moved.resembles_setting_aside)
  moved.unclear is none
    and is_in_turn
    and has_its_target
    and not may_be_meant_otherwise
    and if moved.mover is some(mover) { roll.is_here(before.roll.members, mover) }
}
