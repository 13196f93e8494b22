// What a vote does to the meeting, and what it's checked for.
part of meeting

fn Meeting.vote(edit self, about: Naming?, ballot: Ballot, offset: Size) -> Effect {
  house = @house()
  threshold = @orders.threshold(@floor.questions.last()?.kind else :motion(""))
  verdict = voting.judge(as_taken(ballot, @floor), threshold, house)

  // Attendance is checked even for a vote that's out of turn, and so settles nothing.
  var raised = List<Flag>()
  if verdict.exceeds_present and ballot is :counted(tally, _, _) {
    raised.push(:exceeds_present(tally.total(), house.present))
  }

  if verdict.lacks_quorum { raised.push(:no_quorum(house.present, house.quorum)) }
  if ballot is :counted(tally, _, true) and min(tally.ayes, tally.noes) > 0 {
    raised.push(:not_unanimous(tally.ayes, tally.noes))
  }

  if ballot is :counted(tally, _, _) and tally.casting_vote is not none {
    if not tally.is_tied() {
      raised.push(:no_tie)
    } else if verdict.tie_broken_for is none and @floor.is_in_turn(about) {
      raised.push(:casting_vote_on_another)
    }
  }

  if @floor.is_in_turn(about) {
    if verdict.is_misdeclared {
      raised.push(:misdeclared(verdict.outcome, verdict.ayes_needed))
    }

    if @defect() is some(defect) { raised.push(defect) }
    if @lost_target() is some(moved) { raised.push(:no_target(moved)) }
  }

  var effect = @settle(about, :voted(Vote { ballot, verdict }), offset)
  effect.flags += raised
  effect
}

// Leaves out a casting vote that names any question but the innermost.
pub fn as_taken(ballot: Ballot, pending: Floor) -> Ballot {
  claim match ballot {
    :counted(tally, declared, is_unanimous)
      if not means_innermost(pending.questions, tally.casting_vote?.about) =>
        result == :counted(Tally { ..tally, casting_vote: none }, declared, is_unanimous)
    else => result == ballot
  }

  is_misnamed = ballot is :counted(tally, _, _)
    and tally.casting_vote is some(given)
    and not pending.is_in_turn(given.about)
  if is_misnamed { ballot.with_casting_vote(none) } else { ballot }
}

// Returns the innermost question's procedure, if it had a target when it was moved and now has
// none.
fn Meeting.lost_target(self) -> Procedure? {
  question = try @floor.questions.last()
  :procedural(moved) = question.kind else return none
  if question.goes_back_to is not none and @archive.target(question) is none { moved } else { none }
}

// All that's claimed of a vote. Its numbers are checked even if it's out of turn.
pub spec fn is_voted_on(
  before: Meeting,
  about: Naming?,
  ballot: Ballot,
  effect: Effect,
  after: Floor,
) -> Bool {
  is_ended_in_turn(before.floor, about, effect, after)
    and is_checked(ballot, before.house(), effect.flags)
    and is_on_record(before, ballot, effect)
    and (is_fit_for_a_vote(before, effect.settlement) or not effect.flags.is_empty())
}

// The flags about a vote's numbers are raised exactly when they're due, and hold the real numbers.
pub spec fn is_checked(ballot: Ballot, house: House, raised: [Flag]) -> Bool {
  is_excessive = ballot is :counted(tally, _, _)
    and tally.ayes + tally.noes + (tally.abstentions else 0) > house.present
  is_divided = ballot is :counted(tally, _, true) and tally.ayes > 0 and tally.noes > 0
  lacks_tie =
    ballot is :counted(tally, _, _) and tally.casting_vote is not none and tally.ayes != tally.noes
  raised.any(flag => flag is :exceeds_present(..)) == is_excessive
    and raised.any(flag => flag is :no_tie) == lacks_tie
    and raised.any(flag => flag is :not_unanimous(..)) == is_divided
    and raised.any(flag => flag is :no_quorum(..)) == (house.present < house.quorum)
    and every flag in raised {
      match flag {
        :exceeds_present(total, present) =>
          present == house.present and ballot is :counted(tally, _, _) and total == tally.total()
        :no_quorum(present, quorum) => present == house.present and quorum == house.quorum
        :not_unanimous(ayes, noes) =>
          ballot is :counted(tally, _, _) and ayes == tally.ayes and noes == tally.noes
        else => true
      }
    }
}

// The vote on record is the one that was taken, judged by the threshold for that question and those
// now present. It's flagged exactly when the clerk wrote another outcome, and exactly when a
// casting vote on a tie names another question.
pub spec fn is_on_record(before: Meeting, ballot: Ballot, effect: Effect) -> Bool {
  settlement = effect.settlement else return true
  :voted(vote) = settlement.fate else return false
  threshold = before.orders.threshold(settlement.question.kind)
  names_another = ballot is :counted(tally, _, _)
    and tally.ayes == tally.noes
    and tally.casting_vote is some(given)
    and not means_innermost(before.floor.questions, given.about)
  vote.ballot == ballot
    and vote.verdict == voting.judge(as_taken(ballot, before.floor), threshold, before.house())
    and effect.flags.any(flag => flag is :misdeclared(..)) == vote.verdict.is_misdeclared
    and effect.flags.any(flag => flag is :casting_vote_on_another) == names_another
}

// A vote is flagged unless an amendment can be applied, a motion of a special kind has its own
// threshold, and a motion that goes back to another still has its target.
pub spec fn is_fit_for_a_vote(before: Meeting, settled: Settlement?) -> Bool {
  fits = if before.floor.questions is [.., target, innermost]
      and innermost.kind is :amendment(action) {
    wording.fits(target.words, action, innermost.words)
  } else {
    true
  }

  question = settled?.question else return fits
  fits and match question.kind {
    :motion(category) => category.is_empty() or before.orders.by_category.has(category)
    :procedural(_) => question.goes_back_to is none or before.archive.target(question) is not none
    else => true
  }
}
