// Finds a result that's written inside another sentence, as in "…, but it was withdrawn". It's only
// ever flagged, since words alone can't tell it from "that we replace the bell, which was lost".
import ../flags { Unclear }
import ../sentences { Span }
import ../voting { Ballot }
import ./ballots
import ./fronts
import ./numbers { has_colon_in_figures, is_time }
import ./outcomes { clause_breaks, has_outcome, says_how_question_ended }
import ./questions { lead_in_naming, named_degree }

// Looks everywhere but in the first clause of the wording, which says what's moved.
pub fn is_in_proposal(sentence: Span, wording_start: Size) -> Bool {
  wording = sentence.from(wording_start)
  is_in(sentence.before(wording_start))
    or is_in(wording.from(wording.up_to(clause_breaks).size()), wording.has("be"))
    or sentence.brackets().any(inside => is_in(inside))
}

// Whether these words give a tally, or say how a question ended.
pub fn is_in(words: Span, has_be: Bool = false) -> Bool {
  says_how_question_ended(words, has_be or words.has("be"))
    or ballots.tally_among(words) is not none
}

// Says why a vote can't be taken, if its lead-in holds another result or more of this one.
pub fn doubt_in_lead_in(lead_in: Span, ballot: Ballot) -> Unclear? {
  // "After that failed," and "On Ruiz's casting vote,".
  if outcomes.is_beside_vote(lead_in) { return :second_result }

  // "After a 9-2 vote, carried 3-1".
  if ballot is :counted(own, _, _)
      and ballots.tally_among(lead_in) is some(other)
      and not other.repeats(own) {
    return :second_result
  }

  // Any other outcome beside a question's name may be that question's, as even "After an amendment
  // on lost property," is taken to be. "On the motion that it be approved," only names this vote's.
  may_settle_another =
    has_outcome(lead_in) and named_degree(lead_in) is not none and lead_in_naming(lead_in) is none
  if may_settle_another or may_add_to(ballot, lead_in) { :vote } else { none }
}

// True of "With 2 abstentions,", and of "After a 9-2 vote," if the ballot has no tally of its own.
fn may_add_to(ballot: Ballot, lead_in: Span) -> Bool {
  items = ballots.items_in(lead_in)
  if items is [:number(0), :label(:noes | :abstentions)] { return false }
  if items.has(:label(:abstentions)) { return true }
  if ballot is :counted(..) { return false }

  for at in 0..items.size {
    if items[at..] is [:number(_), :dash | :label(_), ..] { return true }
  }

  lead_in.tokens.any(token => has_colon_in_figures(token.key) and not is_time(token.key))
}

// Whether a sentence that can't be read is a vote with a result in its lead-in or its brackets.
pub fn is_beside_unread_vote(sentence: Span) -> Bool {
  (lead_in, words) = fronts.cut(sentence, :lead_in)
  ([lead_in] + words.brackets()).any(part => outcomes.is_beside_vote(part))
    and ballots.resembles_vote(words.before_bracket())
}
