// Reads a vote, such as "Vote: 5 for, 2 against." or "The amendment was lost."
import ../sentences { Span }
import ../statements { Statement }
import ../voting { Ballot }
import ./attendance
import ./ballots { read_ballot, resembles_vote }
import ./counts { is_list_of_counts }
import ./fronts
import ./outcomes { has_outcome }
import ./questions
import ./results

pub fn read_vote(sentence: Span) -> Statement? {
  (lead_in, words, ballot) = find_ballot(sentence) else return read_near_miss(sentence)
  if attendance.has_movement(sentence) { return :unclear(:movement) }
  if results.doubt_in_lead_in(lead_in, ballot) is some(doubt) { return :unclear(doubt) }
  if questions.names_two(words) { return :unclear(:vote) }
  :vote(questions.naming(words) else questions.lead_in_naming(sentence), ballot)
}

// Returns any lead-in, the words of the vote itself, and what they say.
fn find_ballot(sentence: Span) -> (Span, Span, Ballot)? {
  (lead_in, rest) = fronts.cut(sentence, :lead_in)

  // A tally begins like a time or an item's number, so what looks like a lead-in may be part of the
  // vote. But "With that carried, it carried" isn't one vote.
  may_be_whole = not lead_in.is_empty() and not (has_outcome(lead_in) and has_outcome(rest))
  if may_be_whole and read_ballot(sentence) is some(ballot) {
    return (sentence.before(0), sentence, ballot)
  }

  (lead_in, rest, try read_ballot(rest))
}

// Flags what looks like a vote, but can't be read as one.
fn read_near_miss(sentence: Span) -> Statement? {
  if results.is_beside_unread_vote(sentence) { return :unclear(:second_result) }
  if resembles_vote(sentence) or is_list_of_counts(sentence) { :unclear(:vote) } else { none }
}
