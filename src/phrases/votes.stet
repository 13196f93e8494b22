// Reads a vote, such as "Vote: 5 for, 2 against." or "The amendment was lost."
import ../floor { Naming }
import ../sentences { Span, vocabulary }
import ../statements { Statement }
import ../voting { Ballot }
import ./attendance
import ./ballots { resembles_vote, tally_among }
import ./counts { is_list_of_counts }
import ./fronts
import ./numbers { has_colon_in_figures, is_time }
import ./outcomes { has_outcome }
import ./procedures
import ./questions { named_degree, naming }

const comma = vocabulary(",")

pub fn read_vote(sentence: Span) -> Statement? {
  // A tally begins like a time or an item's number, so the whole sentence is tried first. But "With
  // that carried, it carried" isn't one vote.
  (opening, rest) = fronts.cut(sentence, :lead_in)
  has_two_outcomes = has_outcome(opening) and has_outcome(rest)
  for words in [if has_two_outcomes { rest } else { sentence }, rest] {
    if ballots.read_ballot(words) is some(ballot) {
      if attendance.has_movement(sentence) { return :unclear(:movement) }

      lead_in = sentence.without_end(words)
      if gives_another_result(lead_in, ballot) { return :unclear(:second_result) }
      if may_add_to(ballot, lead_in) or settles_another(lead_in) or questions.names_two(words) {
        return :unclear(:vote)
      }

      return :vote(naming(words) else lead_in_naming(sentence), ballot)
    }
  }

  if holds_result(sentence) { return :unclear(:second_result) }
  if resembles_vote(sentence) or is_list_of_counts(sentence) { :unclear(:vote) } else { none }
}

// True of "After that failed," and "On Ruiz's casting vote,", and of a tally that isn't the
// ballot's.
fn gives_another_result(lead_in: Span, ballot: Ballot) -> Bool {
  outcomes.is_beside_vote(lead_in)
    or (ballot is :counted(own, _, _)
      and tally_among(lead_in) is some(other)
      and not other.repeats(own))
}

// Whether a sentence that can't be read is a vote with a result in its opening or its brackets.
pub fn holds_result(sentence: Span) -> Bool {
  (lead_in, words) = fronts.cut(sentence, :lead_in)
  ([lead_in] + words.brackets()).any(part => outcomes.is_beside_vote(part))
    and resembles_vote(words.before_bracket())
}

// True of "With 2 abstentions,", and of "After a 9-2 vote," if the ballot has no tally of its own.
fn may_add_to(ballot: Ballot, lead_in: Span) -> Bool {
  items = ballots.items_in(lead_in)
  if items is [:number(0), :label(:noes | :abstentions)] { return false }
  if items.has(:label(:abstentions)) { return true }
  if ballot is :counted(..) { return false }

  for at in 0..items.size {
    if items[at..] is [:number(_), :dash | :label(_), ..] { return true }
  }

  lead_in.tokens.any(token => has_colon_in_figures(token.key) and not is_time(token.key))
}

// True of "After the amendment was lost,", but not of "On the motion that it be approved,".
fn settles_another(lead_in: Span) -> Bool {
  lead_in_naming(lead_in) is none and named_degree(lead_in) is not none and has_outcome(lead_in)
}

// "On the motion to buy a bus, …" names a question, and "After debating the amendment, …" doesn't.
fn lead_in_naming(sentence: Span) -> Naming? {
  if fronts.without(sentence, :bullet_or_time).key(0) != "on" { return none }

  named = try naming(sentence)
  (:motion_to(_), some((verb, rest))) = (named, questions.marked_verb(sentence)) else return named

  // "The motion to defer the audit" is an ordinary one.
  object = rest.up_to(comma)
  if object.is_empty() or procedures.read_aim(verb, object) is not none {
    named
  } else {
    :at_depth(0)
  }
}
