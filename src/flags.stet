// Everything that the clerk can be warned about, and the words for it.
import ./procedure { Procedure }
import ./roll
import ./voting { Outcome }
import ./wording

// A sentence that looks like one of the phrases, but can't be read as it.
pub table Unclear | advice: Str {
  list            | "give each list, such as “Absent: …”, its own line"
  movement        | "give each arrival or departure its own sentence, as in “Lee left at 8.”"
  quorum          | "write the quorum as in “Quorum: 5” or “Quorum: one third of members”"
  threshold       | "write a threshold as in “Motions need two thirds of those present.”"
  proposal        | "begin with the mover, as in “Ruiz moved that …” or “Chen moved to strike …”"
  motion          | "give the wording, as in “Ruiz moved that …”"
  wording_start   | "show where the wording begins, by putting it in quotes straight after “moved”"
  wording_end     | "show where the wording ends, by a single full stop or else by quotes"
  seconder        | "put the wording in quotes, and any seconder in a sentence of their own"
  amendment       | `write strike "…", replace "…" with "…", insert "…" after "…" or add "…"`
  result          | "give the result its own sentence, or if it's part of the wording, put that in quotes"
  withdrawal      | "say just how the question ended, as in “The amendment was withdrawn.”"
  vote            | "write a vote as in “Vote: 5 for, 2 against, 1 abstention.” or “Carried 5-2.”"
  second_result   | "give the result its own sentence, as in “Lost 1-3.” or “The chair gave a casting vote for.”"
  casting_vote    | "write a casting vote as in “The chair gave a casting vote for.”"
}

pub type Flag =
  | unclear(Unclear)
  | attendance(roll.Problem)
  | time_in_list(Text)
  | misfit(wording.Misfit)
  | resembles_amendment
  | resembles_setting_aside
  | debate_closed
  | no_target(Procedure)
  | unknown_category(Text)
  | nothing_pending
  // These are degrees: 0 for a motion, 1 for its amendment, and so on.
  | out_of_turn(named: Size, innermost: Size)
  // This is the innermost motion's verb, or none if it's an ordinary motion.
  | wrong_motion(procedure.Verb?)
  | exceeds_present(total: Size, present: Size)
  | no_quorum(present: Size, quorum: Int)
  | misdeclared(actual: Outcome, ayes_needed: Int)
  | not_unanimous(ayes: Size, noes: Size)
  | no_tie
  | casting_vote_on_another

pub fn question_name(degree: Size) -> Text {
  match degree {
    0 => "motion"
    1 => "amendment"
    2 => "amendment to the amendment"
    else => "amendment at depth {degree}"
  }
}

fn lack_of_target(moved: Procedure) -> Text {
  match moved.aim {
    :unstated | :the_motion => "has no target here"
    :the_amendment(degree) if moved.verb is :close_debate =>
      "has no {question_name(degree)} just beneath it"
    :the_amendment(_) => "can't be aimed at “the amendment”"
    :quoted(words) => "has no single target with “{wording.join(words)}” in it"
  }
}

pub Flag is Shown {
  fn text(self) -> Text {
    match self {
      :unclear(unclear) => "Not understood: {unclear.advice}"
      :attendance(problem) => "{problem}"
      :time_in_list(aside) =>
        "“{aside}” changes no count: write the arrival or departure, as in “Lee left at 8.”"
      :misfit(:missing(phrase)) => "Changes nothing: “{phrase}” isn't in the words that it amends"
      :misfit(:repeated(phrase)) =>
        "Changes nothing: “{phrase}” occurs more than once, so quote more"
      :resembles_amendment =>
        "Looks like an amendment, but is a new motion: to amend, write “moved to strike …”"
      :resembles_setting_aside => "Sets nothing aside, but is a new motion: write “the motion” after the verb if you meant that"
      :debate_closed => "Debate was closed on the question that this amends"
      :no_target(moved) => "Does nothing: a motion to {moved.verb.phrase} {lack_of_target(moved)}"
      :unknown_category(category) => "No threshold is given for {category} motions"
      :nothing_pending => "No question is before the meeting"
      :out_of_turn(named, innermost) if named < innermost =>
        "Out of turn: the {question_name(innermost)} has to be settled first"
      :out_of_turn(_, innermost) =>
        "Out of turn: the question now is the {question_name(innermost)}"
      :wrong_motion(some(verb)) => "Out of turn: the question now is the motion to {verb.phrase}"
      :wrong_motion(none) => "Out of turn: the question now is an ordinary motion"
      :exceeds_present(total, present) => "Too many votes: {total} counted, but {present} present"
      :no_quorum(present, quorum) => "No quorum: {present} present, {quorum} needed"
      :misdeclared(:carried, needed) =>
        "Recorded as lost, but it has the {needed} in favor that it needs"
      :misdeclared(:lost, needed) => "Recorded as carried, but it needs {needed} in favor"
      :not_unanimous(ayes, noes) =>
        "Called unanimous, but it has {ayes} in favor and {noes} against"
      :no_tie =>
        "No tie to break: a casting vote counts only with a tied tally, or straight after one"
      :casting_vote_on_another => "The casting vote counts for nothing: it names another question"
    }
  }
}
