// What comes of a statement: its flags, and how any question left the floor.
import ./archive
import ./flags { Flag }
import ./floor { Question }
import ./procedure { Verb }
import ./statements { Reason }
import ./voting { Ballot, Verdict }

pub data Vote { ballot: Ballot, verdict: Verdict }
pub type Fate = voted(Vote) | dropped(Reason) | set_aside(Verb)
pub data Settlement { question: Question, degree: Size, fate: Fate }

pub data Effect { flags: List<Flag> = [], settlement: Settlement? = none }

pub fn Settlement.has_carried(self) -> Bool {
  @fate is :voted(vote) and vote.verdict.outcome is :carried
}

pub fn Settlement.takes_procedural_effect(self) -> Bool {
  claim result
    == (@question.kind is :procedural(_)
      and @fate is :voted(vote)
      and vote.verdict.outcome is :carried)

  @question.kind is :procedural(_) and @has_carried()
}

// Returns none for a question that can never come back.
pub fn Settlement.archived_as(self) -> archive.State? {
  if @question.kind is not :motion(_) { return none }

  match @fate {
    :voted(vote) => :voted(vote)
    :set_aside(verb) => :set_aside(:declaration(verb), [])
    :dropped(_) => none
  }
}
