// Joins a vote that's written as two sentences, as in "Vote: 3 for, 2 against. Carried."
import ./floor { Floor }
import ./meeting { Statement }

// Returns what two neighboring sentences say instead, if they're one vote. The tally's sentence
// takes the whole vote, so neither of the two can be joined again. `before` is the floor as the
// first sentence finds it.
pub fn join(first: Statement, second: Statement, before: Floor) -> (Statement, Statement)? {
  :vote(first_about, first_ballot) = first else return none
  :vote(second_about, second_ballot) = second else return none
  if second_about is not none and second_about != (first_about else before.innermost_degree()) {
    return none
  }

  about = first_about else second_about
  match (first_ballot, second_ballot) {
    (:counted(tally, none), :unanimous(declared) | :uncounted(declared)) =>
      (:vote(about, :counted(tally, declared)), :outcome_of_tally)
    (:unanimous(declared) | :uncounted(declared), :counted(tally, none)) =>
      (:outcome_of_tally, :vote(about, :counted(tally, declared)))
    else => none
  }
}
