// Joins a vote that's written as two sentences, as in "Vote: 3 for, 2 against. Carried."
import ./floor { Floor }
import ./phrases/votes
import ./review { Entry }
import ./sentences { Span, tokenize }

// If the two are one vote, gives all of it to the tally's sentence, so that neither can be joined
// again. `before` is the floor as the first sentence finds it.
pub fn join(edit first: Entry, edit second: Entry, minutes: Str, before: Floor) {
  :vote(first_about, first_ballot) = first.statement else return
  :vote(second_about, second_ballot) = second.statement else return

  // Any sentence parts them, even one that isn't recognized.
  if not tokenize(minutes[first.end..second.start]).is_empty() { return }
  if second_about is not none and second_about != (first_about else before.innermost_degree()) {
    return
  }

  about = first_about else second_about
  match (first_ballot, second_ballot) {
    (:counted(tally, none), :unanimous(declared) | :uncounted(declared)) => {
      first.statement = :vote(about, :counted(tally, declared))
      second.statement = :outcome_of_tally
    }
    (:unanimous(declared) | :uncounted(declared), :counted(tally, none)) => {
      line = minutes[second.start..second.end]
      tokens = tokenize(line)
      first.statement = :outcome_of_tally
      second.statement = :vote(about, votes.declared_ballot(declared, tally, Span { line, tokens }))
    }
    else => {}
  }
}
