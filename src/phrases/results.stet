// Finds a result that's written inside another sentence, as in "…, but it was withdrawn". It's only
// ever flagged, since words alone can't tell it from "that we replace the bell, which was lost".
import ../sentences { Span }
import ./ballots
import ./outcomes { clause_breaks, says_how_question_ended }

// Looks everywhere but in the first clause of the wording, which says what's moved.
pub fn is_in_proposal(sentence: Span, wording_start: Size) -> Bool {
  wording = sentence.from(wording_start)
  is_in(sentence.before(wording_start))
    or is_in(wording.from(wording.up_to(clause_breaks).size()), wording.has("be"))
    or sentence.brackets().any(inside => is_in(inside))
}

// Whether these words give a tally, or say how a question ended.
pub fn is_in(words: Span, has_be: Bool = false) -> Bool {
  says_how_question_ended(words, has_be or words.has("be"))
    or ballots.tally_among(words) is not none
}
