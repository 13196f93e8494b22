// Recognizes the sentences that matter. One that comes close to a phrase but can't be read is
// reported as unclear, because passing over it would silently change every later count.
import ../sentences { Span }
import ../statements { Statement }
import ./attendance
import ./casting_votes
import ./counts
import ./fronts
import ./motions
import ./questions
import ./synonyms
import ./thresholds
import ./votes
import ./withdrawals

// "Note:" is the clerk's way to keep the rest of a line from being read.
pub fn is_note(sentence: Span) -> Bool {
  fronts.without(sentence, :paragraph_number).after("note :") is not none
}

// Returns none for ordinary prose.
pub fn recognize(sentence: Span) -> Statement? {
  claim result is not some(:joined(_))

  words = fronts.without(sentence, :paragraph_number)
  tokens = synonyms.respelled(words) else return read_phrase(words)
  read_phrase(Span { line: words.line, tokens })
}

// The first reader that knows the sentence has it, so the order matters:
// - A list's entries and a proposal's wording can hold any other phrase, so those two come first.
// - "Failed for lack of a second" and "Ayes: 4" would be flagged as votes that can't be read, and
//   "Amendment: carried 3-1" as a threshold. So an ending and a count come before a vote, and a
//   vote before a rule.
// - A movement would drop whatever else its sentence says, so it comes after all of those. An
//   ending or a vote flags a movement in its own sentence.
// - Near misses of a proposal or an ending come next, or "Lee left when the motion lapsed" would
//   move nobody.
// - A casting vote is last, since any sentence above can have those words in it.
fn read_phrase(sentence: Span) -> Statement? {
  words = sentence.without_stop()
  marked = questions.with_verbs_marked(words)
  named = if marked is some(tokens) { Span { line: words.line, tokens } } else { words }
  attendance.read_list(words)
    else motions.read_proposal(sentence)
    else withdrawals.read_dropped(named)
    else counts.read_count(words)
    else votes.read_vote(named)
    else thresholds.read_quorum(words)
    else thresholds.read_threshold(words)
    else attendance.read_movement(words)
    else motions.read_near_miss(words)
    else withdrawals.read_near_miss(named)
    else casting_votes.read_casting_vote(named)
    else casting_votes.read_near_miss(words)
}
