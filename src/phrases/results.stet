// Finds a result that's written inside another sentence, as in "…, but it was withdrawn". It's only
// ever flagged, since words alone can't tell it from "that we replace the bell, which was lost".
import ../sentences { Span, vocabulary }
import ./casting_votes
import ./numbers
import ./questions
import ./votes

// Each of these begins a clause.
const breaks = vocabulary(", ; : - – — ( [ and but which though although yet after because since")
const openers = vocabulary("as when once with on upon following so however whereupon the")

const auxiliaries = vocabulary("was were is has had been being having")
const adverbs = vocabulary("not then later also therefore")
const pronouns = vocabulary("it that this they both")
const determiners = vocabulary("the a an his her their this that")
const voters = vocabulary("members committee council all vote")
const talk = vocabulary("debate debating discussion discussing")
const before_second = vocabulary("of a one been being")

const endings = vocabulary("withdrawn withdrew lapsed died deferred postponed")
const nouns = vocabulary("adoption approval passage defeat failure loss rejection withdrawal")

// What can follow "lost" in "lost on a show of hands", but not in "lost property".
const manners = vocabulary("by on with without after for to until as when at nem and but")

// Looks everywhere but in the first clause of the wording, which says what's moved.
pub fn is_in_proposal(sentence: Span, wording_start: Size) -> Bool {
  wording = sentence.from(wording_start)
  is_in(sentence.before(wording_start))
    or is_in(wording, start: wording.up_to(breaks).size())
    or sentence.brackets().any(inside => is_in(inside))
}

// Looks at a vote's opening or brackets. A tally there is left to the caller, since it may be the
// vote's own.
pub fn is_beside_vote(words: Span) -> Bool { is_in_words(words, 0) or gives_casting_vote(words) }

// False of "a debate on the casting vote" and "the motion to abolish the casting vote".
fn gives_casting_vote(words: Span) -> Bool {
  at = casting_votes.find_mention(words) else return false
  not words.before(at).after_last(breaks).tokens.any(token => {
    talk.has(token.key) or (is_question(token.key) and words.key(0) == "on")
  })
}

pub fn is_in(words: Span, start: Size = 0) -> Bool {
  is_in_words(words, start) or votes.tally_among(words.from(start)) is not none
}

// Whether the words from `start` on say that a question carried, was lost or ended without a vote.
fn is_in_words(words: Span, start: Size) -> Bool {
  var clause = start, is_named = false
  for at in start..words.size() {
    key = words.key(at)
    if breaks.has(key) {
      clause = at + 1

      // "The motion to buy a tram and a boat was lost."
      if key != "and" { is_named = false }
    } else if is_question(key) {
      is_named = true
    } else if is_result_by_itself(words, at)
        or (is_result_verb(words, at) and is_said_of_question(words, clause, at, is_named)) {
      return true
    }
  }

  false
}

// True of "no seconder", "ruled it out of order" and "the defeat of the amendment".
fn is_result_by_itself(words: Span, at: Size) -> Bool {
  rest = words.from(at + 1)
  match words.key(at) {
    "no" | "not" | "never" | "nobody" | "no-one" | "without" | "lack" | "want" =>
      rest.skip(before_second).key(0) is "second" | "seconded" | "seconder"
    "out" => rest.after("of order") is not none and words.before(at).has("ruled")
    else => nouns.has(words.key(at)) and rest.key(0) == "of" and starts_with_object(rest.from(1))
  }
}

fn is_result_verb(words: Span, at: Size) -> Bool {
  (previous, key, next) = (words.key(at - 1), words.key(at), words.key(at + 1))
  match key {
    "carried" => next is not "out" | "forward" | "over"

    // Someone who "referred to the motion" or "tabled a motion" didn't set it aside.
    "referred" | "tabled" => is_helper(previous) or breaks.has(previous) or previous == ""
    else => votes.is_outcome(key) or endings.has(key)
  }
}

fn is_helper(key: Str) -> Bool {
  auxiliaries.has(key) or adverbs.has(key) or key.ends_with("ly")
}

// The verb is at `at`, in the clause that begins at `clause`. `is_named` says whether a motion or
// an amendment comes before it.
fn is_said_of_question(words: Span, clause: Size, at: Size, is_named: Bool) -> Bool {
  before = words.before(at).from(clause)
  end = before.tokens.find_last_where(token => not is_helper(token.key)).map(last => last + 1)
    else 0
  if before.key(end - 1) is "be" | "as" { return false }

  (subject, rest) = (before.before(end).skip(openers), words.from(at + 1))
  has_auxiliary = before.from(end).find(auxiliaries) is not none
  if starts_with_object(rest) or is_counted(words, at) { return true }
  if subject.size() == 1 and pronouns.has(subject.key(0)) { return true }
  if subject.is_empty() and (has_auxiliary or words.key(clause - 1) == "which") { return true }
  if not has_auxiliary and not can_follow_verb(rest) { return false }
  if subject.is_empty() { return not is_in_list_after_be(words, clause, at) }
  is_named or voters.has(subject.last_key()) or words.key(at) is "carried" | "defeated"
}

// True of "it", "the motion" and "Chen's amendment", but not of "with the motion".
fn starts_with_object(words: Span) -> Bool {
  name = words.skip(determiners)
  words.key(0) is "it"
    or (words.key(0) is "that" | "this" and can_follow_verb(words.from(1)))
    or name.before(min(name.size(), 2)).tokens.any(token => is_question(token.key))
}

fn is_question(key: Str) -> Bool { questions.nouns.has(key) or key is "question" | "proposal" }

// True of "approved 3-1", "approved by 3 votes to 1" and "unanimously approved".
fn is_counted(words: Span, verb: Size) -> Bool {
  at = verb + if words.key(verb + 1) == "by" { 2 } else { 1 }
  words.key(verb - 1) == "unanimously"
    or words.key(at) == "unanimously"
    or (numbers.count(words.key(at)) is not none
      and words.key(at + 1) is "-" | "–" | "to" | "vote" | "votes")
}

fn can_follow_verb(words: Span) -> Bool {
  next = words.tokens.first() else return true
  next.kind is :mark or manners.has(next.key) or is_helper(next.key)
}

// True of "be received and adopted" and "be read, approved and signed".
fn is_in_list_after_be(words: Span, clause: Size, at: Size) -> Bool {
  (words.key(clause - 1) == "and" or (words.key(clause - 1), words.key(at + 1)) == (",", "and"))
    and words.key(at) is not "carried" | "lost"
    and words.before(clause).has("be")
}
