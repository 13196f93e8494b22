// The words for how a question ended, and whether they're said of a question in some clause.
import ../sentences { Span, vocabulary }
import ../voting { Outcome }
import ./casting_votes
import ./numbers
import ./questions { question_nouns }

// Each of these begins a clause.
pub const clause_breaks =
  vocabulary(", ; : - – — ( [ and but which though although yet after because since")

const openers = vocabulary("as when once with on upon following so however whereupon the")

// A result that's found here is only flagged, so this takes any tense. `before_reason` in
// withdrawals.stet is narrower, since what it reads ends a question.
const auxiliaries = vocabulary("was were is has had been being having")

const adverbs = vocabulary("not then later also therefore")

// These come before the word in "nobody seconded it" and "for want of a seconder".
const lack_of_seconder = vocabulary("no not never nobody no-one without lack want")

const pronouns = vocabulary("it that this they both")

// What can begin the object in "rejected an amendment" and "withdrew her motion".
const before_object = vocabulary("the a an his her their this that")

// Who or what can decide a question, as in "the council agreed" and "the vote failed".
const deciders = vocabulary("members committee council all vote")

const talk = vocabulary("debate debating discussion discussing")
const endings = vocabulary("withdrawn withdrew lapsed died deferred postponed")

// These give a result only with a question after them, as in "the defeat of the amendment".
const actions = vocabulary(
  "adoption approval passage defeat failure loss rejection withdrawal adopting approving carrying"
    + " passing defeating losing rejecting withdrawing"
)

// What can follow "lost" in "lost on a show of hands", but not in "lost property".
const after_result_verb =
  vocabulary("by on in with without after following for to until as when at nem and but")

pub table outcome(key: Str) -> Outcome? {
  "carried" or "carries" or "passed" or "passes" or "adopted" or "agreed" or "approved" => :carried
  "lost" or "failed" or "fails" or "defeated" or "rejected" or "fell" => :lost
  else => none
}

pub fn is_outcome(key: Str) -> Bool { outcome(key) is not none }

pub fn has_outcome(words: Span) -> Bool { words.tokens.any(token => is_outcome(token.key)) }

// Looks at a vote's opening or brackets. A tally there is left to the caller, since it may be the
// vote's own.
pub fn is_beside_vote(words: Span) -> Bool {
  says_how_question_ended(words, words.has("be")) or gives_casting_vote(words)
}

// False of "a debate on the casting vote" and "On the motion to abolish the casting vote".
fn gives_casting_vote(words: Span) -> Bool {
  at = casting_votes.find_mention(words) else return false
  clause = words.before(at).after_last(clause_breaks)
  clause.find(talk) is none
    and not (clause.key(0) == "on" and clause.find(question_nouns) is not none)
}

// A word that may give a result, with what's around it. `before` goes back to where its clause
// begins, which is just after `link`. That's a comma for ", and" and the like.
type Place { link: Str, before: Span, key: Str, after: Span }

// `has_be` says whether the words may have a list such as "be received and adopted".
pub fn says_how_question_ended(words: Span, has_be: Bool) -> Bool {
  var clause: Size = 0, is_named = false
  for at in 0..words.size() {
    key = words.key(at)
    if clause_breaks.has(key) { clause = at + 1 }

    // A name can go on past "and", as in "The motion to buy a tram and a boat was lost".
    is_named =
      is_any_question_noun(key) or (is_named and (key == "and" or not clause_breaks.has(key)))
    if clause > at { continue }

    is_set_off = words.key(clause - 1) == "and" and clause_breaks.has(words.key(clause - 2))
    link = if is_set_off { "," } else { words.key(clause - 1) }
    place = Place { link, before: words.before(at).from(clause), key, after: words.from(at + 1) }
    if place.is_result_by_itself()
        or (place.is_result_verb() and place.is_said_of_question(is_named, has_be)) {
      return true
    }
  }

  false
}

// True of "no seconder", "ruled it out of order" and "the defeat of the amendment".
fn Place.is_result_by_itself(self) -> Bool {
  match @key {
    "unseconded" => true
    "seconded" | "seconder" => @before.find(lack_of_seconder) is not none
    "second" => @before.find(lack_of_seconder) is not none and can_follow_verb(@after)
    "ruled" => @after.normalized().contains("out of order")
    else => actions.has(@key) and starts_with_object(@after.after("of") else @after)
  }
}

fn Place.is_result_verb(self) -> Bool {
  match @key {
    "carried" => @after.key(0) is not "out" | "forward" | "over"

    // Someone who "referred to the motion" or "tabled a motion" didn't set it aside.
    "referred" | "tabled" => @before.is_empty() or is_helper(@before.last_key())
    else => is_outcome(@key) or endings.has(@key)
  }
}

// `is_named` says whether a question is named earlier in the clause.
fn Place.is_said_of_question(self, is_named: Bool, has_be: Bool) -> Bool {
  end = @before.tokens.find_last_where(token => not is_helper(token.key)).map(at => at + 1) else 0
  if @before.key(end - 1) is "be" | "as" { return false }
  if starts_with_object(@after) or @is_counted() { return true }

  subject = @before.before(end).skip(openers)
  if is_any_question_noun(subject.last_key())
      or (subject.size() == 1 and pronouns.has(subject.key(0))) {
    return true
  }

  // Otherwise it may be an adjective, as in "pending and rejected bids" or ", approved in May,".
  has_auxiliary = @before.from(end).find(auxiliaries) is not none
  is_date = @key is "approved" | "adopted" | "agreed" and @after.key(0) == "in"
  if not has_auxiliary and (is_date or not can_follow_verb(@after)) { return false }
  if subject.is_empty() { return has_auxiliary or not (has_be and @is_in_list()) }
  is_named or @link == "which" or deciders.has(subject.last_key()) or @key is "carried" | "defeated"
}

// True of "approved 3-1", "approved by 3 votes to 1" and "unanimously approved".
fn Place.is_counted(self) -> Bool {
  rest = @after.after("by") else @after
  @before.last_key() == "unanimously"
    or rest.key(0) == "unanimously"
    or (numbers.count(rest.key(0)) is not none
      and rest.key(1) is "-" | "–" | "to" | "vote" | "votes")
}

// True of "(be received) and adopted" and "(be read), approved and signed".
fn Place.is_in_list(self) -> Bool {
  (@link, @after.key(0)) is ("and", _) | (",", "and") and @key is not "carried" | "lost"
}

fn is_helper(key: Str) -> Bool {
  auxiliaries.has(key) or adverbs.has(key) or key.ends_with("ly")
}

// Unlike `question_nouns`, this needn't tell which question is meant.
fn is_any_question_noun(key: Str) -> Bool {
  question_nouns.has(key) or key is "question" | "proposal"
}

// Whether a question is the object of the verb before these words. True of "it", "the motion" and
// "Chen's amendment", but not of "with the motion".
fn starts_with_object(words: Span) -> Bool {
  name = words.skip(before_object)
  words.key(0) == "it"
    or (words.key(0) is "that" | "this" and can_follow_verb(words.from(1)))
    or name.key(0) == "vote"
    or is_any_question_noun(name.key(0))
    or is_any_question_noun(name.key(1))
}

fn can_follow_verb(words: Span) -> Bool {
  next = words.tokens.first() else return true
  next.kind is :mark or after_result_verb.has(next.key) or is_helper(next.key)
}
