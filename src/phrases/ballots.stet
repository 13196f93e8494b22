// Takes some words for a vote, and reads its outcome and its tally.
import ../sentences { Span, vocabulary }
import ../voting { Ballot, CastingVote, Outcome, Tally }
import ./casting_votes
import ./fronts
import ./numbers { is_time }
import ./outcomes { outcome }
import ./questions { named_degree, naming_words }
import ./tallies { Item, column, has_margin, is_label_word, tally }

// What the words of a sentence amount to, if it's taken as a vote.
type Reading {
  items: List<Item> = [],
  outcomes: List<Outcome> = [],
  is_unanimous: Bool = false,
  has_other_words: Bool = false,
}

const vote_words = vocabulary("vote votes voted voting")
const dashes = vocabulary("- – — to")
const before_outcome = vocabulary("was is has been then duly not as amended ,")

const vote_fillers = vocabulary(
  "was were is then therefore duly declared put being taken result on by of with in and , ; : ( )"
    + " show hands voice roll call committee members at am pm a.m p.m"
)

// These fillers can say how a question was decided and by whom, but not what was decided. Each
// is in `vote_fillers` too, since a sentence with any other word is no vote at all.
const voting_methods = vocabulary("put show voice call")
const whole_meeting = vocabulary("committee members")

const phrase_breaks = vocabulary("on by with in at and , ; : ( ) - – —")

// Returns none unless every word can be in a vote.
pub fn read_ballot(words: Span) -> Ballot? {
  ballot_on_casting_vote(words) else plain_ballot(words)
}

fn plain_ballot(words: Span) -> Ballot? {
  reading = Reading(words)
  if reading.has_other_words or not reading.suggests_vote(words) { return none }
  reading.ballot(words)
}

// In "Carried 2-2 on the chair's casting vote", the outcome tells which side that was given for.
fn ballot_on_casting_vote(words: Span) -> Ballot? {
  tokens = try casting_votes.without_phrase(words)
  ballot = try plain_ballot(Span { line: words.line, tokens })
  :counted(_, some(declared), _) = ballot else return none
  ballot.with_casting_vote(CastingVote { favors: declared })
}

pub fn resembles_vote(words: Span) -> Bool { Reading(words).suggests_vote(words) }

// The numbers, labels and dashes among these words.
pub fn items_in(words: Span) -> List<Item> { Reading(words).items }

// Finds a whole tally among other words, as in "after a 3-1 vote on fares".
pub fn tally_among(words: Span) -> Tally? {
  for tokens in words.tokens.split_where(token => not can_be_in_tally(token.key)) {
    run = Span { line: words.line, tokens }
    reading = Reading(run)
    if reading.suggests_vote(run) and tally(reading.items) is some(found) { return found }
  }

  none
}

fn can_be_in_tally(key: Str) -> Bool {
  numbers.count(key) is not none
    or is_label_word(key)
    or vote_words.has(key)
    or dashes.has(key)
    or vote_fillers.has(key)
}

fn Reading.new(words: Span) -> Reading {
  var reading = Reading {}
  keys = keys_without_names(words)
  for at, key in keys {
    follows_number = at > 0 and numbers.count(keys[at - 1]) is not none
    next = if at + 1 < keys.size { keys[at + 1] } else { "" }
    if numbers.count(key) is some(count) {
      reading.items.push(:number(count))
    } else if key == "no" and not follows_number and column(next) is not none {
      reading.items.push(:number(0))
    } else if column(key) is some(label) {
      reading.items.push(:label(label))
    } else if dashes.has(key) {
      if follows_number and numbers.count(next) is not none { reading.items.push(:dash) }
    } else if outcome(key) is some(stated) {
      reading.outcomes.push_unique(if at > 0 and keys[at - 1] == "not" { :lost } else { stated })
    } else if key is "unanimous" | "unanimously" {
      reading.is_unanimous = true
    } else if not is_filler(key) and not (key == "not" and outcome(next) == :carried) {
      reading.has_other_words = true
    }
  }

  reading
}

fn is_filler(key: Str) -> Bool {
  vote_fillers.has(key) or naming_words.has(key) or is_time(key)
}

// Leaves out "votes", and an aside that only says who voted, as in "2 against (Lee and Chen)".
fn keys_without_names(words: Span) -> List<Str> {
  var keys = List<Str>(), aside_start: Size? = none
  for at in 0..words.size() {
    key = words.key(at)
    if key == "(" and column(words.key(at - 1)) is not none {
      aside_start = if outcomes.is_beside_vote(words.inside_bracket(at)) { none } else { keys.size }
    }

    if numbers.count(key) is not none or column(key) is not none or outcome(key) is not none {
      aside_start = none
    }

    if not vote_words.has(key) { keys.push(key) }
    if key == ")" and aside_start.take() is some(start) { keys.truncate(start) }
  }

  keys
}

fn Reading.suggests_vote(self, words: Span) -> Bool {
  has_number = @items.any(item => item is :number(_))
  has_score = @items.has(:dash)
  if has_number and @items.has(:label(:ayes)) and @items.has(:label(:noes)) { return true }
  if not @outcomes.is_empty() {
    return has_score
      or not @has_other_words
      or is_outcome_of_question(words)
      or outcome(words.key(0)) is not none
  }

  if vote_words.has(words.key(0)) and words.key(1) == ":" { return true }
  words.find(vote_words) is not none and (has_score or (has_number and not @has_other_words))
}

// True of "The motion to wait failed" and "Councillors rejected the amendment", but not of "Berg
// opposed the motion, as the trial had failed".
fn is_outcome_of_question(words: Span) -> Bool {
  if questions.starts_with_question(fronts.without(words, :lead_in)) { return true }

  for at in 1..words.size() {
    if outcome(words.key(at)) is none { continue }

    subject =
      words.before(at).tokens.find_last_where(token => not before_outcome.has(token.key)) else 0
    if questions.starts_with_question(words.from(subject))
        or questions.starts_with_question(words.from(at + 1)) {
      return true
    }
  }

  false
}

fn Reading.ballot(self, words: Span) -> Ballot? {
  if @outcomes.size > 1 { return none }

  declared = @outcomes.first() else return :counted(try tally(@items), none, @is_unanimous)
  verb = try words.tokens.find_where(token => outcome(token.key) is not none)
  if not @items.is_empty() {
    // The votes in favor are written first, except in a defeat "by 4 votes to 1".
    written = try tally(@items)
    is_defeat = declared is :lost and has_margin(words.from(verb + 1))
    return :counted(if is_defeat { written.as_defeat() } else { written }, declared, @is_unanimous)
  }

  if is_only_talk(words, verb) { return none }
  if @is_unanimous { :unanimous(declared) } else { :uncounted(declared) }
}

// True of "Members agreed to vote", "A roll call was agreed" and "Members agreed with the motion",
// though a vote can have each of their words.
fn is_only_talk(words: Span, verb: Size) -> Bool {
  subject = words.before(verb).after_last(phrase_breaks)
  rest = words.from(verb + 1)
  object = rest.up_to(phrase_breaks)
  (subject.find(voting_methods) is not none
      and named_degree(subject) is none
      and not subject.has("it"))
    or (object.find(voting_methods) else object.find(whole_meeting) else object.find(vote_words))
      is not none
    or (words.key(verb), rest.key(0)) == ("agreed", "with")
}
