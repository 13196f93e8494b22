// Reads a vote, such as "Vote: 5 for, 2 against." or "The amendment was lost."
import ../floor { Naming }
import ../sentences { Span, vocabulary }
import ../statements { Reason, Statement }
import ../voting { Ballot, CastingVote, Column, Outcome, Tally, Votes }
import ./attendance
import ./casting_votes
import ./fronts
import ./numbers
import ./people
import ./procedures
import ./questions { named_degree, naming, naming_words }
import ./results

// The parts of a tally. A dash joins two numbers, as in "5-2" or "5 votes to 2".
type Item = number(Votes) | label(Column) | dash

// What the words of a sentence amount to, if it's taken as a vote.
type Reading {
  items: List<Item> = [],
  outcomes: List<Outcome> = [],
  is_unanimous: Bool = false,
  has_other_words: Bool = false,
}

const vote_words = vocabulary("vote votes voted voting")
const dashes = vocabulary("- – — to")
const comma = vocabulary(",")
const count_marks = vocabulary(": - – —")
const before_outcome = vocabulary("was is has been then duly not as amended ,")

// What a label can have besides its column, as in "In favor" and "Votes against".
const label_fillers = vocabulary("in votes voted voting members")

const vote_fillers = vocabulary(
  "was were is then therefore duly declared put being taken result on by of with in and , ; : ( )"
    + " show hands voice roll call committee members at am pm a.m p.m"
)

// These fillers can say how a question was decided and by whom, but not what was decided. Each
// is in `vote_fillers` too, since a sentence with any other word is no vote at all.
const voting_methods = vocabulary("put show voice call")
const whole_meeting = vocabulary("committee members")
const phrase_breaks = vocabulary("on by with in at and , ; : ( ) - – —")

table outcome(key: Str) -> Outcome? {
  "carried" or "carries" or "passed" or "passes" or "adopted" or "agreed" or "approved" => :carried
  "lost" or "failed" or "fails" or "defeated" or "rejected" or "fell" => :lost
  else => none
}

table column(key: Str) -> Column? {
  "for" or "favor" or "favour" or "aye" or "ayes" or "yes" or "yeas" => :ayes
  "against" or "opposed" or "no" or "noes" or "nay" or "nays" => :noes
  "abstention" or "abstentions" or "abstain" or "abstained" or "abstaining" => :abstentions
  else => none
}

pub fn is_outcome(key: Str) -> Bool { outcome(key) is not none }

fn has_outcome(words: Span) -> Bool { words.tokens.any(token => is_outcome(token.key)) }

pub fn is_label_word(key: Str) -> Bool { column(key) is not none or label_fillers.has(key) }

// Reads a sentence that's only a count, as "Ayes: 4", "Noes - 1", "For 3" and "2 abstained" are.
pub fn read_count(sentence: Span) -> Statement? {
  if sentence.size() == 2 and sentence.normalized() == "no abstentions" {
    return :count(:abstentions, 0)
  }

  if numbers.count(sentence.key(0)) is some(number) {
    is_abstentions = sentence.from(1).normalized() is "abstained" | "members abstained"
      | "abstention" | "abstentions"
    return if is_abstentions { :count(:abstentions, number) } else { none }
  }

  number = try numbers.count(sentence.last_key())
  words = sentence.before(sentence.size() - 1)
  last = try words.tokens.find_last_where(token => not count_marks.has(token.key))
  [label] =
    words.before(last + 1).tokens.filter(token => not label_fillers.has(token.key)) else return none
  :count(try column(label.key), number)
}

// Tells what follows "Result:" in "Result: for 9, against 2" from "Result: more buses for 2
// routes".
pub fn starts_like_tally(words: Span) -> Bool {
  first = words.tokens.first_where(token => {
    token.kind is :word and not is_label_word(token.key) and not naming_words.has(token.key)
  }) else return false

  numbers.starts_with_number(first.key) or first.key is "unanimous" | "unanimously"
}

pub fn read_vote(sentence: Span) -> Statement? {
  // A tally begins like a time or an item's number, so the whole sentence is tried first. But "With
  // that carried, it carried" isn't one vote.
  (opening, rest) = fronts.cut(sentence, :lead_in)
  has_two_outcomes = has_outcome(opening) and has_outcome(rest)
  for words in [if has_two_outcomes { rest } else { sentence }, rest] {
    if (ballot_on_casting_vote(words) else plain_ballot(words)) is some(ballot) {
      if attendance.has_movement(sentence) { return :unclear(:movement) }

      lead_in = sentence.without_end(words)
      if gives_another_result(lead_in, ballot) { return :unclear(:second_result) }
      if may_add_to(ballot, lead_in) or settles_another(lead_in) or questions.names_two(words) {
        return :unclear(:vote)
      }

      return :vote(naming(words) else lead_in_naming(sentence), ballot)
    }
  }

  if holds_result(sentence) { return :unclear(:second_result) }
  if resembles_vote(sentence) or is_list_of_counts(sentence) { :unclear(:vote) } else { none }
}

// True of "After that failed," and "On Ruiz's casting vote,", and of a tally that isn't the
// ballot's.
fn gives_another_result(lead_in: Span, ballot: Ballot) -> Bool {
  results.is_beside_vote(lead_in)
    or (ballot is :counted(own, _, _)
      and tally_among(lead_in) is some(other)
      and not other.repeats(own))
}

// Whether a sentence that can't be read is a vote with a result in its opening or its brackets.
pub fn holds_result(sentence: Span) -> Bool {
  (lead_in, words) = fronts.cut(sentence, :lead_in)
  ([lead_in] + words.brackets()).any(part => results.is_beside_vote(part))
    and resembles_vote(words.before_bracket())
}

fn plain_ballot(words: Span) -> Ballot? {
  reading = Reading(words)
  if reading.has_other_words or not reading.suggests_vote(words) { return none }
  reading.ballot(words)
}

// In "Carried 2-2 on the chair's casting vote", the outcome tells which side that was given for.
fn ballot_on_casting_vote(words: Span) -> Ballot? {
  tokens = try casting_votes.without_phrase(words)
  some(:counted(written, some(declared), is_unanimous)) =
    plain_ballot(Span { line: words.line, tokens }) else return none
  :counted(
    Tally { ..written, casting_vote: CastingVote { favors: declared } },
    declared,
    is_unanimous,
  )
}

// True of "With 2 abstentions,", and of "After a 9-2 vote," if the ballot has no tally of its own.
fn may_add_to(ballot: Ballot, lead_in: Span) -> Bool {
  items = Reading(lead_in).items
  if items is [:number(0), :label(:noes | :abstentions)] { return false }
  if items.has(:label(:abstentions)) { return true }
  if ballot is :counted(..) { return false }

  for at in 0..items.size {
    if items[at..] is [:number(_), :dash | :label(_), ..] { return true }
  }

  lead_in.tokens.any(token => has_colon_in_figures(token.key) and not is_time(token.key))
}

// True of "After the amendment was lost,", but not of "On the motion that it be approved,".
fn settles_another(lead_in: Span) -> Bool {
  lead_in_naming(lead_in) is none and named_degree(lead_in) is not none and has_outcome(lead_in)
}

// True of "Ayes: 3, Abstentions: 0", which has to be flagged just as it is in two sentences, and of
// "- Noes: 1 (Lee),", which is no count but would leave its vote unchecked.
fn is_list_of_counts(sentence: Span) -> Bool {
  if not sentence.tokens.any(token => column(token.key) is not none) { return false }

  // In "- 2 abstained", the count begins with what looks like an item's number.
  (front, rest) = fronts.cut(sentence, :bullet_or_time)
  are_counts(rest) or (not front.is_empty() and are_counts(sentence.from(front.size() - 1)))
}

fn are_counts(words: Span) -> Bool {
  parts = people.split_list(words)
  not parts.is_empty() and parts.all(part => read_count(part) is not none)
}

// "On the motion to buy a bus, …" names a question, and "After debating the amendment, …" doesn't.
fn lead_in_naming(sentence: Span) -> Naming? {
  if fronts.without(sentence, :bullet_or_time).key(0) != "on" { return none }

  named = try naming(sentence)
  (:motion_to(_), some((verb, rest))) = (named, questions.marked_verb(sentence)) else return named

  // "The motion to defer the audit" is an ordinary one.
  object = rest.up_to(comma)
  if object.is_empty() or procedures.read_aim(verb, object) is not none {
    named
  } else {
    :at_depth(0)
  }
}

pub fn resembles_vote(words: Span) -> Bool { Reading(words).suggests_vote(words) }

// Finds a whole tally among other words, as in "after a 3-1 vote on fares".
pub fn tally_among(words: Span) -> Tally? {
  for tokens in words.tokens.split_where(token => not can_be_in_tally(token.key)) {
    run = Span { line: words.line, tokens }
    reading = Reading(run)
    if reading.suggests_vote(run) and tally(reading.items) is some(found) { return found }
  }

  none
}

fn can_be_in_tally(key: Str) -> Bool {
  numbers.count(key) is not none
    or is_label_word(key)
    or vote_words.has(key)
    or dashes.has(key)
    or vote_fillers.has(key)
}

fn Reading.new(words: Span) -> Reading {
  var reading = Reading {}
  keys = keys_without_names(words)
  for at, key in keys {
    follows_number = at > 0 and numbers.count(keys[at - 1]) is not none
    next = if at + 1 < keys.size { keys[at + 1] } else { "" }
    if numbers.count(key) is some(count) {
      reading.items.push(:number(count))
    } else if key == "no" and not follows_number and column(next) is not none {
      reading.items.push(:number(0))
    } else if column(key) is some(label) {
      reading.items.push(:label(label))
    } else if dashes.has(key) {
      if follows_number and numbers.count(next) is not none { reading.items.push(:dash) }
    } else if outcome(key) is some(stated) {
      reading.outcomes.push_unique(if at > 0 and keys[at - 1] == "not" { :lost } else { stated })
    } else if key is "unanimous" | "unanimously" {
      reading.is_unanimous = true
    } else if not is_filler(key) and not (key == "not" and outcome(next) == :carried) {
      reading.has_other_words = true
    }
  }

  reading
}

fn is_filler(key: Str) -> Bool {
  vote_fillers.has(key) or naming_words.has(key) or is_time(key)
}

fn has_colon_in_figures(key: Str) -> Bool { numbers.starts_with_digit(key) and key.has(':') }

// "9:20" is a time, but "9:2" may be a tally.
fn is_time(key: Str) -> Bool {
  has_colon_in_figures(key)
    and key.cut(':').1 is some(minutes)
    and minutes.get(1) is some('0'..='9')
}

// Leaves out "votes", and an aside that only says who voted, as in "2 against (Lee and Chen)".
fn keys_without_names(words: Span) -> List<Str> {
  var keys = List<Str>(), aside_start: Size? = none
  for at in 0..words.size() {
    key = words.key(at)
    if key == "(" and column(words.key(at - 1)) is not none {
      aside_start = if results.is_beside_vote(words.inside_bracket(at)) { none } else { keys.size }
    }

    if numbers.count(key) is not none or column(key) is not none or outcome(key) is not none {
      aside_start = none
    }

    if not vote_words.has(key) { keys.push(key) }
    if key == ")" and aside_start.take() is some(start) { keys.truncate(start) }
  }

  keys
}

fn Reading.suggests_vote(self, words: Span) -> Bool {
  has_number = @items.any(item => item is :number(_))
  has_score = @items.has(:dash)
  if has_number and @items.has(:label(:ayes)) and @items.has(:label(:noes)) { return true }
  if not @outcomes.is_empty() {
    return has_score
      or not @has_other_words
      or is_outcome_of_question(words)
      or outcome(words.key(0)) is not none
  }

  if vote_words.has(words.key(0)) and words.key(1) == ":" { return true }
  words.find(vote_words) is not none and (has_score or (has_number and not @has_other_words))
}

// True of "The motion to wait failed" and "Councillors rejected the amendment", but not of "Berg
// opposed the motion, as the trial had failed".
fn is_outcome_of_question(words: Span) -> Bool {
  if questions.starts_with_question(fronts.without(words, :lead_in)) { return true }

  for at in 1..words.size() {
    if outcome(words.key(at)) is none { continue }

    subject =
      words.before(at).tokens.find_last_where(token => not before_outcome.has(token.key)) else 0
    if questions.starts_with_question(words.from(subject))
        or questions.starts_with_question(words.from(at + 1)) {
      return true
    }
  }

  false
}

fn Reading.ballot(self, words: Span) -> Ballot? {
  if @outcomes.size > 1 { return none }

  declared = @outcomes.first() else return :counted(try tally(@items), none, @is_unanimous)
  verb = try words.tokens.find_where(token => outcome(token.key) is not none)
  if not @items.is_empty() {
    return declared_ballot(declared, try tally(@items), @is_unanimous, words.from(verb + 1))
  }

  if is_only_talk(words, verb) { return none }
  if @is_unanimous { :unanimous(declared) } else { :uncounted(declared) }
}

// True of "Members agreed to vote", "A roll call was agreed" and "Members agreed with the motion",
// though a vote can have each of their words.
fn is_only_talk(words: Span, verb: Size) -> Bool {
  subject = words.before(verb).after_last(phrase_breaks)
  rest = words.from(verb + 1)
  object = rest.up_to(phrase_breaks)
  (subject.find(voting_methods) is not none
      and named_degree(subject) is none
      and not subject.has("it"))
    or (object.find(voting_methods) else object.find(whole_meeting) else object.find(vote_words))
      is not none
    or (words.key(verb), rest.key(0)) == ("agreed", "with")
}

// Puts an outcome together with its tally, whose numbers are in the order that they were written.
// That's the votes in favor first, except in a defeat "by 4 votes to 1".
pub fn declared_ballot(
  declared: Outcome,
  written: Tally,
  is_unanimous: Bool,
  after_outcome: Span,
) -> Ballot {
  is_defeat = declared is :lost and has_margin(after_outcome)
  :counted(if is_defeat { written.as_defeat() } else { written }, declared, is_unanimous)
}

// Looks for "by N votes to M" or "by N to M".
fn has_margin(words: Span) -> Bool {
  for at in 0..words.size() {
    to = at + if words.key(at + 2) is "vote" | "votes" { 3 } else { 2 }
    if words.key(at) == "by"
        and numbers.count(words.key(at + 1)) is not none
        and words.key(to) == "to"
        and numbers.count(words.key(to + 1)) is not none {
      return true
    }
  }

  false
}

fn tally(items: [Item]) -> Tally? {
  match items {
    [:number(ayes), :dash, :number(noes)] => Tally { ayes, noes }
    [:number(ayes), :dash, :number(noes), :dash, :number(abstentions)]
      | [:number(ayes), :dash, :number(noes), :number(abstentions), :label(:abstentions)] => Tally {
        ayes,
        noes,
        abstentions,
      }
    else => labeled_tally(items)
  }
}

fn labeled_tally(items: [Item]) -> Tally? {
  var counts = Map<Column, Votes>()
  for pair in items.chunks(2) {
    [:number(count), :label(label)] | [:label(label), :number(count)] = pair else return none
    if counts.has(label) { return none }
    counts[label] = count
  }

  tally_of(counts)
}

// Returns none without both the votes for and the votes against.
pub fn tally_of(counts: Map<Column, Votes>) -> Tally? {
  Tally {
    ayes: try counts.get(:ayes),
    noes: try counts.get(:noes),
    abstentions: counts.get(:abstentions),
  }
}
