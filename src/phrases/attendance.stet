// Reads "Present: …", "Ruiz arrived." and "Chen and Lee left at 8."
import ../roll { Heading, Movement }
import ../sentences { Span, is_capitalized, is_initials, tokenize, vocabulary }
import ../statements { Statement }
import ./fronts
import ./numbers
import ./people

const heading_ends = vocabulary("present absent apologies absence regrets excused attendance")
const parentheses = vocabulary("( )")
const places = vocabulary("meeting room chamber hall building call session")
const prepositions = vocabulary("to from in with of")
const noun_ends = vocabulary("as but following having just on prior so until whilst without")
const doubtful_verbs = vocabulary("excused exited")

// These make "excused" passive. Several members can be excused, so the plurals are here.
const before_excused = vocabulary("was were is are been")

// These begin what someone left or returned to. "Its" and "item" are here for "left its report" and
// "returned to item 4", which are prose.
const object_openers = vocabulary("the a an his her their its it this that item")

const circumstances = vocabulary(
  ", ; ( - – — at about around early late before after during for and again briefly shortly"
    + " while when owing due because by via online remotely"
)

const phrase_ends = circumstances.union(prepositions).union(noun_ends)

table heading(words: Str) -> Heading? {
  "members"                    => :members
  "present" or "members present" or "roll call" => :present
  "absent" or "members absent" => :absent
  "apologies" or "apologies for absence" or "regrets" => :apologies
  else                         => none
}

table movement(verb: Str, next: Str) -> Movement? {
  "arrived" or "returned" or "joined" or "rejoined" or "entered" | _ => :arrived
  "arrives"                        | _                               => :arrived
  "came"                           | "in" or "back"                  => :arrived
  "left" or "leaves" or "departed" | _                               => :left
  "stepped"                        | "out"                           => :left
  "withdrew"                       | "from" or "at" or ""            => :left
  _                                | _                               => none
}

pub fn read_list(sentence: Span) -> Statement? {
  words = fronts.without(sentence, :bullet)
  colon = try words.tokens.find_where(token => token.key == ":")
  kind = try heading(words.before(colon).normalized())
  list = words.from(colon + 1)
  if has_heading(list) { return :unclear(:list) }

  entries = people.split_list(list)
  names: List<Text> = if says_nobody(entries) { [] } else { people.listed(entries) }
  :list(kind, names, if kind is :present { times_in(list) } else { [] })
}

fn has_heading(list: Span) -> Bool {
  for at in 1..list.size() {
    if heading_ends.has(list.key(at - 1)) and list.key(at) == ":" { return true }
  }

  false
}

fn says_nobody(entries: [Span]) -> Bool {
  entry = entries.first() else return false
  at = entry.tokens.find_where(token => token.kind is :word) else return false
  (entry.key(at), entry.key(at + 1)) is ("none" | "nil", _) | ("no", "apologies")
    or (entries.size == 1 and entry.normalized() == "n / a")
}

// Returns each aside such as "(from 7:30)" or "(until item 4)", as far as any other parenthesis.
fn times_in(list: Span) -> List<Text> {
  var times = List<Text>()
  for at in 1..list.size() {
    if (list.key(at - 1), list.key(at)) is ("(", "from" | "until") {
      times.push("({list.from(at).up_to(parentheses).written()})")
    }
  }

  times
}

// Whether these words say that someone came or went, or may have.
pub fn has_movement(words: Span) -> Bool {
  find_movement(words) is not none or not maybe_gone(words).is_empty()
}

fn find_movement(sentence: Span) -> (Size, Movement)? {
  for at in 0..sentence.size() {
    if movement(sentence.key(at), sentence.key(at + 1)) is some(found) { return (at, found) }
  }

  none
}

pub fn read_movement(sentence: Span) -> Statement? {
  found = read_plain_movement(sentence)
  names = maybe_gone(sentence)

  // "Lee was excused and left" leaves no doubt.
  is_gone = found is some(:movement(:left, moved, _)) and moved == names
  if names.is_empty() or is_gone { found } else { :unclear(:movement) }
}

// Returns who "exited" or "was excused". That may be from the room, or only from a vote.
fn maybe_gone(sentence: Span) -> List<Text> {
  verb = sentence.find(doubtful_verbs) else return []
  if sentence.key(verb) == "exited" {
    return if is_prose(sentence.from(verb + 1)) {
      []
    } else {
      people.subjects(sentence.before(verb))
    }
  }

  subject = people.without_adverbs(sentence.before(verb))
  is_passive =
    before_excused.has(subject.last_key()) and subject.key(subject.size() - 2) != "having"
  if is_passive { people.subjects(subject.before(subject.size() - 1)) } else { [] }
}

fn read_plain_movement(sentence: Span) -> Statement? {
  (verb, direction) = try find_movement(sentence)
  names = people.subjects(sentence.before(verb))
  if names.is_empty() { return none }

  rest = sentence.from(verb + if sentence.key(verb) is "came" | "stepped" { 2 } else { 1 })
  object = rest.skip(prepositions)
  noun = noun_phrase(object.skip(object_openers))
  is_the_room = object.key(0) != "a"
    and places.has(noun.key(0))
    and noun.skip(places).tokens.all(adverb => adverb.key.ends_with("ly"))
  is_about_the_room = rest.is_empty()
    or circumstances.has(rest.key(0))
    or numbers.starts_with_digit(rest.key(0))
    or is_the_room
    or (direction is :left and rest.key(0) == "to")

  if find_movement(rest) is not none { return :unclear(:movement) }
  if is_about_the_room {
    return :movement(direction, names, other_words(sentence, names))
  }

  if is_prose(rest) { none } else { :unclear(:movement) }
}

// Returns each word that could name someone, besides the names of those who move.
fn other_words(sentence: Span, moved: [Text]) -> List<Text> {
  var unseen = moved.flat_map(name => tokenize(name).map(token => token.key)), others = List<Text>()
  for at, token in sentence.tokens {
    if unseen.find(token.key) is some(index) {
      _ = unseen.swap_remove(index)
    } else if token.kind is :word and may_be_name(sentence, at) {
      others.push(without_possessive(sentence.line[token.start..token.end]))
    }
  }

  others
}

fn without_possessive(word: Str) -> Str {
  for ending in ["'s", "’s", "'S", "’S"] {
    if word.strip_suffix(ending) is some(name) { return name }
  }

  word
}

// A name can be in lower case, but "for the day" doesn't name Pat Day.
fn may_be_name(sentence: Span, at: Size) -> Bool {
  key = sentence.key(at)
  is_common = phrase_ends.has(key) or sentence.key(at - 1) is "the" | "a"
  not is_initials(key)
    and not object_openers.has(key)
    and (is_capitalized(sentence.from(at).written()) or not is_common)
}

// "Ruiz left the report with the clerk" and "Chen returned to the budget" are ordinary prose.
fn is_prose(after_verb: Span) -> Bool {
  object = after_verb.skip(prepositions)
  object_openers.has(object.key(0))
    and not object.up_to(phrase_ends).tokens.any(token => resembles_place(token.key))
    and after_verb.key(0) != "of"
}

// True of "chambers" and "boardroom" too.
fn resembles_place(key: Str) -> Bool {
  places.has(key)
    or ["room", "rooms", "chamber", "chambers", "hall"].any(ending => key.ends_with(ending))
}

// Returns "council chamber" from "council chamber briefly at 8".
fn noun_phrase(words: Span) -> Span {
  end = words.tokens.find_where(token => {
    token.kind is not :word or numbers.starts_with_digit(token.key) or phrase_ends.has(token.key)
  })

  words.before(end else words.size())
}
