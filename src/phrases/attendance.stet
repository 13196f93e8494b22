// Reads "Present: …", "Ruiz arrived." and "Chen and Lee left at 8."
import ../meeting { Statement }
import ../roll { Heading, Movement }
import ../sentences { Span, vocabulary }
import ./numbers
import ./people

const heading_ends = vocabulary("present absent apologies absence regrets excused attendance")
const places = vocabulary("meeting room chamber hall building call session")
const prepositions = vocabulary("to from in with of")
const noun_ends = vocabulary("as but following having just on prior so until whilst without")
const determiners = vocabulary("the a an his her their its it this that item")

const circumstances = vocabulary(
  ", ; ( - – — at about around early late before after during for and again briefly shortly"
    + " while when owing due because by via online remotely"
)

table heading(words: Str) -> Heading? {
  "members"                    => :members
  "present" or "members present" or "roll call" => :present
  "absent" or "members absent" => :absent
  "apologies" or "apologies for absence" or "regrets" => :apologies
  else                         => none
}

table movement(verb: Str, next: Str) -> Movement? {
  "arrived" or "returned" or "joined" or "rejoined" or "entered" | _ => :arrived
  "came"               | "in" or "back"       => :arrived
  "left" or "departed" | _                    => :left
  "stepped"            | "out"                => :left
  "withdrew"           | "from" or "at" or "" => :left
  _                    | _                    => none
}

pub fn read_list(sentence: Span) -> Statement? {
  colon = try sentence.tokens.find_where(token => token.key == ":")
  kind = try heading(sentence.before(colon).normalized())
  list = sentence.from(colon + 1)
  if has_heading(list) { return :unclear(:list) }

  entries = people.split_list(list)
  if entries.first() is some(first) and says_nobody(first) { return :list(kind, []) }
  :list(kind, people.listed(entries))
}

fn has_heading(list: Span) -> Bool {
  for at in 1..list.size() {
    if heading_ends.has(list.key(at - 1)) and list.key(at) == ":" { return true }
  }

  false
}

fn says_nobody(entry: Span) -> Bool {
  entry.tokens.first_where(token => token.kind is :word) is some(word)
    and word.key is "none" | "nil"
}

pub fn find_verb(sentence: Span) -> (Size, Movement)? {
  for at in 0..sentence.size() {
    if movement(sentence.key(at), sentence.key(at + 1)) is some(found) { return (at, found) }
  }

  none
}

pub fn read_movement(sentence: Span) -> Statement? {
  (verb, direction) = try find_verb(sentence)
  names = people.subjects(sentence.before(verb))
  if names.is_empty() { return none }

  rest = sentence.from(verb + if sentence.key(verb) is "came" | "stepped" { 2 } else { 1 })
  object = rest.skip(prepositions)
  noun = noun_phrase(object.skip(determiners))
  is_the_room = object.key(0) != "a"
    and places.has(noun.key(0))
    and noun.skip(places).tokens.all(adverb => adverb.key.ends_with("ly"))
  is_about_the_room = rest.is_empty()
    or circumstances.has(rest.key(0))
    or numbers.starts_with_digit(rest.key(0))
    or is_the_room
    or (direction is :left and rest.key(0) == "to")

  if find_verb(rest) is not none { return :unclear(:movement) }
  if is_about_the_room { return :movement(direction, names) }

  // "Ruiz left the report with the clerk" and "Chen returned to the budget" are ordinary prose.
  is_prose = determiners.has(object.key(0)) and noun.find(places) is none and rest.key(0) != "of"
  if is_prose { none } else { :unclear(:movement) }
}

// Returns "council chamber" from "council chamber briefly at 8".
fn noun_phrase(words: Span) -> Span {
  end = words.tokens.find_where(token => {
    token.kind is not :word
      or numbers.starts_with_digit(token.key)
      or circumstances.has(token.key)
      or prepositions.has(token.key)
      or noun_ends.has(token.key)
  })

  words.before(end else words.size())
}
