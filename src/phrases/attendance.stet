// Reads "Present: …", "Ruiz arrived." and "Chen and Lee left at 8."
import ../meeting { Statement }
import ../roll { Heading, Movement }
import ../sentences { Span, vocabulary }
import ./numbers
import ./people

const heading_ends = vocabulary("present absent apologies absence regrets excused attendance")
const places = vocabulary("meeting room chamber hall call session")
const prepositions = vocabulary("to from in with")
const determiners = vocabulary("the a an his her their its it this that item")

const circumstances = vocabulary(
  ", ; ( - – — at about around early late before after during for and again briefly shortly"
    + " while when owing due because by via online remotely"
)

table heading(words: Str) -> Heading? {
  "members"                    => :members
  "present" or "members present" or "roll call" => :present
  "absent" or "members absent" => :absent
  "apologies" or "apologies for absence" or "regrets" => :apologies
  else                         => none
}

table movement(verb: Str, next: Str) -> Movement? {
  "arrived" or "returned" or "joined" or "rejoined" or "entered" | _ => :arrived
  "came"               | "in" or "back"       => :arrived
  "left" or "departed" | _                    => :left
  "stepped"            | "out"                => :left
  "withdrew"           | "from" or "at" or "" => :left
  _                    | _                    => none
}

pub fn read_list(sentence: Span) -> Statement? {
  colon = try sentence.tokens.find_where(token => token.key == ":")
  kind = try heading(sentence.before(colon).normalized())
  list = sentence.from(colon + 1)
  if has_heading(list) { return :unclear(:list) }

  entries = people.split_list(list)
  if entries.first() is some(first) and says_nobody(first) { return :list(kind, []) }
  :list(kind, people.listed(entries))
}

fn has_heading(list: Span) -> Bool {
  for at in 1..list.size() {
    if heading_ends.has(list.key(at - 1)) and list.key(at) == ":" { return true }
  }

  false
}

fn says_nobody(entry: Span) -> Bool {
  entry.tokens.first_where(token => token.kind is :word) is some(word)
    and word.key is "none" | "nil"
}

pub fn find_verb(sentence: Span) -> (Size, Movement)? {
  for at in 0..sentence.size() {
    if movement(sentence.key(at), sentence.key(at + 1)) is some(found) { return (at, found) }
  }

  none
}

pub fn read_movement(sentence: Span) -> Statement? {
  (verb, direction) = try find_verb(sentence)
  names = people.subjects(sentence.before(verb))
  if names.is_empty() { return none }

  rest = sentence.from(verb + if sentence.key(verb) is "came" | "stepped" { 2 } else { 1 })
  object = rest.skip(prepositions)
  is_about_the_room = rest.is_empty()
    or circumstances.has(rest.key(0))
    or numbers.starts_with_digit(rest.key(0))
    or places.has(object.skip(determiners).key(0))
    or (direction is :left and rest.key(0) is "to" | "of")

  // "Ruiz left the report with the clerk" and "Chen returned to the budget" are ordinary prose.
  if not is_about_the_room and determiners.has(object.key(0)) { return none }
  if not is_about_the_room or find_verb(rest) is not none { return :unclear(:movement) }
  :movement(direction, names)
}
