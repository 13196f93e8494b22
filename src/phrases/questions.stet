// Reads which question a sentence names.
import ../floor { Naming }
import ../procedure { Verb }
import ../sentences { Span, Token, vocabulary }
import ./fronts
import ./procedures

// The words of "the main motion, as amended", "her amendment to the amendment" and the like.
pub const naming_words = vocabulary(
  "the a an his her their this it main original substantive motion resolution proposal question"
    + " amendment sub-amendment subamendment to as amended ,"
).union(verb_keys)

// Each of these names a question of a known degree. "Question" and "proposal" could be any.
pub const question_nouns = vocabulary("motion resolution amendment sub-amendment subamendment")

const comma = vocabulary(",")
const verb_keys = Set.of(Verb.all.map(verb => key_of(verb)))

// No word that's typed has a space in it, so these keys only come from `with_verbs_marked`.
fn key_of(verb: Verb) -> Text { "to {verb.phrase}" }

// Makes naming words of the verb in "the motion to table", and of "the previous question". Returns
// none if the sentence has neither, as most don't.
pub fn with_verbs_marked(words: Span) -> List<Token>? {
  var marked: List<Token>? = none
  for at in 0..words.size() {
    (verb, rest) = named_verb(words.from(at)) else continue
    var tokens = marked.take() else copy words.tokens
    tokens[at].key = "motion"
    first = if words.key(at + 1) == "to" { at + 2 } else { at + 1 }
    for index in first..words.size() - rest.size() { tokens[index].key = key_of(verb) }
    marked = tokens
  }

  marked
}

fn named_verb(words: Span) -> (Verb, Span)? {
  match (words.key(0), words.key(1)) {
    ("motion", "to") => {
      (verb, rest) = try procedures.leading_verb(words.from(2))
      (verb, rest.after("indefinitely") else rest)
    }
    ("previous", "question") => (:close_debate, words.from(2))
    else => none
  }
}

// Returns the verb of the first motion that's named by one, and what follows that verb.
pub fn marked_verb(words: Span) -> (Verb, Span)? {
  at = try words.find(verb_keys)
  (try Verb.all.first_where(verb => key_of(verb) == words.key(at)), words.from(at).skip(verb_keys))
}

// What follows a verb is its object, so "the motion to table the amendment" is a motion.
pub fn naming(words: Span) -> Naming? {
  name = words.up_to(verb_keys)
  degree = try named_degree(name)
  if degree > 0 { return :at_depth(degree) }
  if marked_verb(words) is some((verb, _)) { return :motion_to(verb) }

  adjective = name.key(name.up_to(question_nouns).size() - 1)
  if adjective is "main" | "original" | "substantive" { :main_motion } else { :at_depth(0) }
}

// "On the motion to buy a bus, …" names a question, and "After debating the amendment, …" doesn't.
pub fn lead_in_naming(sentence: Span) -> Naming? {
  if fronts.without(sentence, :bullet_or_time).key(0) != "on" { return none }

  named = try naming(sentence)
  (:motion_to(_), some((verb, rest))) = (named, marked_verb(sentence)) else return named

  // "The motion to defer the audit" is an ordinary one.
  object = rest.up_to(comma)
  if object.is_empty() or procedures.read_aim(verb, object) is not none {
    named
  } else {
    :at_depth(0)
  }
}

// Returns 0 for "the motion", 1 for "the amendment" and 2 for "the amendment to the amendment".
pub fn named_degree(words: Span) -> Size? {
  degree = words.tokens.sum(token => match token.key {
    "amendment" => 1
    "sub-amendment" | "subamendment" => 2
    else => 0
  })

  if degree > 0 or words.has("motion") or words.has("resolution") { degree } else { none }
}

// True of "The amendment carried and the motion carried".
pub fn names_two(words: Span) -> Bool {
  from_noun = words.from(words.find(question_nouns) else words.size())
  later = naming(from_noun.skip(naming_words)) else return false
  first = leading_naming(from_noun) else return true
  if first is :motion_to(_) or later is :motion_to(_) {
    first != later
  } else {
    first.degree() != later.degree()
  }
}

// The question that these words begin with, whatever others they go on to mention.
pub fn leading_naming(words: Span) -> Naming? { naming(words.leading(naming_words)) }

pub fn starts_with_question(words: Span) -> Bool { leading_naming(words) is not none }
