// Reads what follows "moved" in an amendment, such as: to amend the amendment by striking "red".
import ../floor { Kind, Naming }
import ../sentences { Span, vocabulary }
import ../statements { Proposal }
import ../wording { Action, Word }
import ./fronts
import ./preambles
import ./questions

pub const amendment_nouns = vocabulary("amendment sub-amendment subamendment")
const linking_words = vocabulary("that be further amend by :")

// What can stand between an amending verb and its quotations.
const action_fillers =
  vocabulary("out the word words figure and , : at end in its their place instead")

// The forms of "amend" and of the verbs below, other than those that `base_verb` knows.
const other_forms = vocabulary(
  "amend amends amended amending amendment amendments strikes struck stricken deletes deleted"
    + " deletion omits omitted omission removes removed removal inserts inserted insertion adds"
    + " added addition replaces replaced replacement changes changed substitutes substituted"
    + " substitution"
)

table base_verb(key: Str) -> Str? {
  "strike" or "striking" or "delete" or "deleting" or "omit" or "omitting" => "strike"
  "remove" or "removing"                       => "strike"
  "insert" or "inserting" or "add" or "adding" => "insert"
  "replace" or "replacing"                     => "replace"
  "change" or "changing"                       => "change"
  "substitute" or "substituting"               => "substitute"
  else                                         => none
}

pub fn is_amendment(body: Span) -> Bool {
  match body.key(0) {
    "to" => body.key(1) is "amend" | "further" | "strike" | "insert" | "substitute"
      or acts_on_quoted_words(body.from(1))
    "that" => {
      rest = body.from(1).skip(questions.naming_words)
      rest.key(0) is "word" | "words" or (rest.key(0) == "be" and rest.key(1) == "amended")
    }
    "we" => acts_on_quoted_words(body.from(1))
      or (body.key(1) == "amend" and questions.starts_with_question(body.from(2)))
    else => amendment_nouns.has(body.key(0))
  }
}

// True of `that "red" be deleted` and `that we strike 'red'`, which are motions all the same.
pub fn resembles_amendment(body: Span) -> Bool {
  has_verb =
    body.tokens.any(token => base_verb(token.key) is not none or other_forms.has(token.key))
  if has_verb and body.tokens.any(token => token.kind is :quotation) { return true }

  body.after("that we") is some(rest)
    and (is_amendment(body.from(1)) or rest.after("amend by") is not none)
}

// Single quotes can't be read, since they may be apostrophes, but they show what was meant. Those
// in "remove the 'Stop' sign" only name a thing.
fn acts_on_quoted_words(phrase: Span) -> Bool {
  if base_verb(phrase.key(0)) is none { return false }

  at = phrase.size() - phrase.from(1).skip(action_fillers).size()
  phrase.quoted(at) is not none or (phrase.key(at) is "'" | "‘" and phrase.key(at - 1) != "the")
}

pub fn void_amendment(body: Span) -> Proposal {
  Proposal { kind: :void_amendment, words: wording.split(body.written()), unclear: :amendment }
}

pub fn read_amendment(body: Span) -> Proposal {
  void = void_amendment(body)
  verb = body.tokens.find_where(token => base_verb(token.key) is not none) else return void
  head = body.before(verb)
  if not head.tokens.all(
    token => questions.naming_words.has(token.key) or linking_words.has(token.key)
  ) {
    return void
  }

  (action, words) = read_action(body.from(verb)) else return void
  Proposal { kind: Kind.amendment(action), words, about: target(head) }
}

// In "an amendment to the amendment", the first noun is what's moved, and the rest is its target.
fn target(head: Span) -> Naming? {
  match head.key(0) {
    "amendment" => questions.naming(head.from(1))
    "sub-amendment" | "subamendment" => :at_depth(1)
    else => questions.naming(head)
  }
}

// Reads "the motion" from the words before "moved" in "An amendment to the motion was moved".
pub fn target_in_subject(subject: Span) -> Naming? {
  words = fronts.without(subject, :lead_in).skip(preambles.articles)
  if amendment_nouns.has(words.key(0)) { target(words) } else { none }
}

fn read_action(phrase: Span) -> (Action, List<Word>)? {
  var shape = List<Str>(), quotations = List<List<Word>>()
  for at in 0..phrase.size() {
    if phrase.quoted(at) is some(inside) {
      shape.push("_")
      quotations.push(wording.split(inside))
    } else if not action_fillers.has(phrase.key(at)) {
      shape.push(base_verb(phrase.key(at)) else phrase.key(at))
    }
  }

  if quotations.any(words => words.is_empty()) { return none }

  is_at_end = phrase.key(0) is "add" | "adding" or phrase.has("end")
  is_replacement = phrase.has("instead") or phrase.has("place")
  is_for_a_part = phrase.has("word") or phrase.has("figure") or phrase.has("end")
  match (shape.join(" "), quotations) {
    ("strike _", [words]) => (:strike, words)
    (
      "replace _ with _" | "change _ to _" | "strike _ insert _" | "strike _ substitute _",
      [struck, words],
    ) if not is_at_end => (:replace(struck), words)
    ("substitute _ for _", [words, struck]) => (:replace(struck), words)
    ("insert _ before _", [words, anchor]) => (:insert_before(anchor), words)
    ("insert _ after _", [words, anchor]) => (:insert_after(anchor), words)
    ("insert _", [words]) if is_at_end and not is_replacement => (:add, words)
    ("substitute _", [words]) if not is_for_a_part => (:substitute, words)
    else => none
  }
}
