// The words of a question, and what an amendment does to them.
import unicode

// Punctuation is split from the word that it touches, so that "May" can be found in "(in May),".
pub data Word { text: Text, role: Role = :word }
pub type Role = word | opening_mark | closing_mark

const opening_marks = "([\"“"
const closing_marks = ".,;:!?)]\"”"

// What an amendment does with its own words. The words held here are those that it looks for.
pub type Action =
  | strike
  | replace(List<Word>)
  | insert_before(List<Word>)
  | insert_after(List<Word>)
  | add
  | substitute

// An amendment has to point at exactly one place.
pub type Misfit = missing(Text) | repeated(Text)

pub fn split(text: Str) -> List<Word> {
  var words = List<Word>()
  for chunk in unicode.words(text) {
    (rest, closing) = unicode.split_suffix_where(chunk, char => closing_marks.contains("{char}"))
    (opening, core) = unicode.split_prefix_where(rest, char => opening_marks.contains("{char}"))
    for mark in opening.chars { words.push(Word { text: "{mark}", role: :opening_mark }) }
    if not core.is_empty() { words.push(Word { text: core }) }
    for mark in closing.chars { words.push(Word { text: "{mark}", role: :closing_mark }) }
  }

  words
}

pub fn join(words: [Word]) -> Text {
  var text = ""
  for at, word in words {
    if at > 0 and word.role is not :closing_mark and words[at - 1].role is not :opening_mark {
      text.push(' ')
    }

    text.add(word.text)
  }

  text
}

pub spec fn occurs_at(words: [Word], phrase: [Word], at: Int) -> Bool {
  phrase.size > 0 and 0 <= at <= words.size - phrase.size and words[at..at + phrase.size] == phrase
}

pub spec fn occurs_only_at(words: [Word], phrase: [Word], at: Int) -> Bool {
  occurs_at(words, phrase, at)
    and every other in 0..words.size { other == at or not occurs_at(words, phrase, other) }
}

pub spec fn occurs(words: [Word], phrase: [Word]) -> Bool {
  any at in 0..words.size { occurs_at(words, phrase, at) }
}

pub fn contains(words: [Word], phrase: [Word]) -> Bool {
  claim result == occurs(words, phrase)

  for at in 0..words.size {
    if 0 < phrase.size <= words.size - at and words[at..at + phrase.size] == phrase { return true }
  }

  false
}

fn find_once(words: [Word], phrase: [Word]) -> Size {
  claim if succeeds { occurs_only_at(words, phrase, result) }
  claim if fails {
    every at in 0..words.size { not occurs_only_at(words, phrase, at) }
  }

  var found: Size? = none
  for at in 0..words.size {
    invariant if found is some(first) { first < at and occurs_at(words, phrase, first) }
    invariant every other in 0..at { found == other or not occurs_at(words, phrase, other) }

    if 0 < phrase.size <= words.size - at and words[at..at + phrase.size] == phrase {
      if found is not none { fail Misfit.repeated(join(phrase)) }
      found = at
    }
  }

  found else fail Misfit.missing(join(phrase))
}

fn ends_sentence(words: [Word]) -> Bool { words.last() is some(last) and last.text == "." }

// `after` is `before` with just the change that the amendment names.
pub spec fn is_amended(before: [Word], action: Action, words: [Word], after: [Word]) -> Bool {
  match action {
    :strike => is_replaced(before, words, [], after)
    :replace(phrase) => is_replaced(before, phrase, words, after)
    :insert_before(phrase) => is_replaced(before, phrase, words + phrase, after)
    :insert_after(phrase) => is_replaced(before, phrase, phrase + words, after)
    :add if before.last() is some(stop) and stop.text == "." and words.last()?.text != "." =>
      after == before[..before.size - 1] + words + [stop]
    :add => after == before + words
    :substitute => after == words
  }
}

pub spec fn is_replaced(before: [Word], phrase: [Word], words: [Word], after: [Word]) -> Bool {
  any at in 0..before.size {
    occurs_only_at(before, phrase, at)
      and after == before[..at] + words + before[at + phrase.size..]
  }
}

pub spec fn fits(before: [Word], action: Action, words: [Word]) -> Bool {
  match action {
    :strike => any at in 0..before.size { occurs_only_at(before, words, at) }
    :replace(phrase) | :insert_before(phrase) | :insert_after(phrase) => any at in 0..before.size {
      occurs_only_at(before, phrase, at)
    }
    :add | :substitute => true
  }
}

fn replaced(before: [Word], phrase: [Word], words: [Word]) -> List<Word> {
  claim if succeeds { is_replaced(before, phrase, words, result) }
  claim succeeds == any at in 0..before.size { occurs_only_at(before, phrase, at) }

  at = find_once(before, phrase)
  before[..at] + words + before[at + phrase.size..]
}

// Returns `before` as it would read if an amendment with this action and these words carried.
pub fn amended(before: [Word], action: Action, words: [Word]) -> List<Word> {
  claim succeeds == fits(before, action, words)
  claim if succeeds { is_amended(before, action, words, result) }

  match action {
    :strike => replaced(before, words, [])
    :replace(phrase) => replaced(before, phrase, words)
    :insert_before(phrase) => replaced(before, phrase, words + phrase)
    :insert_after(phrase) => replaced(before, phrase, phrase + words)
    :add if ends_sentence(before) and not ends_sentence(words) =>
      before[..before.size - 1] + words + before[before.size - 1..]
    :add => before + words
    :substitute => copy words
  }
}
