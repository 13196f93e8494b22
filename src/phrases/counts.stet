// Reads one line of a tally that's written in a column.
import ../sentences { Span, vocabulary }
import ../statements { Statement }
import ./fronts
import ./numbers
import ./people
import ./tallies { column, label_fillers }

const count_marks = vocabulary(": - – —")

// Reads a sentence that's only a count, as "Ayes: 4", "Noes - 1", "For 3" and "2 abstained" are.
pub fn read_count(sentence: Span) -> Statement? {
  if sentence.size() == 2 and sentence.normalized() == "no abstentions" {
    return :count(:abstentions, 0)
  }

  if numbers.count(sentence.key(0)) is some(number) {
    is_abstentions = sentence.from(1).normalized() is "abstained" | "members abstained"
      | "abstention" | "abstentions"
    return if is_abstentions { :count(:abstentions, number) } else { none }
  }

  number = try numbers.count(sentence.last_key())
  words = sentence.before(sentence.size() - 1)
  last = try words.tokens.find_last_where(token => not count_marks.has(token.key))
  [label] =
    words.before(last + 1).tokens.filter(token => not label_fillers.has(token.key)) else return none
  :count(try column(label.key), number)
}

// True of "Ayes: 3, Abstentions: 0", which has to be flagged just as it is in two sentences, and of
// "- Noes: 1 (Lee),", which is no count but would leave its vote unchecked.
pub fn is_list_of_counts(sentence: Span) -> Bool {
  if not sentence.tokens.any(token => column(token.key) is not none) { return false }

  // In "- 2 abstained", the count begins with what looks like an item's number.
  (front, rest) = fronts.cut(sentence, :bullet_or_time)
  are_counts(rest) or (not front.is_empty() and are_counts(sentence.from(front.size() - 1)))
}

fn are_counts(words: Span) -> Bool {
  parts = people.split_list(words)
  not parts.is_empty() and parts.all(part => read_count(part) is not none)
}
