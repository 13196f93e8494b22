// Makes a tally of its numbers and labels, as in "5 for, 2 against" or "5-2".
import ../sentences { Span, vocabulary }
import ../voting { Column, Tally, Votes }
import ./numbers
import ./questions { naming_words }

// The parts of a tally. A dash joins two numbers, as in "5-2" or "5 votes to 2".
pub type Item = number(Votes) | label(Column) | dash

// What a label can have besides its column, as in "In favor" and "Votes against".
pub const label_fillers = vocabulary("in votes voted voting members")

pub table column(key: Str) -> Column? {
  "for" or "favor" or "favour" or "aye" or "ayes" or "yes" or "yeas" => :ayes
  "against" or "opposed" or "no" or "noes" or "nay" or "nays" => :noes
  "abstention" or "abstentions" or "abstain" or "abstained" or "abstaining" => :abstentions
  else => none
}

pub fn is_label_word(key: Str) -> Bool { column(key) is not none or label_fillers.has(key) }

// Tells what follows "Result:" in "Result: for 9, against 2" from "Result: more buses for 2
// routes".
pub fn starts_like_tally(words: Span) -> Bool {
  first = words.tokens.first_where(token => {
    token.kind is :word and not is_label_word(token.key) and not naming_words.has(token.key)
  }) else return false

  numbers.starts_with_number(first.key) or first.key is "unanimous" | "unanimously"
}

pub fn tally(items: [Item]) -> Tally? {
  match items {
    [:number(ayes), :dash, :number(noes)] => Tally { ayes, noes }
    [:number(ayes), :dash, :number(noes), :dash, :number(abstentions)]
      | [:number(ayes), :dash, :number(noes), :number(abstentions), :label(:abstentions)] => Tally {
        ayes,
        noes,
        abstentions,
      }
    else => labeled_tally(items)
  }
}

fn labeled_tally(items: [Item]) -> Tally? {
  var counts = Map<Column, Votes>()
  for pair in items.chunks(2) {
    [:number(count), :label(label)] | [:label(label), :number(count)] = pair else return none
    if counts.has(label) { return none }
    counts[label] = count
  }

  tally_of(counts)
}

// Returns none without both the votes for and the votes against.
pub fn tally_of(counts: Map<Column, Votes>) -> Tally? {
  Tally {
    ayes: try counts.get(:ayes),
    noes: try counts.get(:noes),
    abstentions: counts.get(:abstentions),
  }
}

// Looks for "by N votes to M" or "by N to M".
pub fn has_margin(words: Span) -> Bool {
  for at in 0..words.size() {
    to = at + if words.key(at + 2) is "vote" | "votes" { 3 } else { 2 }
    if words.key(at) == "by"
        and numbers.count(words.key(at + 1)) is not none
        and words.key(to) == "to"
        and numbers.count(words.key(to + 1)) is not none {
      return true
    }
  }

  false
}
