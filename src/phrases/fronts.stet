// Drops the front of a sentence, so that a phrase can be known by its first word.
import ../sentences { Span, vocabulary }
import ./numbers

// How much to drop. A reader drops as much as can't change the sense of its phrase.
pub type Front =
  // "4.", "(4)", "4.2" or "iv.", by its exact shape, so that "4 abstained" keeps its number. It's
  // dropped once, before any reader sees the sentence.
  | paragraph_number
  // Any bullets and figures. It's for a list and for "Withdrawn.", whose sense "Later" would
  // change.
  | bullet
  // A bullet, figures or a time, such as "At 7:45 pm,". It's for a rule, a count and a casting
  // vote, which mustn't follow a clause.
  | bullet_or_time
  // That, and then an opening such as "After a short debate,". It's for whatever is moved, voted on
  // or withdrawn, and for who comes or goes.
  | lead_in

const item_marks = vocabulary(". ( ) [ ] - – — * •")

// "(" isn't here, so an aside at the front of a sentence stays whole.
const times_and_bullets = vocabulary("at about then later am pm a.m p.m . , ) [ ] - – — * •")

pub const clause_openers =
  vocabulary("after before during following having on when while with in as who")

// Returns the front, which may be empty, and the rest.
pub fn cut(sentence: Span, front: Front) -> (Span, Span) {
  at = size_of(sentence, front)
  (sentence.before(at), sentence.from(at))
}

pub fn without(sentence: Span, front: Front) -> Span { sentence.from(size_of(sentence, front)) }

fn size_of(sentence: Span, front: Front) -> Size {
  match front {
    :paragraph_number => sentence.paragraph_number_size()
    :bullet => count_leading(sentence, item_marks)
    :bullet_or_time => count_leading(sentence, times_and_bullets)
    :lead_in => {
      start = count_leading(sentence, times_and_bullets)
      if not clause_openers.has(sentence.key(start)) { return start }

      comma = sentence.tokens[start..].find_where(token => token.key == ",") else return start
      start + comma + 1
    }
  }
}

// How many tokens at the front are figures or one of these keys.
fn count_leading(sentence: Span, keys: Set<Text>) -> Size {
  sentence.tokens.find_where(
    token => not keys.has(token.key) and not numbers.starts_with_digit(token.key)
  ) else sentence.size()
}
