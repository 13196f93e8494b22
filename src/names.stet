// Tells whether two ways of writing a name can mean one person.
import unicode
import ./sentences { name_suffixes }

// A name without its case and its full stops.
pub data Name { title: Text?, words: List<Text> }

const titles: List<Text> = [
  "mr", "mrs", "ms", "miss", "mx", "dr", "prof", "rev", "councillor", "commissioner", "mayor",
  "chair",
]

table full_title(word: Str) -> Str {
  "cllr" or "cllrs" or "cr" or "councilor" or "councilors" or "councillors" => "councillor"
  "commissioners" => "commissioner"
  else            => word
}

pub fn is_title(word: Str) -> Bool { titles.has(full_title(word)) }

pub fn Name.new(text: Str) -> Name {
  words: List<Text> =
    unicode.name_key(text.replace(".", " ").replace("’", "'")).words().map(word => copy word)
  if words.size > 1 and is_title(words[0]) {
    return Name { title: copy full_title(words[0]), words: copy words[1..] }
  }

  Name { title: none, words }
}

// "Ruiz" and "Cllr Ruiz" can stand for "Ana Ruiz", but "Mr Smith" can't stand for "Mrs Smith".
pub fn Name.can_stand_for(self, full: Name) -> Bool {
  (@title is none or full.title is none or @title == full.title)
    and @words.all(word => full.words.has(word))
}

// Whether this may be an earlier name again, in part or more fully. One that adds a suffix is taken
// for a relative's.
pub fn Name.repeats(self, earlier: Name) -> Bool {
  @can_stand_for(earlier)
    or (earlier.can_stand_for(self)
      and not @words.any(word => name_suffixes.has(word) and not earlier.words.has(word)))
}

expect Name("Cllr. RUIZ").can_stand_for(Name("Councillor Ana Ruiz"))
expect Name("Dr O’Neill").can_stand_for(Name("Dara O'Neill"))
expect not Name("Mr Smith").can_stand_for(Name("Mrs Smith"))
expect not Name("Ben Ruiz").can_stand_for(Name("Ana Ruiz"))
