import ./helpers { proposal, statement }

test "a motion can be written in many ways" {
  line = each(
    "Ruiz moved that we buy a bus.",
    `After a short debate, Ruiz then moved "that we buy a bus"`,
    "Ruiz moved, seconded by Chen, that we buy a bus.",
    "Ruiz moved and Chen seconded that we buy a bus.",
    "Ruiz moved that we buy a bus, seconded by Chen.",
    "It was moved by Ruiz and seconded by Chen that we buy a bus.",
    "Motion by Ruiz: that we buy a bus.",
    "Motion: Ruiz moved that we buy a bus.",
    "Motion: Ruiz moved, seconded by Chen, that we buy a bus.",
    "Motion: It was moved by Ruiz that we buy a bus.",
    "Ruiz moved the following resolution: “that we buy a bus”.",
  )
  expect proposal(line)
    == Proposal { kind: :motion(""), words: wording.split("that we buy a bus"), mover: "Ruiz" }
}

test "the wording is kept as it was typed, whatever phrases it holds" {
  text = each(
    "to add a stop",
    "to vote at 8",
    "to second an officer",
    "approval of the minutes",
    "that the bylaws be amended",
    "that an officer be seconded by May",
    `that staff who left be paid £2.50, and the stop moved to "Elm St."`,
  )
  moved = proposal("Ruiz moved {text}.")
  expect wording.join(moved.words) == text and moved.kind == :motion("") and moved.unclear is none
}

test "a motion can name its category" {
  expect proposal("Ruiz moved as a Standing Orders motion that we meet at 6.").kind
    == :motion("standing orders")
}

test "other things move too" {
  line = each(
    "Discussion moved to parking.",
    "The chair moved on to item 4.",
    "The chair moved to the next item.",
    "The stop was moved to make room.",
    "The depot moved to Leeds.",
    "Chen said that residents had moved to avoid the noise.",
    "Chen proposed that we wait.",
    "Lee opposed the proposed amendment.",
    "Ruiz moved the table to make room.",
  )
  expect statement(line) is none
}

test "a motion whose wording is missing or may be cut short is pending, but unclear" {
  expect proposal("Ruiz moved the recommendation.").unclear == :motion
  expect proposal("Ruiz moved that we buy a").unclear == :wording_end
  expect proposal(`Ruiz moved "that we buy a bus.`).unclear == :wording_end
  expect proposal("After Chen left, Ruiz moved that we wait.").unclear == :movement
}

test "wording is unclear if its end could be the seconder's initial" {
  text = each("that we fund routes A and B", "that we use Elm Street and Avenue B")
  object = each("", " it", " the motion")
  expect proposal("Ruiz moved {text}. Lee seconded{object}.").unclear == :wording_end
}

test "a plain “seconded by” can name people loosely" {
  name = each("Chen and Lee", "Mei Chen, Vice-Chair", "Chen (Kent)", "the treasurer", "mei chen")
  ending = each(", seconded by {name}", " (seconded by {name})")
  expect proposal("Ruiz moved that we go{ending}.") == proposal("Ruiz moved that we go.")
}

test "a seconder doesn't hide a vote" {
  vote = each(", carried 3-0", " (carried 3-0)", " MOTION CARRIED", "; Carried")
  expect proposal("Ruiz moved that we go, seconded by Chen{vote}.").unclear is not none
}

test "an amendment that goes on after its seconder is void, and isn't cut short" {
  moved = proposal(`Chen moved to strike "red", seconded by Lee, and insert "blue".`)
  expect moved.kind is :void_amendment and moved.unclear == :amendment
}

test "an abbreviation at the end keeps its full stop" {
  moved = proposal("Ruiz moved that we meet Dr. A. Lee at 7 p.m.")
  expect wording.join(moved.words) == "that we meet Dr. A. Lee at 7 p.m." and moved.unclear is none
}

// Wording that's made of these comes close to a seconder in every way, without ending in one.
const pieces: List<Text> = [
  " buy a bus",
  " thank Lee",
  " and Berg",
  ", Ida Berg",
  "; Patel",
  " be seconded",
  " and the clerk seconded",
  " and Lee seconded it warmly",
  " be approved",
  " (in May)",
  ` "and Lee seconded"`,
]

fn drawn_wording(choices: [u8]) -> Text {
  "that we{choices.first_items(6).map(choice => pieces[choice % pieces.size]).join("")}"
}

// Every ending that README.md gives, in every place that it can have.
fn endings(name: Str) -> List<Text> {
  var clauses: List<Text> = [
    "{name} seconded",
    "which {name} seconded",
    "was seconded by {name}",
    "which was seconded by {name}",
  ]
  for question in ["it", "this", "the motion", "the amendment"] {
    clauses += ["{name} seconded {question}", "{question} was seconded by {name}"]
  }

  shorthand: List<Text> = ["seconded by {name}", "seconded {name}", "second by {name}"]
  var placed = List<Text>()
  for clause in clauses { placed += [" and {clause}", ", and {clause}"] }
  for form in clauses + shorthand { placed += [", {form}", "; {form}", " ({form})", " [{form}]"] }
  placed
}

const names: List<Text> = [
  "Chen", "Cllr. Dara O'Neill", "M. Chen", "Jan van Dijk", "Tom Lee, Jr.", "Éva",
]

test "what's moved is the same however it was seconded" (choices: List<u8>, who: u8) {
  text = drawn_wording(choices)
  body = each(text, "\"{text}\"", "to strike \"{text}\"", "{text}, seconded by Berg")
  alone = proposal("Ruiz moved {body}.")
  for ending in endings(names[who % names.size]) {
    expect (ending, proposal("Ruiz moved {body}{ending}.")) == (ending, alone)
  }
}

// None of these is an ending, though each comes close to one.
const near_endings: List<Text> = [
  " Chen seconded",
  " seconded by Chen",
  " and seconded by Chen",
  ", and seconded Chen",
  " which was seconded by Chen",
  ", who was seconded by Kent",
  " and Chen was seconded",
  " and Chen seconded the officer",
  ` and Chen seconded "it"`,
  `, "it" seconded by Chen`,
  ", which Chen seconded it",
  " — seconded by Chen",
  ", seconded",
  ", seconded by",
  ", seconded to Kent",
  ", seconded by the county",
  ", seconded by Kent until May",
  ", seconded by Chen and carried",
  ", seconded by Chen and CARRIED",
  ", which was seconded by Mei C. Carried",
  " (a red one, seconded by Chen)",
  " (seconded by Chen) and Berg",
]

test "wording with any other “seconded” keeps all its words, and is flagged" (choices: List<u8>) {
  in_the_middle = endings("Chen")
    .filter(ending => ending.contains("seconded"))
    .map(ending => "{ending}, and that we paint it")
  for ending in near_endings + in_the_middle {
    text = "{drawn_wording(choices)} act{ending}"
    moved = proposal("Ruiz moved {text}.")
    expect (wording.join(moved.words), moved.unclear is none) == (text, false)
    quoted = proposal("Ruiz moved “{text}”.")
    expect (wording.join(quoted.words), quoted.unclear is none) == (text, true)
  }
}

test "what's moved is the same whoever seconded it" (choices: List<u8>) {
  text = drawn_wording(choices)
  body = each(text, "\"{text}\"", "to strike \"{text}\"", "to insert \"now\" after \"{text}\"")
  link = each(" and", ",", ";", ", and")
  name = each(names)
  expect proposal("Ruiz moved {body}{link} {name} seconded.") == proposal("Ruiz moved {body}.")
}

test "wording that doesn't end in a seconder keeps all its words" (choices: List<u8>) {
  text = each(drawn_wording(choices), drawn_wording(choices) + " AND LEE BE SECONDED")
  expect wording.join(proposal("Ruiz moved {text}.").words) == text
  expect wording.join(proposal("Ruiz moved \"{text} and Lee seconded\".").words)
    == "{text} and Lee seconded"
}

// Each of these says only who moved a motion, and of what kind it is.
const formalities: List<Text> = [
  "Ruiz moved a motion",
  "Ruiz moved a second motion",
  "Ruiz moved a new budget motion",
  "Ruiz moved a no confidence motion",
  "Ruiz moved as a finance and audit motion",
  "Ruiz moved staff recommendation",
  "Ruiz moved Resolution 2027-4,",
  "Ruiz moved the following resolution:",
  "Ruiz moved a motion as follows:",
  "Ruiz moved a motion, which Chen seconded,",
  "Ruiz moved and Chen seconded a motion",
  "Ruiz moved, seconded by the treasurer,",
  "Ruiz moved, seconded by mei chen,",
  "Ruiz moved (seconded by Chen)",
  "Ruiz moves, Chen seconds,",
  "Moved by Ruiz, seconded by Chen and unanimously resolved",
  "It was moved by Cllr. A. Ruiz (east ward) and duly seconded by Jan van Dijk",
  "Moved by Ruiz, Vice Chair, second by Tom Lee, Jr.,",
  "Moved: Ruiz, seconded: Chen,",
  "Motion by Ruiz:",
  "Motion: Ruiz moved",
  "Motion:",
]

table FirstWords | text: Str {
  negation       | "not"
  shouted        | "NOT"
  order          | "Refuse"
  verb           | "reject the plan"
  noun           | "rejection of the recommendation"
  clause         | "The committee opposes plans"
  condition      | "if funds allow,"
}

test "only formalities are left out of a motion" (first: FirstWords, more: List<FirstWords>) {
  opening = each(formalities)
  rest = each("to sell the depot", "that we sell the depot", `"Sell the depot"`)
  plain = proposal("{opening} {rest}.")
  expect (plain.words, plain.unclear) == (proposal("Ruiz moved {rest}.").words, none)

  // Straight after a name, nothing could tell a capitalized word from a surname.
  link = if opening.ends_with("Dijk") { "," } else { "" }
  text = "{([first] + more.first_items(2)).map(words => words.text).join(" ")} {rest}"
  moved = proposal("{opening}{link} {text}.")
  expect moved.unclear is not none
  expect wording.join(moved.words).ends_with(text)
}

table Category | text: Str {
  ordinary     | ""
  budget       | "budget "
  orders       | "Standing Orders "
  confidence   | "no confidence "
  audit        | "finance and audit "
}

table Article | text: Str {
  absent      | ""
  indefinite  | "a "
  following   | "the following "
  this        | "this "
}

test "a motion's kind is read wherever it's given" (category: Category, article: Article) {
  named = "{article.text}{category.text}{each("motion", "resolution")}"
  opening = each("", "4.2 ", "- ", "After the travel motion, ")
  for form in [
    "Ruiz moved _",
    "Ruiz moved, seconded by Chen, _",
    "Moved by Ruiz as _",
    "_ moved by Ruiz",
    "_, moved by Ruiz,",
    "_ was duly moved by Ruiz",
    "_ has now been moved by Ruiz",
    "_: Ruiz moved",
  ] {
    line = "{opening}{form.replace("_", named)} that we pay."
    moved = proposal(line)
    expect (line, moved.kind) == (line, :motion(category.text.trim().lower_ascii()))
    expect (wording.join(moved.words), moved.unclear) == ("that we pay", none)
  }
}

test "a heading isn't a motion's kind" {
  heading = each("Item 4 Motion", "Item 4 - Motion", "Notice of motion", "Motion 1")
  expect proposal("{heading}: Ruiz moved that we go.") == proposal("Ruiz moved that we go.")
}

test "a capitalized word straight after “moved” isn't taken for the mover" {
  expect proposal("Motion: Ruiz moved Refuse to sell the depot.").unclear == :wording_start
}

test "a motion is the same with “that” left out" (choices: List<u8>) {
  text = each(drawn_wording(choices), "that we go to lunch", "that we adopt the amendment")
  opening = each(
    "Ruiz moved",
    "4.2 ruiz moves",
    "After a debate, Ruiz then moved",
    "It was moved",
    "Motion: Ruiz moved",
  )
  ending = each("", ", seconded by Chen")
  in_full = proposal("{opening} {text}{ending}.")
  expect proposal("{opening} {text.trim_prefix("that ")}{ending}.")
    == Proposal { ..in_full, words: copy in_full.words[1..] }
}

test "“we” doesn't turn an amendment into a motion" {
  phrase = each(`strike "red"`, `change "red" to "blue"`, `amend the motion by striking "red"`)
  moved = proposal("Chen moved we {phrase}.")
  expect moved.kind is :void_amendment and moved.unclear == :amendment
}

test "a motion is the same in capitals" {
  opening = each(
    formalities + ["Ruiz moved", "The chair moved", "The deputy mayor then moved", "It was moved"]
  )
  text = each("to adjourn", "to buy a bus", "that we buy a bus")
  moved = proposal("{opening} {text}.".upper_ascii())
  expect (wording.join(moved.words), moved.kind)
    == (text.upper_ascii(), proposal("{opening} {text}.").kind)
}

test "other things move too, before “we” or in capitals" {
  line = each(
    "When the depot moved we lost staff.",
    "The depot moved, we were told.",
    "The depot moved and we lost staff.",
    "After the amendment was moved we took a break.",
    "Chen proposed we wait.",
    "Discussion moved to parking.",
    "The chair moved to the next item.",
    "The stop was moved to make room.",
    "The depot moved to Leeds.",
  )
  expect statement(each(copy line, line.upper_ascii())) is none
}

test "a label doesn't take its mover from the wording" {
  expect proposal("Motion: that we thank Lee, who moved the stop.").mover is none
}

test "the advice is about a result, or else a movement, or else the wording" {
  expect proposal("After Chen left, Lee moved that we walk, which was lost").unclear == :result
  expect proposal("After Chen left, Lee moved that we walk").unclear == :movement
  expect proposal("Lee moved that we walk").unclear == :wording_end
}
