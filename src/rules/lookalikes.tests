// Ordinary motions that may have been meant as something else.
import ../helpers { Summary, after_bus, after_roll_call, bus, flags, summary }
import ../review { Review }

test "a motion that looks like an amendment marks both decisions" {
  moved = each(
    `to delete the phrase "red"`,
    `to change the colour from "red" to "blue"`,
    `that "red" be deleted`,
    `that the motion be further amended by striking "red"`,
  )
  minutes = after_bus("Chen moved {moved}.\nCarried 3-1. The motion carried 4-0.")
  expect summary(minutes)
    == Summary { decided: [("“{moved}”", 4, [3]), (bus, 4, [3])], flagged: [3] }
  expect flags(minutes) is [flag] and flag.starts_with("3: Looks like an amendment")
  expect summary(after_roll_call("Chen moved {moved}.\nCarried 3-1."))
    == Summary { decided: [("“{moved}”", 3, [])] }
}

const amending_words =
  "amend amends amended amending strike strikes striking struck stricken delete deletes deleted"
    + " deleting deletion omit omits omitted omitting omission remove removes removed removing"
    + " removal insert inserts inserted inserting insertion add adds added adding addition replace"
    + " replaces replaced replacing replacement change changes changed changing substitute"
    + " substitutes substituted substituting substitution DELETED"

const other_words = "the phrase colour from be so of address exchange additional"

fn drawn_words(choices: [u8]) -> Text {
  words = other_words.words().list()
  choices.first_items(3).map(choice => " {words[choice % words.size]}").join("")
}

test "no motion with a quotation and an amending word goes unflagged" (
  before: List<u8>,
  between: List<u8>,
  is_quotation_first: Bool,
) {
  word = each(amending_words.words().list())
  (first, second) = if is_quotation_first { ("“red”", word) } else { (word, "“red”") }
  text = "that staff{drawn_words(before)} {first}{drawn_words(between)} {second}"
  expect flags(after_bus("Chen moved {text}, seconded by Lee.")) is [flag]
    and flag.starts_with("3: Looks like an amendment")
  expect summary(after_bus("Chen moved {text}. Carried 3-1.")).decided == [("“{text}”", 3, [3])]

  // It takes a pending question, a quotation, and that word outside quotes.
  for minutes in [
    after_roll_call("Chen moved {text}."),
    after_bus("Chen moved “{text}”."),
    after_bus("Chen moved {text.replace("“red”", "red")}."),
    after_bus("Chen moved that staff{drawn_words(before)} “{word}”."),
  ] {
    expect flags(minutes).is_empty()
  }
}

test "a motion to put off something else is a decision, and sets nothing aside" {
  moved = each(
    "that we defer for one year the rise in hall fees",
    "to refer to Finance the question of fares",
  )
  minutes = after_bus("Lee moved {moved}. Carried 3-1.")
  expect summary(minutes)
    == Summary { decided: [("“{moved}”", 3, [3])], pending: [bus], flagged: [3] }
  expect flags(minutes) is [flag] and flag.contains("write “the motion”")
  expect summary(after_bus("Lee moved \"{moved}\". Carried 3-1."))
    == Summary { decided: [("“{moved}”", 3, [])], pending: [bus] }
  expect summary(after_roll_call("Lee moved {moved}. Carried 3-1."))
    == Summary { decided: [("“{moved}”", 2, [])] }
}

test "a few words after the verb, or a target, still set the motion aside" {
  moved = each(
    "to defer until the next meeting",
    "to refer to the Finance Committee",
    "to defer the motion until the next meeting of the committee",
    "that the motion be deferred until the next meeting of the committee",
  )
  expect summary(after_bus("Lee moved {moved}.\nCarried 3-1.")) == Summary { set_aside: [bus] }
}

test "a motion that begins by naming something else has no flag" {
  expect summary(after_bus("Lee moved to defer the rent for two years.\nCarried 3-1."))
    == Summary { decided: [("“to defer the rent for two years”", 4, [])], pending: [bus] }
}

// Each of these is one word, whatever marks it has.
const later_words: List<Text> = ["one", "year,", "the", "hall", "fees", "£5", "2027-05-01", "(May)"]

test "no long motion sets another aside unless it names it" (choices: List<u8>) {
  opening = "{each("to", "that we")} {each("table", "defer", "postpone", "refer")}"
  more = choices.first_items(6).map(choice => later_words[choice % later_words.size])
  rest = "{each("until", "for", "to")} {(more + ["June"]).join(" ")}"
  text = "{opening} {rest}"

  // The vote's opening has to tell the two kinds apart just as the proposal does.
  vote = "On the motion {text.replace(",", "")}, carried 3-1."
  minutes = after_bus("After a debate on the amendment, Lee moved {text}, seconded by Chen. {vote}")
  expect (text, summary(minutes))
    == (
      text,
      if rest.words().count() > 4 {
        Summary { decided: [("“{text}”", 3, [3])], pending: [bus], flagged: [3] }
      } else {
        Summary { set_aside: [bus] }
      },
    )

  expect summary(after_bus("Lee moved {opening} the motion {rest}. Carried 3-1."))
    == Summary { set_aside: [bus] }
  expect summary(after_bus("Lee moved “{text}”. Carried 3-1.")) == Summary {
    ..summary(minutes),
    flagged: [],
    decided: summary(minutes).decided.map(made => (made.0, made.1, [])),
  }
}

test "“that we strike” is a motion, which is flagged if another question is pending" {
  text = "that we " + each(
    `strike "red"`,
    `add the words "by May"`,
    `change "red" to "blue"`,
    `delete 'red'`,
    `amend the motion by striking "red"`,
    `amend by striking "red"`,
  )
  opening = "Present: Ana, Ben. Ana moved that we buy a red bus."
  minutes = "{opening}\nBen moved {text}."
  expect flags(Review(minutes)) is [flag] and flag.starts_with("2: Looks like an amendment")
  expect Review("{minutes} Carried 2-0.").at_end.floor == Review(opening).at_end.floor
  expect flags(Review("{opening} Carried 2-0. Ben moved {text}.")).is_empty()
  expect flags(Review("{opening} Ben moved “{text}”.")).is_empty()
  expect flags(Review("{opening} Ben moved that we {each("add a stop", "amend the bylaws")}."))
    .is_empty()
}
