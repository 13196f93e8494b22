// Minutes whose paragraphs are numbered.
import ../helpers { Summary, after_amendment, after_bus, bus, report, summary }

test "a vote in two numbered paragraphs settles only the amendment" {
  (tally, rest, motion) = each(
    ("3 for, 1 against", "Carried.", "“that we buy a bus”"),
    ("1 for, 3 against", "Lost.", bus),
    ("2 for, 2 against", "The chair gave a casting vote for.", "“that we buy a bus”"),
  )
  expect summary(after_amendment("3. Vote: {tally}.\n4. {rest}")) == Summary { pending: [motion] }
}

// Many of these are known by their first word, which a number mustn't hide.
const passages: List<Text> = [
  "Vote: 3 for, 1 against.",
  "2 for, 2 against.",
  "Ayes: 3\nNoes: 1\nAbstentions: 0",
  "Abstentions: 0. Ayes: 1. Noes: 3.",
  "1 abstained.",
  "Carried.",
  "The amendment was lost.",
  "Carried 3-1.",
  "Carried in part.",
  "The chair gave a casting vote for.",
  `Chen moved to strike "red".`,
  "Motion: that we walk.",
  "Moved by Lee, seconded by Chen, to adjourn.",
  "Lee moved to defer. Carried 4-0.\nThe motion was deferred.",
  "Withdrawn.",
  "Lee left.",
  "Present: Ruiz, Chen, Lee.",
  "Quorum: 4",
  "Note: Lee moved that we fly.",
  "There was a pause.",
]

// The line's number goes in place of the #.
table Style | form: Str {
  plain     | ""
  full_stop | "#. "
  bracket   | "#) "
  brackets  | "(#) "
  dotted    | "4.# "
  both      | "4.#. "
  lettered  | "#a. "
  roman     | "xiv. "
  indented  | "\t#.\t"
  bulleted  | "- #. "
}

test "numbering the paragraphs changes nothing" (choices: List<u8>, styles: List<Style>) {
  plain = choices.map(choice => passages[choice % passages.size]).join("\n")
  usual = each(Style.all)
  var numbered = ""
  for at, line in plain.lines() {
    style = styles.get(at) else usual
    numbered.add("{style.form.replace("#", "{at + 1}")}{line}\n")
  }

  expect (numbered, report(after_bus(numbered))) == (numbered, report(after_bus(plain)))
}
