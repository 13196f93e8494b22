// README.md says that some phrases are read as others are. Each is put in many sentences here, and
// those in minutes, which have to come to the same whichever of the two is written.
import ../helpers { pending, remarks }
import ../review { Review }

table Setting | text: Str {
  no_question | ""
  motion      | "Ruiz moved that we buy a red bus."
  amendment   | `Ruiz moved that we buy a red bus. Chen moved to add "today".`
}

table Neighbor | text: Str {
  nothing      | ""
  tally        | "Vote: 2-1."
  count        | "Ayes: 2."
  outcome      | "Carried."
  whole_vote   | "Carried 3-0."
}

table Numbering | text: Str {
  nothing       | ""
  bullet        | "- "
  number        | "4.2 "
  bracket       | "3) "
}

type Context { setting: Setting, before: Neighbor, numbering: Numbering, after: Neighbor }

// Returns each result and flag, and then who is present and what's pending.
fn Context.outcome_of(self, sentence: Str) -> List<Text> {
  minutes = Review("""
    Present: Ana Ruiz, Mei Chen, Tom Lee. Absent: Ida Berg.
    {@setting.text} {@before.text}
    {@numbering.text}{sentence}
    {@after.text}
    """)

  remarks(minutes) + ["{minutes.at_end.house()}"] + pending(minutes)
}

// The phrases go in place of each form's underscore.
fn Context.expect_same(self, phrase: Str, known: Str, forms: [Str]) {
  for form in forms {
    sentence = form.replace("_", phrase)
    expect (sentence, @outcome_of(sentence)) == (sentence, @outcome_of(form.replace("_", known)))
  }
}

test "each way to say “was not carried” is read as that is" (context: Context) {
  phrase = each("did not carry", "did not pass", "failed to carry", "FAILED TO CARRY")
  context.expect_same(phrase, "was not carried", [
    "_.",
    "The amendment _.",
    "The motion, as amended, _, 1-2.",
    "It _ by 2 votes to 1.",
    "The motion _ 2-1.",
    "The motion moved by Ruiz _.",
    "Chen's amendment _.",
    "After the amendment _, carried 3-0.",
    "After Lee left, the motion _.",
    "The bus _ anyone.",
  ])
}

const amending_forms: List<Text> = [
  "Lee moved to _.",
  "Lee proposed to _, seconded by Chen.",
  "Lee moved an amendment to _.",
  "Lee moved to amend the motion by _.",
  "An amendment was moved by Lee, _.",
]

test "to remove is to delete" (context: Context) {
  (verb, known) = each(("remove", "delete"), ("removing", "deleting"))
  object = each(`"red"`, `the word "today"`, `"red" and insert "blue"`)
  context.expect_same("{verb} {object}", "{known} {object}", amending_forms)
}

test "to change one quotation to another is to replace it" (context: Context) {
  (verb, known) = each(("change", "replace"), ("changing", "replacing"))
  struck = each(`"red"`, `the word “today”`, `"tram"`)
  context.expect_same(
    "{verb} {struck} to \"blue\"",
    "{known} {struck} with \"blue\"",
    amending_forms,
  )
}

test "a result is read as a vote is" (context: Context) {
  context.expect_same("Result:", "Vote:", [
    "_ 9-2",
    "_ 2 to 1.",
    "_ two to one",
    "_ 1-1-1.",
    "_ 2-1, carried.",
    "_ for 2, against 1.",
    "_ 2 for",
    "_ 2 for, 1 agianst.",
    "_ 9:2",
    "_ unanimous.",
    "Amendment _ 1-2",
    "Final _ 9-2",
    "After Lee left, _ 3-0",
  ])
}

const count_forms: List<Text> = [
  "_",
  "_.",
  "_,",
  "_ (Lee)",
  "_, Against: 1",
  "For: 2, _",
  "For: 2, Against: 1, _",
  "_. Against: 1.",
]

test "a count is the same with a dash or spaces for its colon" (context: Context, number: u8) {
  label = each("Ayes", "No", "Votes against", "In favor", "Abstentions")
  gap = each(" ", "\t", " - ", "-", "–", " — ", " -- ")
  context.expect_same("{label}{gap}{number}", "{label}: {number}", count_forms)
}

test "those who abstained are a count" (context: Context) {
  number = each("1", "Two", "None")
  words = each("abstained", "member abstained", "members abstained", "abstention", "abstentions")
  context.expect_same("{number} {words}", "Abstentions: {number}", count_forms)
}

test "a movement is the same in the present tense" (context: Context) {
  (verb, known) = each(("leaves", "left"), ("arrives", "arrived"))
  context.expect_same(verb, known, [
    "Lee _.",
    "Berg _ at 8.",
    "At 8:15, Lee and Berg _ briefly.",
    "Lee _ the room.",
    "Lee _ the report with the clerk.",
    "The auditor _.",
    "After Lee _, the motion carried 3-0.",
    "After Lee _, Chen withdrew her amendment.",
    "After Lee _, Chen moved that we wait.",
  ])
}

test "each way to say “need” is read as that is" (context: Context) {
  context.expect_same(each("shall require", "must have"), "need", [
    "Motions _ three quarters of votes cast. Vote: 2-1.",
    "All amendments _ 100% of members. Vote: 3-0.",
    "Budget motions _ 75%. Lee moved a budget motion that we pay. Vote: 2-1.",
    "Motions _ two thirds of the public.",
    "Motions _ a seconder.",
    "This motion _ two thirds.",
    "Ruiz said that motions _ two thirds.",
    "Buses _ two doors.",
  ])
}

test "the quorum for this committee is read as the quorum is" (context: Context) {
  amount = each("6", "two members", "a majority", "100% of members", "thirty", "66.7%")
  context.expect_same("The quorum for this committee is", "Quorum:", ["_ {amount}."])
}

test "a unanimous vote is all of the votes cast" (context: Context) {
  tally = each("3-0", "2-1", "2-0-1", "0-0-3")
  context.expect_same("a unanimous vote", "100% of votes cast", [
    "Motions need _. Vote: {tally}.",
    "Amendments: _. Vote: {tally}.",
    "Budget motions must have _. Lee moved a budget motion that we pay. Carried {tally}.",
    "This motion needs _.",
    "Quorum: _.",
  ])
}

test "some words name no kind of motion" (context: Context) {
  word = each("substantive", "Further", "second", "new", "new substantive")
  kind = each("", "main ", "budget ")
  rule = "Budget motions need 75%."
  context.expect_same("{word} {kind}", kind, [
    "_motions need 75%. Lee moved a {kind}motion that we pay. Vote: 2-1.",
    "All _motions need 75%. Lee moved that we pay. Vote: 2-1.",
    "{rule} Lee moved a _motion that we pay. Vote: 2-1.",
    "{rule} Lee moved, seconded by Chen, the following _resolution: that we pay. Vote: 2-1.",
    "{rule} Lee proposed a _motion that we pay. Vote: 2-1.",
    "{rule} A _motion was moved by Lee that we pay. Vote: 2-1.",
    "{rule} A _motion: Lee moved that we pay. Vote: 2-1.",
    "Lee made a _motion to pay.",
  ])
}
