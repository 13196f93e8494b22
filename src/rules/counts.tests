// A tally that's written as counts. Random ones are written among other sentences twice: a sentence
// for each count, and a sentence for each tally. That grouping follows README.md, and calls none of
// the program's code.
import ../helpers {
  after_amendment, after_bus, after_roll_call, bus_minutes, decided, flagged_lines, pending,
  remarks, report, settled,
}
import ../review { Review }

table Side   | labels: Str {
  in_favor   | "For/Aye/AYES/Yes/Yeas/In favor/in favour/Votes for/Yes votes/Members in favor"
  against    | "Against/Opposed/No/noes/Nay/Nays/Votes against/No votes/Voting against"
  abstaining | "Abstention/Abstentions/Abstain/abstained/Abstaining"
}

table Number | text: Str {
  nobody     | "none"
  nil        | "Nil"
  zero       | "0"
  one        | "one"
  two        | "2"
  three      | "Three"
  four       | "4"
}

table Gap     | text: Str {
  full_stop   | ". "
  line_break  | "\n"
  blank_lines | ".\r\n \r\n\n\t"
}

table Other      | text: Str {
  carried        | "Carried"
  lost           | "Lost"
  motion_carried | "The motion carried unanimously"
  amendment_lost | "The amendment was lost"
  whole_tally    | "Vote: 3 for, 1 against"
  motion         | "Ana moved \"that we go now\""
  amendment      | "Ben moved to strike \"now\""
  departure      | "Cy, Di and Ed left"
  prose          | "There was a pause"
  note           | "Note: a pause\n4"
}

// How a count is written, with @ for its label and # for its number.
table Form | text: Str            | is_for_abstentions: Bool {
  colon    | "@: #"               | false
  space    | "@ #"                | false
  dash     | "@ - #"              | false
  hyphen   | "@-#"                | false
  verb     | "# abstained"        | true
  member   | "# member abstained" | true
  noun     | "# abstentions"      | true
}

type Count { side: Side, form: Form, label: u8, number: Number, gap: Gap }
type Passage = counts(List<Count>) | other(Other, Gap)

fn Count.text(self) -> Text {
  labels = @side.labels.split('/').list()
  form: Form = if @form.is_for_abstentions and @side is not :abstaining { :colon } else { @form }
  form.text.replace("@", labels[@label % labels.size]).replace("#", @number.text)
}

// `open` holds the counts that have yet to be written in `together`.
type Copies { apart: Text, together: Text, open: List<Count> = [] }

fn Copies.add_count(edit self, count: Count) {
  if @open.any(earlier => earlier.side == count.side) { @close_tally() }
  @open.push(count)
  @apart.add("{count.text()}{count.gap.text}")
}

// The one sentence goes on the line of the last count.
fn Copies.close_tally(edit self) {
  last = @open.last() else return
  line_breaks = @open[..@open.size - 1].sum(count => count.gap.text.count("\n"))
  @together.add("\n".repeat(line_breaks))
  @together.add("{@open.map(count => count.text()).join(", ")}{last.gap.text}")
  @open.clear()
}

const opening =
  `Present: Ana, Ben, Cy, Di, Ed. Ana moved that we go now. Ben moved to strike "now". `

test "a tally comes to the same in one sentence or several" (passages: List<Passage>) {
  var copies = Copies { apart: opening, together: opening }
  for passage in passages {
    match passage {
      :counts(counts) => for count in counts.first_items(5) { copies.add_count(count) }
      :other(sentence, gap) => {
        copies.close_tally()
        copies.apart.add("{sentence.text}{gap.text}")
        copies.together.add("{sentence.text}{gap.text}")
      }
    }
  }

  copies.close_tally()
  (apart, together) = (Review(copies.apart), Review(copies.together))
  expect remarks(apart) == remarks(together) and settled(apart) == settled(together)
}

test "a count is never passed over" (count: Count) {
  expect remarks(Review("{opening}{count.text()}{count.gap.text}")) is [flag]
    and flag.starts_with("1: Not understood: write a vote")
}

test "a sentence with more or less than a label and a number isn't a count" {
  line = each(
    "For the record: 3",
    "Item no: 4",
    "For: 3 buses",
    "For: Ana",
    "No:",
    "For 3 years",
    "Two buses abstained",
    "Lee abstained",
    "Result: more buses for 2 routes",
    "The result of the survey was 9-2",
  )
  expect remarks(Review("{opening}{line}.")).is_empty()
}

test "“No-one” is a count only where it stands alone" {
  expect remarks(Review("{opening}Yes-four. No-one.")) == remarks(Review("{opening}Yes: 4. No: 1."))
  expect remarks(Review("{opening}No-one voted.")).is_empty()
}

test "a tally in a column is checked, at its last count" {
  first = bus_minutes("Ayes: 4", :three)
  minutes = Review("{first}\nNoes: 2\nMotion carried.")
  expect minutes.meeting_at(first.size).floor.questions.size == 1
  expect report(minutes) == """
    Decisions

    1. “that we buy a red bus”
       Motion (Ruiz) carried 4–2 (4 needed), line 4
       FLAGGED: see line 4

    Flags
    Line 4: Too many votes: 6 counted, but 3 present

    """
}

test "an outcome is checked against the counts after it" {
  minutes =
    after_roll_call("Ruiz moved that we buy a bus.\nMotion carried. Noes: 2. Ayes: 1.", :three)
  expect report(minutes) == """
    Decisions
    None.

    Flags
    Line 3: Recorded as carried, but it needs 2 in favor

    """
}

test "counts with no outcome settle their question" {
  minutes =
    after_roll_call("Ruiz moved that we buy a bus. Ayes: 1. Noes: 2. Abstentions: 0.", :three)
  expect report(minutes) == "Decisions\nNone.\n"
}

test "a second count of one kind begins the next tally" {
  minutes = after_amendment("For: 3\nAgainst: 2\n\nFor: 4\nAgainst: none\nAbstentions: one", :five)
  expect report(minutes) == """
    Decisions

    1. “that we buy a bus”
       Motion (Ruiz) carried 4–0, 1 abstaining (3 needed), line 9

    """
}

test "counts that lack a side are flagged once, and settle nothing" {
  minutes = after_amendment("Ayes: 3\nAbstentions: 0\nThere was a pause.\nNoes: 2", :five)
  advice = "write a vote as in “Vote: 5 for, 2 against, 1 abstention.” or “Carried 5-2.”"
  expect report(minutes) == """
    Decisions
    None.

    Still pending
    Motion (Ruiz): “that we buy a red bus”
    Amendment (Chen): Strike “red”

    Flags
    Line 5: Not understood: {advice}
    Line 7: Not understood: {advice}

    """
}

test "counts with bullets or voters' names aren't passed over" {
  counts = each("- Ayes: 4\n- Noes: 1", "Ayes: 4,\nNoes: 1 (Lee)")
  minutes = after_roll_call("Ruiz moved that we buy a bus.\n{counts}\nCarried.", :three)
  expect flagged_lines(minutes) == [[3, 4]]
}

test "a result, and counts with no colon, are checked as any tally is" {
  minutes = after_bus(
    """
      Result: 9-2
      Carried.
      Lee moved that we paint it.
      Ayes 2
      Noes - 0
      One member abstained.
      Carried.
      """,
    :three,
  )
  expect report(minutes) == """
    Decisions

    1. “that we buy a red bus”
       Motion (Ruiz) carried 9–2 (6 needed), line 3
       FLAGGED: see line 3

    2. “that we paint it”
       Motion (Lee) carried 2–0, 1 abstaining (2 needed), line 8

    Flags
    Line 3: Too many votes: 11 counted, but 3 present

    """
}

test "“No abstentions” doesn't part a tally from its outcome" {
  minutes = after_amendment("Ayes 3\nNoes 2\nNo abstentions.\nCarried.", :five)
  expect decided(minutes).is_empty() and minutes.flag_count() == 0
  expect pending(minutes) == ["“that we buy a bus”"]
    and report(minutes).contains("pending\nMotion (Ruiz): ")
}
