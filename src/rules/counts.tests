// Writes random counts among other sentences twice: a sentence for each count, and a sentence for
// each tally. The grouping follows README.md, and calls none of the program's code.
import ../helpers { remarks, settled }
import ../review { Review }

table Side   | labels: Str {
  in_favor   | "For/Aye/AYES/Yes/Yeas/In favor/in favour/Votes for/Yes votes/Members in favor"
  against    | "Against/Opposed/No/noes/Nay/Nays/Votes against/No votes/Voting against"
  abstaining | "Abstention/Abstentions/Abstain/abstained/Abstaining"
}

table Number | text: Str {
  nobody     | "none"
  nil        | "Nil"
  zero       | "0"
  one        | "one"
  two        | "2"
  three      | "Three"
  four       | "4"
}

table Gap     | text: Str {
  full_stop   | ". "
  line_break  | "\n"
  blank_lines | ".\r\n \r\n\n\t"
}

table Other      | text: Str {
  carried        | "Carried"
  lost           | "Lost"
  motion_carried | "The motion carried unanimously"
  amendment_lost | "The amendment was lost"
  whole_tally    | "Vote: 3 for, 1 against"
  motion         | "Ana moved \"that we go now\""
  amendment      | "Ben moved to strike \"now\""
  departure      | "Cy, Di and Ed left"
  prose          | "There was a pause"
  note           | "Note: a pause\n4"
}

// How a count is written, with @ for its label and # for its number.
table Form | text: Str            | is_for_abstentions: Bool {
  colon    | "@: #"               | false
  space    | "@ #"                | false
  dash     | "@ - #"              | false
  hyphen   | "@-#"                | false
  verb     | "# abstained"        | true
  member   | "# member abstained" | true
  noun     | "# abstentions"      | true
}

type Count { side: Side, form: Form, label: u8, number: Number, gap: Gap }
type Passage = counts(List<Count>) | other(Other, Gap)

fn Count.text(self) -> Text {
  labels = @side.labels.split('/').list()
  form: Form = if @form.is_for_abstentions and @side is not :abstaining { :colon } else { @form }
  form.text.replace("@", labels[@label % labels.size]).replace("#", @number.text)
}

// `open` holds the counts that have yet to be written in `together`.
type Copies { apart: Text, together: Text, open: List<Count> = [] }

fn Copies.add_count(edit self, count: Count) {
  if @open.any(earlier => earlier.side == count.side) { @close_tally() }
  @open.push(count)
  @apart.add("{count.text()}{count.gap.text}")
}

// The one sentence goes on the line of the last count.
fn Copies.close_tally(edit self) {
  last = @open.last() else return
  line_breaks = @open[..@open.size - 1].sum(count => count.gap.text.count("\n"))
  @together.add("\n".repeat(line_breaks))
  @together.add("{@open.map(count => count.text()).join(", ")}{last.gap.text}")
  @open.clear()
}

const opening =
  `Present: Ana, Ben, Cy, Di, Ed. Ana moved that we go now. Ben moved to strike "now". `

test "a tally comes to the same in one sentence or several" (passages: List<Passage>) {
  var copies = Copies { apart: opening, together: opening }
  for passage in passages {
    match passage {
      :counts(counts) => for count in counts.first_items(5) { copies.add_count(count) }
      :other(sentence, gap) => {
        copies.close_tally()
        copies.apart.add("{sentence.text}{gap.text}")
        copies.together.add("{sentence.text}{gap.text}")
      }
    }
  }

  copies.close_tally()
  (apart, together) = (Review(copies.apart), Review(copies.together))
  expect remarks(apart) == remarks(together) and settled(apart) == settled(together)
}

test "a count is never passed over" (count: Count) {
  expect remarks(Review("{opening}{count.text()}{count.gap.text}")) is [flag]
    and flag.starts_with("1: Not understood: write a vote")
}

test "a sentence with more or less than a label and a number isn't a count" {
  line = each(
    "For the record: 3",
    "Item no: 4",
    "For: 3 buses",
    "For: Ana",
    "No:",
    "For 3 years",
    "Two buses abstained",
    "Lee abstained",
    "Result: more buses for 2 routes",
    "The result of the survey was 9-2",
  )
  expect remarks(Review("{opening}{line}.")).is_empty()
}

test "“No-one” is a count only where it stands alone" {
  expect remarks(Review("{opening}Yes-four. No-one.")) == remarks(Review("{opening}Yes: 4. No: 1."))
  expect remarks(Review("{opening}No-one voted.")).is_empty()
}
