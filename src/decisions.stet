// The list of decisions: each motion that carried, in the wording that it had by then.
import ./describe
import ./meeting { Settlement }
import ./paragraphs { Paragraph, blank }
import ./review { Entry, Review }

// `flagged_lines` count from 1. They run from the moving of the motion to the vote on it, because a
// doubtful vote on an amendment makes the wording doubtful too.
pub data Decision { settlement: Settlement, line: Size, flagged_lines: List<Size> }

fn adopted_motion(entry: Entry) -> Settlement? {
  claim result
    == if entry.effect.settlement is some(settled)
        and settled.degree == 0
        and settled.has_carried() {
          entry.effect.settlement
        } else {
          none
        }

  settlement = try entry.effect.settlement
  if settlement.degree == 0 and settlement.has_carried() { settlement } else { none }
}

pub fn adopted(minutes: Review) -> List<Decision> {
  claim result.map(decision => decision.settlement)
    == minutes.entries.filter_map(entry => adopted_motion(entry))

  var decisions = List<Decision>()
  for entry in minutes.entries {
    settlement = adopted_motion(entry) else continue
    debate = minutes.between(settlement.question.moved_at, entry.end)
    decisions.push(Decision {
      settlement,
      line: entry.line + 1,
      flagged_lines: flagged_lines(debate),
    })
  }

  decisions
}

fn flagged_lines(entries: [Entry]) -> List<Size> {
  var lines = List<Size>()
  for entry in entries {
    if entry.is_flagged() { lines.push(entry.line + 1) }
  }

  lines.dedup()
  lines
}

pub fn report(minutes: Review) -> List<Paragraph> {
  var listed: List<Paragraph> = [Paragraph { tone: :heading, text: "Decisions" }]
  decisions = adopted(minutes)
  if decisions.is_empty() { listed.push(Paragraph { tone: :detail, text: "None." }) }
  for index, decision in decisions { listed += decision.paragraphs(index + 1) }

  listed + section("Still pending", pending(minutes)) + section("Flags", warnings(minutes))
}

pub fn report_text(minutes: Review) -> Text {
  report(minutes).map(paragraph => "{paragraph.marker}{paragraph.text}\n").join("")
}

fn Decision.paragraphs(self, number: Int) -> List<Paragraph> {
  marker = "{number}. "
  indent = " ".repeat(marker.size)
  var listed: List<Paragraph> = [
    blank,
    Paragraph { tone: :wording, marker, text: describe.question(@settlement.question) },
    Paragraph {
      tone: :detail,
      marker: indent,
      text: "{describe.settlement(@settlement)}, line {@line}",
    },
  ]
  if not @flagged_lines.is_empty() {
    lines = @flagged_lines.map(line => "line {line}").join(", ")
    listed.push(Paragraph { tone: :warning, marker: indent, text: "FLAGGED: see {lines}" })
  }

  listed
}

fn section(heading: Str, body: List<Paragraph>) -> List<Paragraph> {
  if body.is_empty() { return [] }
  [blank, Paragraph { tone: :heading, text: heading }] + body
}

fn pending(minutes: Review) -> List<Paragraph> {
  floor = minutes.at_end.floor
  List.filled_by(floor.questions.size, index => {
    question = floor.questions[index]
    title = describe.title(question, floor.degree(index))
    Paragraph { tone: :detail, text: "{title}: {describe.question(question)}" }
  })
}

fn warnings(minutes: Review) -> List<Paragraph> {
  minutes.entries.flat_map(entry => entry.effect.flags.map(flag => {
    Paragraph { tone: :warning, marker: "Line {entry.line + 1}: ", text: "{flag}" }
  }))
}
