// The list of decisions: each motion that carried and wasn't then reconsidered, in the wording that
// it had at its vote.
import ./archive { Record }
import ./describe
import ./floor { Question }
import ./guarantees
import ./meeting { Meeting }
import ./paragraphs { Paragraph, blank }
import ./review { Entry, Review }
import ./settlements { Settlement }

// Lines count from 1. A flag on anything that's pending with a motion is among its `flagged_lines`,
// because a doubtful vote on an amendment makes the wording doubtful too.
pub data Decision {
  settlement: Settlement,
  line: Size,
  rescinded_line: Size?,
  flagged_lines: List<Size>,
}

fn adopted_motion(record: Record) -> Settlement? {
  claim match record.state {
    :voted(vote) | :rescinded(vote, _) if vote.verdict.outcome is :carried =>
      result is some(settled) and settled.question == record.motion and settled.fate == :voted(vote)
    else => result is none
  }

  :voted(vote) | :rescinded(vote, _) = record.state else return none
  if not record.is_decision() { return none }
  Settlement { question: record.motion, degree: 0, fate: :voted(vote) }
}

// The motion that was moved at this offset is pending, or one that goes back to it is.
pub spec fn is_at_stake(pending: [Question], moved_at: Size) -> Bool {
  any question in pending {
    if question.kind is :procedural(_) and question.goes_back_to is not none {
      question.goes_back_to == moved_at
    } else {
      question.moved_at == moved_at
    }
  }
}

// The entry at this index is flagged on this line, and finds or leaves the motion at stake.
pub spec fn marks(minutes: Review, at: Int, moved_at: Size, line: Size) -> Bool {
  0 <= at < min(minutes.entries.size, minutes.history.size - 1)
    and minutes.entries[at].effect.flags.size > 0
    and minutes.entries[at].line + 1 == line
    and (is_at_stake(minutes.history[at].floor.questions, moved_at)
      or is_at_stake(minutes.history[at + 1].floor.questions, moved_at))
}

pub spec fn is_flagged_for(minutes: Review, end: Int, moved_at: Size, line: Size) -> Bool {
  opaque

  any at in 0..end { marks(minutes, at, moved_at, line) }
}

// The decision's lines are that of this vote, and those of just the sentences that were flagged
// while its motion was at stake.
pub spec fn has_lines_of(decision: Decision, vote: Entry, minutes: Review) -> Bool {
  decision.line == vote.line + 1 and every line: Size {
    decision.flagged_lines.has(line)
      == is_flagged_for(minutes, minutes.entries.size, decision.settlement.question.moved_at, line)
  }
}

// No amendment or procedural motion is listed as a decision, and none whose vote was flagged passes
// for sound.
pub spec fn is_from_a_vote(decision: Decision, minutes: Review) -> Bool {
  opaque

  decision.settlement.question.kind is :motion(_)
    and decision.settlement.has_carried()
    and any vote in minutes.entries {
      vote.effect.settlement == decision.settlement
        and has_lines_of(decision, vote, minutes)
        and (vote.effect.flags.is_empty() or decision.flagged_lines.has(decision.line))
    }
}

pub fn adopted(minutes: Review) -> List<Decision> {
  claim result.map(decision => decision.settlement)
    == minutes.at_end.archive.records.filter_map(record => adopted_motion(record))

  claim every decision in result { is_from_a_vote(decision, minutes) }

  records = minutes.at_end.archive.records
  lines = flagged_lines(
    minutes,
    records.filter(record => record.is_decision()).map(record => record.motion.moved_at),
  )
  var decisions = List<Decision>()
  for index, record in records {
    settlement = adopted_motion(record) else continue
    decision = Decision {
      settlement,
      line: minutes.line_of(record.left_at),
      rescinded_line: if record.state is :rescinded(_, at) { minutes.line_of(at) } else { none },
      flagged_lines: lines[record.motion.moved_at],
    }

    proof has_its_vote(minutes, index, decision)
    decisions.push(decision)
  }

  decisions
}

proof fn has_its_vote(minutes: Review, index: Size, decision: Decision) {
  require index < minutes.at_end.archive.records.size
  require adopted_motion(minutes.at_end.archive.records[index]) == decision.settlement
  require every entry in minutes.entries {
    if entry.start == minutes.at_end.archive.records[index].left_at {
      decision.line == entry.line + 1
    }
  }

  require every line: Size {
    decision.flagged_lines.has(line)
      == is_flagged_for(minutes, minutes.entries.size, decision.settlement.question.moved_at, line)
  }

  claim is_from_a_vote(decision, minutes)

  guarantees.every_result_is_from_a_vote(minutes, minutes.entries.size)
  record = minutes.at_end.archive.records[index]

  // A flagged vote finds its own motion at stake.
  prove every at, vote in minutes.entries {
    if guarantees.is_vote_on(vote, record) and vote.effect.flags.size > 0 {
      marks(minutes, at, record.motion.moved_at, decision.line)
    }
  }
}

spec fn has_lines_up_to(lines: Map<Size, List<Size>>, minutes: Review, end: Int) -> Bool {
  every moved_at, marked in lines {
    every line: Size {
      marked.has(line) == is_flagged_for(minutes, end, moved_at, line)
    }
  }
}

// These are just the places on the floor that concern a motion in `lines`.
spec fn are_watched(watched: [Size], questions: [Question], lines: Map<Size, List<Size>>) -> Bool {
  every at: Size {
    watched.has(at) == (at < questions.size and lines.has(questions[at].concern()))
  }
}

// Returns the FLAGGED lines of each of these motions, by where it was moved.
fn flagged_lines(minutes: Review, motions: [Size]) -> Map<Size, List<Size>> {
  claim every moved_at in motions { result.has(moved_at) }
  claim has_lines_up_to(result, minutes, minutes.entries.size)

  var lines = Map<Size, List<Size>>(), current = Meeting.new()
  for moved_at in motions { lines[moved_at] = [] }

  // Only these places on the floor concern one of the motions. It may hold thousands of others.
  var watched = List<Size>()
  for at, entry in minutes.entries {
    invariant identical(current, minutes.history[at])
    invariant has_lines_up_to(lines, minutes, at)

    spec earlier = lines
    if entry.is_flagged() {
      mark(edit lines, current.floor.questions, watched, entry.line + 1)
    }

    follow(edit current, entry, edit watched, lines)
    if entry.is_flagged() {
      mark(edit lines, current.floor.questions, watched, entry.line + 1)
    }

    prove every moved_at, marked in lines {
      every line: Size {
        marked.has(line) == (earlier[moved_at].has(line) or marks(minutes, at, moved_at, line))
      }
    }
  }

  lines
}

// Applies the entry, and keeps `watched` in step.
fn follow(
  edit current: Meeting,
  entry: Entry,
  edit watched: List<Size>,
  lines: Map<Size, List<Size>>,
) {
  proved require are_watched(watched, current.floor.questions, lines)

  claim review.applied(old current, entry.statement, entry.start) is some((_, next))
    and identical(current, next)
  claim are_watched(watched, current.floor.questions, lines)

  under_innermost = max(current.floor.questions.size - 1, 0)
  _ = current.apply(entry.statement, entry.start)
  questions = current.floor.questions
  kept = min(under_innermost, questions.size)

  // No statement puts a new question in a place that's under the innermost one.
  prove every at in 0..kept {
    questions[at].concern() == (old current).floor.questions[at].concern()
  }

  watched.retain(at => at < kept)
  for at in kept..questions.size {
    invariant are_watched(watched, questions[..at], lines)

    if lines.has(questions[at].concern()) { watched.push(at) }
  }
}

fn mark(edit lines: Map<Size, List<Size>>, questions: [Question], watched: [Size], line: Size) {
  proved require are_watched(watched, questions, lines)

  claim every moved_at: Size { lines.has(moved_at) == (old lines).has(moved_at) }
  claim every moved_at, marked in lines {
    every other: Size {
      marked.has(other)
        == ((old lines)[moved_at].has(other)
          or (other == line and is_at_stake(questions, moved_at)))
    }
  }

  for done, at in watched {
    invariant every moved_at: Size { lines.has(moved_at) == (old lines).has(moved_at) }
    invariant every moved_at, marked in lines {
      every other: Size {
        marked.has(other)
          == ((old lines)[moved_at].has(other)
            or (other == line
              and any place in watched[..done] { questions[place].concern() == moved_at }))
      }
    }

    edit marked = lines[questions[at].concern()]
    if marked.last() != line { marked.push(line) }
  }
}

pub fn report(minutes: Review) -> List<Paragraph> {
  var listed: List<Paragraph> = [Paragraph { tone: :heading, text: "Decisions" }]
  decisions = adopted(minutes)
  if decisions.is_empty() { listed.push(Paragraph { tone: :detail, text: "None." }) }
  for index, decision in decisions { listed += decision.paragraphs(index + 1) }

  listed
    + section("Set aside", set_aside(minutes))
    + section("Still pending", pending(minutes))
    + section("Flags", warnings(minutes))
}

pub fn report_text(minutes: Review) -> Text {
  report(minutes).map(paragraph => "{paragraph.marker}{paragraph.text}\n").join("")
}

fn Decision.paragraphs(self, number: Int) -> List<Paragraph> {
  marker = "{number}. "
  indent = " ".repeat(marker.size)
  var listed: List<Paragraph> = [
    blank,
    Paragraph { tone: :wording, marker, text: describe.question(@settlement.question) },
    Paragraph {
      tone: :detail,
      marker: indent,
      text: "{describe.settlement(@settlement)}, line {@line}",
    },
  ]
  if @rescinded_line is some(line) {
    listed.push(Paragraph { tone: :warning, marker: indent, text: "RESCINDED, line {line}" })
  }

  if not @flagged_lines.is_empty() {
    lines = @flagged_lines.map(line => "line {line}").join(", ")
    listed.push(Paragraph { tone: :warning, marker: indent, text: "FLAGGED: see {lines}" })
  }

  listed
}

fn section(heading: Str, body: List<Paragraph>) -> List<Paragraph> {
  if body.is_empty() { return [] }
  [blank, Paragraph { tone: :heading, text: heading }] + body
}

fn set_aside(minutes: Review) -> List<Paragraph> {
  indent = "   "
  var listed = List<Paragraph>()
  for record in minutes.at_end.archive.records {
    :set_aside(means, on_top) = record.state else continue
    listed.push(titled(record.motion, 0))
    var degree: Size = 0
    for question in on_top {
      degree = if question.kind.is_motion() { 0 } else { degree + 1 }
      listed.push(Paragraph { ..titled(question, degree), marker: indent })
    }

    text = "{describe.means(means)}, line {minutes.line_of(record.left_at)}"
    listed.push(Paragraph { tone: :detail, marker: indent, text })
  }

  listed
}

fn pending(minutes: Review) -> List<Paragraph> {
  floor = minutes.at_end.floor
  List.filled_by(floor.questions.size, index => titled(floor.questions[index], floor.degree(index)))
}

fn titled(question: Question, degree: Size) -> Paragraph {
  Paragraph {
    tone: :detail,
    text: "{describe.title(question, degree)}: {describe.question(question)}",
  }
}

fn warnings(minutes: Review) -> List<Paragraph> {
  minutes.entries.flat_map(entry => entry.effect.flags.map(flag => {
    Paragraph { tone: :warning, marker: "Line {entry.line + 1}: ", text: "{flag}" }
  }))
}
