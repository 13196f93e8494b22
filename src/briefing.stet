// What the clerk needs to know at one point in the meeting: the pending questions, and who's there.
import ./describe
import ./flags
import ./meeting { Meeting }
import ./paragraphs { Paragraph, blank }

pub fn essentials(current: Meeting) -> List<Paragraph> {
  [head_count(current), blank] + questions(current)
}

pub fn in_full(current: Meeting) -> List<Paragraph> {
  essentials(current)
    + preview(current)
    + members(current, "Here", true)
    + members(current, "Away", false)
}

fn head_count(current: Meeting) -> Paragraph {
  house = current.house()
  if house.members == 0 {
    return Paragraph { tone: :aside, text: "Begin with “Present: Ana Ruiz, …”" }
  }

  count = "{house.present} of {house.members} present"
  if house.present < house.quorum {
    Paragraph { tone: :warning, text: "NO QUORUM: {count}, {house.quorum} needed" }
  } else {
    Paragraph { tone: :detail, text: "{count}, quorum {house.quorum}" }
  }
}

// Lists the pending questions in the order that they have to be settled.
fn questions(current: Meeting) -> List<Paragraph> {
  pending = current.floor.questions
  if pending.is_empty() {
    return [Paragraph { tone: :aside, text: "No question is pending." }]
  }

  var listed = List<Paragraph>()
  for index, question in reverse pending {
    (title, text) =
      (describe.title(question, current.floor.degree(index)), describe.question(question))
    listed += if index == pending.size - 1 {
      [
        Paragraph { tone: :heading, text: "NOW: {title}" },
        Paragraph { tone: :wording, text },
        Paragraph {
          tone: :aside,
          text: describe.requirement(current.orders.threshold(question.kind), current.house()),
        },
      ]
    } else {
      [
        blank,
        Paragraph { tone: :heading, text: "Then: {title}" },
        Paragraph { tone: :detail, text },
      ]
    }

    if question.kind is :procedural(_) { listed.push(target(current, index)) }
  }

  listed
}

fn target(current: Meeting, index: Size) -> Paragraph {
  question = current.target(index)
    else return Paragraph { tone: :warning, text: "No target, so it does nothing" }

  Paragraph { tone: :detail, marker: "Target: ", text: describe.question(question) }
}

// Settles a copy of the floor, so that the preview can't differ from what a vote would do.
fn preview(current: Meeting) -> List<Paragraph> {
  [.., target, innermost] = current.floor.questions else return []
  if innermost.kind is not :amendment(_) { return [] }
  if current.floor.misfit() is some(misfit) {
    return [blank, Paragraph { tone: :warning, text: "{flags.Flag.misfit(misfit)}" }]
  }

  var trial = copy current.floor
  _ = trial.settle(has_carried: true)
  index = trial.questions.size - 1
  name = flags.question_name(trial.degree(index))
  [
    blank,
    Paragraph { tone: :aside, text: "If carried, the {name} becomes:" },
    Paragraph {
      tone: :detail,
      text: describe.question(trial.questions[index]),
      earlier: describe.question(target),
    },
  ]
}

fn members(current: Meeting, label: Str, is_present: Bool) -> List<Paragraph> {
  names = current.roll.members
    .filter(member => member.is_present == is_present)
    .map(member => member.written)
  if names.is_empty() { return [] }
  [blank, Paragraph { tone: :aside, marker: "{label}: ", text: names.join(", ") }]
}
