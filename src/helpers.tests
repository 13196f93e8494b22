// What the tests of whole minutes share. Lines count from 1, as they do on the screen.
import ./decisions
import ./describe
import ./review { Review }

pub const bus = "“that we buy a red bus”"

pub table Committee | present: Str {
  three             | "Present: Ana Ruiz, Mei Chen, Tom Lee."
  four              | "Present: Ana Ruiz, Ben Okafor, Mei Chen, Tom Lee."
  five              | "Present: Ana Ruiz, Ben Okafor, Mei Chen, Tom Lee, Ida Berg."
}

// These lines begin on line 2, with nothing pending.
pub fn after_roll_call(lines: Str, committee: Committee = :four) -> Review {
  Review("{committee.present}\n{lines}")
}

// The text of `after_bus`, for a test that needs a caret.
pub fn bus_minutes(lines: Str, committee: Committee = :four) -> Text {
  "{committee.present}\nRuiz moved that we buy a red bus.\n{lines}"
}

// These lines begin on line 3, with the bus pending.
pub fn after_bus(lines: Str, committee: Committee = :four) -> Review {
  Review(bus_minutes(lines, committee))
}

// These lines begin on line 4, with an amendment to the bus pending.
pub fn after_amendment(lines: Str, committee: Committee = :four) -> Review {
  after_bus("Chen moved to strike \"red\".\n{lines}", committee)
}

// What `--decisions` prints.
pub fn report(minutes: Review) -> Text { decisions.report_text(minutes) }

// Each flag, after its line.
pub fn flags(minutes: Review) -> List<Text> {
  minutes.entries.flat_map(entry => entry.effect.flags.map(flag => "{entry.line + 1}: {flag}"))
}

// Each result and flag, after its line.
pub fn remarks(minutes: Review) -> List<Text> {
  var said = List<Text>()
  for entry in minutes.entries {
    if entry.effect.settlement is some(settled) {
      said.push("{entry.line + 1}: {describe.settlement(settled)}")
    }

    for flag in entry.effect.flags { said.push("{entry.line + 1}: {flag}") }
  }

  said
}

// How each question was settled.
pub fn results(minutes: Review) -> List<Text> {
  minutes.entries.filter_map(
    entry => entry.effect.settlement.map(settled => describe.settlement(settled))
  )
}

// The wording of each question as it was settled.
pub fn settled(minutes: Review) -> List<Text> {
  minutes.entries.filter_map(
    entry => entry.effect.settlement.map(ended => describe.question(ended.question))
  )
}

// The wording of each question that's pending at the end, innermost last.
pub fn pending(minutes: Review) -> List<Text> {
  minutes.at_end.floor.questions.map(question => describe.question(question))
}

// The wording of each decision.
pub fn decided(minutes: Review) -> List<Text> {
  decisions.adopted(minutes).map(made => describe.question(made.settlement.question))
}

// The lines that each decision is FLAGGED for.
pub fn flagged_lines(minutes: Review) -> List<List<Size>> {
  decisions.adopted(minutes).map(made => made.flagged_lines)
}

// Each decision is its wording, its line and the lines that it's FLAGGED for.
pub data Summary {
  decided: List<(Text, Size, List<Size>)> = [],
  pending: List<Text> = [],
  set_aside: List<Text> = [],
  flagged: List<Size> = [],
}

pub fn summary(minutes: Review) -> Summary {
  Summary {
    decided: decisions.adopted(minutes)
      .map(made => (describe.question(made.settlement.question), made.line, made.flagged_lines)),
    pending: pending(minutes),
    set_aside: minutes.at_end.archive.records
      .filter(record => record.state is :set_aside(..))
      .map(record => describe.question(record.motion)),
    flagged: minutes.entries.filter(entry => entry.is_flagged()).map(entry => entry.line + 1),
  }
}
