import ./decisions
import ./describe
import ./review { Review }

pub const bus = "“that we buy a red bus”"

// Each decision is its wording, its line and the lines that it's FLAGGED for.
pub data Summary {
  decided: List<(Text, Size, List<Size>)> = [],
  pending: List<Text> = [],
  set_aside: List<Text> = [],
  flagged: List<Size> = [],
}

// These begin on line 3, after four members and a motion.
pub fn after_bus(lines: Str) -> Review {
  Review(
    "Present: Ana Ruiz, Ben Okafor, Mei Chen, Tom Lee.\nRuiz moved that we buy a red bus.\n{lines}"
  )
}

pub fn summary(minutes: Review) -> Summary {
  Summary {
    decided: decisions.adopted(minutes)
      .map(made => (describe.question(made.settlement.question), made.line, made.flagged_lines)),
    pending: minutes.at_end.floor.questions.map(question => describe.question(question)),
    set_aside: minutes.at_end.archive.records
      .filter(record => record.state is :set_aside(..))
      .map(record => describe.question(record.motion)),
    flagged: minutes.entries.filter(entry => entry.is_flagged()).map(entry => entry.line + 1),
  }
}
