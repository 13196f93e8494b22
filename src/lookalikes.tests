// Ordinary motions that may have been meant as something else.
import ./helpers { Summary, after_bus, bus, summary }
import ./review { Review }

// What's added to this begins on line 2, with nothing pending.
const present = "Present: Ana Ruiz, Ben Okafor, Mei Chen, Tom Lee.\n"

fn flags_in(minutes: Review) -> List<Text> {
  minutes.entries.flat_map(entry => entry.effect.flags.map(flag => "{flag}"))
}

test "a motion that looks like an amendment marks both decisions" {
  moved = each(
    `to delete the phrase "red"`,
    `to change the colour from "red" to "blue"`,
    `that "red" be deleted`,
    `that the motion be further amended by striking "red"`,
  )
  minutes = after_bus("Chen moved {moved}.\nCarried 3-1. The motion carried 4-0.")
  expect summary(minutes)
    == Summary { decided: [("“{moved}”", 4, [3]), (bus, 4, [3])], flagged: [3] }
  expect flags_in(minutes) is [flag] and flag.starts_with("Looks like an amendment")
  expect summary(Review("{present}Chen moved {moved}.\nCarried 3-1."))
    == Summary { decided: [("“{moved}”", 3, [])] }
}
