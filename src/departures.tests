// Arrivals and departures that are read only in part.
import ./helpers { Summary, after_bus, bus, summary }
import ./review { Review }

fn absent(minutes: Review) -> List<Text> {
  minutes.at_end.roll.members.filter(member => not member.is_present).map(member => member.written)
}

test "a departure that names another member is flagged, and moves just the first" {
  line = each(
    "Lee left at 8:15 and Chen at 8:30.",
    "Lee left at 8:15, as did Chen.",
    "Lee left the room with Chen.",
  )
  minutes = after_bus("{line}\nCarried 3-1.")
  expect summary(minutes) == Summary { decided: [(bus, 4, [3, 4])], flagged: [3, 4] }
  expect absent(minutes) == ["Tom Lee"]
  expect minutes.entries.last()?.effect.flags == [:exceeds_present(4, 3)]
}

test "leaving the chambers or the boardroom is flagged, and moves nobody" {
  line = each("Lee left the Council Chambers at 8.", "Lee left the boardroom.")
  minutes = after_bus("{line}\nCarried 3-1.")
  expect summary(minutes) == Summary { decided: [(bus, 4, [3])], flagged: [3] }
  expect absent(minutes).is_empty()
}

test "two members can leave together" {
  minutes = after_bus("Lee and Chen left at 8:15.")
  expect minutes.flag_count() == 0 and absent(minutes) == ["Mei Chen", "Tom Lee"]
}
