// Arrivals and departures.
import ../helpers { Summary, after_bus, bus, flags, report, summary }
import ../review { Review }

fn absent(minutes: Review) -> List<Text> {
  minutes.at_end.roll.members.filter(member => not member.is_present).map(member => member.written)
}

test "a departure that names another member is flagged, and moves just the first" {
  line = each(
    "Lee left at 8:15 and Chen at 8:30.",
    "Lee left at 8:15, as did Chen.",
    "Lee left the room with Chen.",
  )
  minutes = after_bus("{line}\nCarried 3-1.")
  expect summary(minutes) == Summary { decided: [(bus, 4, [3, 4])], flagged: [3, 4] }
  expect absent(minutes) == ["Tom Lee"]
  expect minutes.entries.last()?.effect.flags == [:exceeds_present(4, 3)]
}

test "leaving the chambers or the boardroom is flagged, and moves nobody" {
  line = each("Lee left the Council Chambers at 8.", "Lee left the boardroom.")
  minutes = after_bus("{line}\nCarried 3-1.")
  expect summary(minutes) == Summary { decided: [(bus, 4, [3])], flagged: [3] }
  expect absent(minutes).is_empty()
}

test "two members can leave together" {
  minutes = after_bus("Lee and Chen left at 8:15.")
  expect minutes.flag_count() == 0 and absent(minutes) == ["Mei Chen", "Tom Lee"]
}

// Several of these share a part of their names.
const members: List<Text> = [
  "Ana Ruiz", "Ben Ruiz", "Mr Day", "Mrs Day", "Tom Lee Jr", "Tom Lee Sr", "Éva O'Neill",
  "Jan van Dijk", "Pat Hall",
]

// Each of these singles out the member in the same position.
const mentions: List<Text> = [
  "Ana", "Cllr Ben Ruiz", "Mr Day", "Mrs Day", "Tom Lee Jr", "Lee Sr", "O’NEILL", "van dijk",
  "hall",
]

// Who moves goes in place of the @, the verb in place of the underscore, and another member in
// place of the #.
const forms: List<Text> = [
  "@ _ at 8:15 and # at 8:30.",
  "@ _, as did #.",
  "@ _ the room with #.",
  "@ _ (so did #).",
  "@ _ early; # followed.",
  "@ _ at 8, just before #'s departure.",
  "@, with #, _.",
  "@ (and #) _ at 8.",
  "With #, @ _.",
  "@ thanked # and _.",
]

fn with_everyone(are_present: Bool, line: Str) -> Review {
  Review("{if are_present { "Present" } else { "Absent" }}: {members.join(", ")}.\n{line}")
}

test "a member who is named in a movement is moved, or it's flagged" (mover: u8, other: u8) {
  (first, second) = (mover % members.size, other % members.size)
  (verb, is_departure) = each(("left", true), ("arrived", false), ("joined", false))
  line = each(forms).replace("@", mentions[first]).replace("_", verb).replace("#", mentions[second])
  minutes = with_everyone(is_departure, line)
  has_moved = minutes.at_end.roll.members[second].is_present != is_departure
  expect (line, has_moved or minutes.flag_count() > 0) == (line, true)
}

test "a movement that names only those whom it moves isn't flagged" (mover: u8, other: u8) {
  (first, second) = (mover % members.size, other % members.size)
  subject = mentions[first] + if first == second { "" } else { " and {mentions[second]}" }
  rest = each(
    "",
    " at 8 p.m.",
    " the hall",
    " for the day",
    " by the van",
    `, saying "Ana knows"`,
    " the room with Kim",
  )
  line = "{subject} left{rest}"
  expect (line, with_everyone(true, line).flag_count()) == (line, 0)
}

test "whatever is called a room or a chamber is flagged, unless it's the meeting's" {
  place =
    each("chambers", "rooms", "boardroom", "Board-Room", "courtrooms", "antechamber", "Guildhall")
  name = each("", "Council ", "members' ", "2nd floor ") + place
  (verb, is_departure) =
    each(("left", true), ("withdrew from", true), ("exited", true), ("returned to", false))
  minutes = with_everyone(is_departure, "Ana {verb} the {name}{each("", " at 8", " angrily")}.")
  expect minutes.flag_count() == 1
  expect minutes.at_end.roll.members[0].is_present == is_departure
}

test "a member who leaves isn't counted, and one who was excused is flagged" {
  minutes = after_bus("Lee leaves.\nChen {each("was excused", "exited")}.\nCarried 3-0.", :three)
  expect flags(minutes) == [
    "4: Not understood: give each arrival or departure its own sentence, as in “Lee left at 8.”",
    "5: Too many votes: 3 counted, but 2 present",
  ]
}

test "a member who has gone isn't silently counted" {
  movement = each(
    "Cy left the council chamber at 8.",
    "Cy returned the keys and left.",
    "Cy left. Cy returned a call.",
  )
  expect not flags(Review("Present: Ana, Ben, Cy. {movement} Ana moved to go. Carried 3-0."))
    .is_empty()
}

test "a member who is named in the opening of a departure is flagged too" {
  expect report(after_bus("After Chen spoke, Lee left.\nCarried 3-0.")) == """
    Decisions

    1. “that we buy a red bus”
       Motion (Ruiz) carried 3–0 (2 needed), line 4
       FLAGGED: see line 3

    Flags
    Line 3: “Chen” is named but isn't moved: give each arrival or departure its own sentence

    """
}

test "arriving or leaving twice is flagged" {
  expect flags(after_bus("Lee arrived.\nLee left.\nLee left."))
    == ["3: Tom Lee is already present", "5: Tom Lee isn't present"]
}

test "a name that fits two members is flagged, and moves neither" {
  minutes = Review("""
    Members present: Ana Ruiz, Ben Ruiz, Mei Chen.
    Members absent: Tom Lee, Ida Berg.
    Motions need 60 percent of all members.
    Ruiz left.
    Chen moved that we walk. Carried 3-0.
    """)
  expect report(minutes) == """
    Decisions

    1. “that we walk”
       Motion (Chen) carried 3–0 (3 needed), line 5

    Flags
    Line 4: “Ruiz” could be more than one member

    """
}
