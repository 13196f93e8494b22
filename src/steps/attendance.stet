// What a list, an arrival or a departure does to the meeting.
part of meeting

fn Meeting.take_list(edit self, heading: roll.Heading, names: [Text], times: [Text]) -> List<Flag> {
  @roll.take_list(heading, names).map(problem => Flag.attendance(problem))
    + times.map(aside => Flag.time_in_list(aside))
}

fn Meeting.move_members(
  edit self,
  movement: roll.Movement,
  names: [Text],
  other_words: [Text],
) -> List<Flag> {
  var raised = record_each(edit @roll, movement, names)
  @roll.check_all_moved(other_words, names) catch problem { raised.push(:attendance(problem)) }
  raised
}

fn record_each(edit attendance: Roll, movement: roll.Movement, names: [Text]) -> List<Flag> {
  claim roll.have_moved((old attendance).members, movement, names, attendance.members)
  claim if result.is_empty() { roll.are_members(attendance.members, names) }

  var raised = List<Flag>()
  for at, name in names {
    invariant if raised.is_empty() { roll.are_members(attendance.members, names[..at]) }

    attendance.record(movement, name) catch problem { raised.push(:attendance(problem)) }
  }

  raised
}

// The roll follows the list, and a time in it is flagged.
pub spec fn is_listed(
  before: Roll,
  heading: roll.Heading,
  names: [Text],
  times: [Text],
  raised: [Flag],
  after: Roll,
) -> Bool {
  roll.follows_list(before, heading, names, raised.any(flag => flag is :attendance(_)), after)
    and (times.is_empty() or not raised.is_empty())
}

// Just those who are named have moved. Unless there's a flag, they're all members, and nobody else
// who is named in the sentence is left on the wrong side of the door.
pub spec fn are_moved(
  before: Roll,
  movement: roll.Movement,
  names: [Text],
  other_words: [Text],
  raised: [Flag],
  after: Roll,
) -> Bool {
  roll.have_moved(before.members, movement, names, after.members)
    and if raised.is_empty() {
      roll.are_members(after.members, names)
        and roll.name_nobody_else(after.members, other_words, names)
        and every word in other_words {
          every member in after.members {
            if Name(word).can_stand_for(member.name) { member.is_present == (movement is :arrived) }
          }
        }
    }
}
