// What a list, an arrival or a departure does to the meeting.
part of meeting

fn Meeting.take_list(edit self, heading: roll.Heading, names: [Text], times: [Text]) -> List<Flag> {
  @roll.take_list(heading, names).map(problem => Flag.attendance(problem))
    + times.map(aside => Flag.time_in_list(aside))
}

fn Meeting.move_members(
  edit self,
  movement: roll.Movement,
  names: [Text],
  other_words: [Text],
) -> List<Flag> {
  var raised = record_each(edit @roll, movement, names)
  @roll.check_all_moved(other_words, names) catch problem { raised.push(:attendance(problem)) }
  raised
}

fn record_each(edit attendance: Roll, movement: roll.Movement, names: [Text]) -> List<Flag> {
  claim roll.have_moved((old attendance).members, movement, names, attendance.members)
  claim if result.is_empty() { roll.are_members(attendance.members, names) }

  var raised = List<Flag>()
  for at, name in names {
    invariant if raised.is_empty() { roll.are_members(attendance.members, names[..at]) }

    attendance.record(movement, name) catch problem { raised.push(:attendance(problem)) }
  }

  raised
}
