part of guarantees

proof fn only_moving_adds_a_copy(before: Meeting, entry: Entry, after: Meeting, moved_at: Size) {
  require review.leads_to(before, entry, after)

  claim copies(after, moved_at)
    <= copies(before, moved_at) + if entry.start == moved_at { 1 } else { 0 }

  pending = before.floor.questions
  if entry.effect.settlement is some(settlement) {
    beneath = pending[..pending.size - 1]
    prove pending == beneath + [settlement.question]
    if settlement.takes_procedural_effect() {
      carrying_out_adds_no_copy(
        settlement.question,
        entry.start,
        procedure.target(settlement.question, beneath, before.archive),
        beneath,
        before.archive.records,
        after.floor.questions,
        after.archive.records,
        moved_at,
      )
    } else {
      settling_adds_no_copy(pending, settlement.has_carried(), after.floor.questions, moved_at)
    }
  }
}

proof fn settling_adds_no_copy(
  before: [Question],
  has_carried: Bool,
  after: [Question],
  moved_at: Size,
) {
  require floor.is_settled(before, has_carried, after)

  claim before.size > 0
    and copies_in(after, moved_at) == copies_in(before[..before.size - 1], moved_at)

  rest = before[..before.size - 1]
  if after != rest {
    at = rest.size - 1
    prove rest == rest[..at] + [rest[at]] and after == rest[..at] + [after[at]]
  }
}

proof fn carrying_out_adds_no_copy(
  question: Question,
  offset: Size,
  found: Size?,
  pending: [Question],
  records: [Record],
  pending_after: [Question],
  records_after: [Record],
  moved_at: Size,
) {
  require procedure.is_carried_out(
    question, offset, found, pending, records, pending_after, records_after,
  )

  claim copies_in(pending_after, moved_at) + copies_in_records(records_after, moved_at)
    <= copies_in(pending, moved_at) + copies_in_records(records, moved_at)

  if found is some(at) {
    prove if at < pending.size { pending == pending[..at] + [pending[at]] + pending[at + 1..] }
    prove if at < records.size { records == records[..at] + [records[at]] + records[at + 1..] }
  }
}
