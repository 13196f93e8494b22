part of guarantees

proof fn only_moving_adds_a_copy(before: Meeting, entry: Entry, after: Meeting, moved_at: Size) {
  require review.leads_to(before, entry, after)

  claim copies(after, moved_at)
    <= copies(before, moved_at) + if entry.start == moved_at { 1 } else { 0 }

  pending = before.floor.questions
  if entry.effect.settlement is some(settlement) {
    beneath = pending[..pending.size - 1]
    if settlement.takes_procedural_effect() {
      carrying_out_adds_no_copy(
        settlement.question,
        entry.start,
        procedure.target(settlement.question, beneath, before.archive),
        beneath,
        before.archive.records,
        after.floor.questions,
        after.archive.records,
        moved_at,
      )
    }
  }
}

proof fn carrying_out_adds_no_copy(
  question: Question,
  offset: Size,
  found: Size?,
  pending: [Question],
  records: [Record],
  pending_after: [Question],
  records_after: [Record],
  moved_at: Size,
) {
  require procedure.is_carried_out(
    question, offset, found, pending, records, pending_after, records_after,
  )

  claim copies_in(pending_after, moved_at) + copies_in_records(records_after, moved_at)
    <= copies_in(pending, moved_at) + copies_in_records(records, moved_at)
}
