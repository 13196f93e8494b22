part of split_votes

// Pairing one more entry keeps the earlier pairs, since no half of a pair can be joined again.
pub proof fn pairing_goes_on(
  unpaired: [Entry],
  minutes: Str,
  history: [Meeting],
  next: Meeting,
  before: [Entry],
  after: [Entry],
) {
  require 0 < history.size <= before.size
  require are_paired(unpaired, minutes, history, before)
  require has_no_split_vote(before, minutes, history)
  require is_paired_at(
    before,
    minutes,
    history.size - 1,
    history[history.size - 1].floor.questions,
    after,
  )

  claim are_paired(unpaired, minutes, history + [next], after)
  claim has_no_split_vote(after, minutes, history + [next])

  at = history.size - 1
  pending = history[at].floor.questions

  // What joining leaves is neither a half nor a count, so any that remain are as they were written.
  prove every other, entry in before {
    entry.statement == unpaired[other].statement
      or entry.statement is :joined(:tally(..) | :outcome)
  }

  prove every other, entry in after {
    entry.statement == before[other].statement or entry.statement is :joined(:tally(..) | :outcome)
  }

  prove every partner in 0..before.size {
    if are_one_vote(before, minutes, at, partner, pending) {
      are_one_vote(unpaired, minutes, at, partner, pending)
        and are_joined(unpaired, at, partner, after)
    }
  }

  longer = history + [next]
  prove every first in 0..before.size {
    every second in 0..before.size {
      if is_pair(unpaired, minutes, history, first, second, before) {
        is_pair(unpaired, minutes, longer, first, second, after)
      }
    }
  }
}
