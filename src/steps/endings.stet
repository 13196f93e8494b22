// How a question leaves the floor, with a vote or without.
part of meeting

fn Meeting.settle(edit self, about: Naming?, fate: Fate, offset: Size) -> Effect {
  if not @floor.is_in_turn(about) { return Effect { flags: [@turn_flag(about)] } }

  degree = @floor.degree(@floor.questions.size - 1)
  question = @floor.settle(fate is :voted(vote) and vote.verdict.outcome is :carried)
  settlement = Settlement { question, degree, fate }
  if settlement.takes_procedural_effect() {
    done = procedure.carry_out(settlement.question, offset, edit @floor, edit @archive)
    @has_just_set_aside = done == :set_aside
  } else if settlement.archived_as() is some(state) {
    @archive.add(Record { motion: settlement.question, left_at: offset, state })
  }

  Effect { settlement }
}

fn Meeting.defer(edit self, deferral: Deferral, follows_vote: Bool, offset: Size) -> Effect {
  is_repeat = follows_vote and deferral.follows_statement and deferral.about is not :motion_to(_)
  if is_repeat { return Effect {} }

  // Committees differ on what this means, so it can only repeat a vote.
  if deferral.verb is :lay_on_table { return Effect { flags: [:unclear(:withdrawal)] } }
  if not @floor.is_in_turn(:main_motion) { return Effect { flags: [@turn_flag(deferral.about)] } }
  @settle(deferral.about, :set_aside(deferral.verb), offset)
}

// Only the innermost question is ever settled, in the words that it had, and the words of the
// others change only by an amendment that carried.
pub spec fn is_only_innermost_settled(
  before: [Question],
  settled: Settlement?,
  after: [Question],
) -> Bool {
  settlement = settled else return after.first_items(before.size) == before
  settlement.question == before.last()
    and floor.has_degree(before, before.size - 1, settlement.degree)
    and (settlement.takes_procedural_effect()
      or floor.is_settled(before, settlement.has_carried(), after))
}

// A procedural motion that carried acts on just its target. Otherwise the archive only gains an
// ordinary motion that was voted on or set aside.
pub spec fn is_followed_through(
  before: Meeting,
  settled: Settlement?,
  offset: Size,
  after: Meeting,
) -> Bool {
  if settled is some(settlement) and settlement.takes_procedural_effect() {
    beneath = before.floor.questions[..before.floor.questions.size - 1]
    procedure.is_carried_out(
      settlement.question,
      offset,
      procedure.target(settlement.question, beneath, before.archive),
      beneath,
      before.archive.records,
      after.floor.questions,
      after.archive.records,
    )
  } else {
    is_archived(before.archive.records, settled, offset, after.archive.records)
  }
}

pub spec fn is_archived(
  before: [Record],
  settled: Settlement?,
  offset: Size,
  after: [Record],
) -> Bool {
  settlement = settled else return after == before
  if settlement.question.kind is not :motion(_) { return after == before }

  (motion, left_at) = (settlement.question, offset)
  match settlement.fate {
    :voted(vote) => after == before + [Record { motion, left_at, state: :voted(vote) }]
    :set_aside(verb) =>
      after == before + [Record { motion, left_at, state: :set_aside(:declaration(verb), []) }]
    :dropped(_) => after == before
  }
}

// A vote or a withdrawal settles a question exactly when it's in turn. Otherwise it's flagged, and
// leaves the floor alone.
pub spec fn is_ended_in_turn(before: Floor, about: Naming?, effect: Effect, after: Floor) -> Bool {
  if means_innermost(before.questions, about) {
    effect.settlement is not none
  } else {
    effect.settlement is none and after == before and not effect.flags.is_empty()
  }
}

// "The motion was deferred" can set aside only an ordinary motion. If it sets nothing aside, it's
// flagged, unless it comes straight after a vote that did.
pub spec fn is_deferred(before: Meeting, deferral: Deferral, effect: Effect, after: Floor) -> Bool {
  if effect.settlement is some(settlement) {
    settlement.fate == :set_aside(deferral.verb) and settlement.question.kind is :motion(_)
  } else {
    after == before.floor
      and (not effect.flags.is_empty()
        or (before.has_just_set_aside and deferral.follows_statement))
  }
}
