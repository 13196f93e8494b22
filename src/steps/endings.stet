// How a question leaves the floor, with a vote or without.
part of meeting

fn Meeting.settle(edit self, about: Naming?, fate: Fate, offset: Size) -> Effect {
  if not @floor.is_in_turn(about) { return Effect { flags: [@turn_flag(about)] } }

  degree = @floor.degree(@floor.questions.size - 1)
  question = @floor.settle(fate is :voted(vote) and vote.verdict.outcome is :carried)
  settlement = Settlement { question, degree, fate }
  if settlement.takes_procedural_effect() {
    done = procedure.carry_out(settlement.question, offset, edit @floor, edit @archive)
    @has_just_set_aside = done == :set_aside
  } else if settlement.archived_as() is some(state) {
    @archive.add(Record { motion: settlement.question, left_at: offset, state })
  }

  Effect { settlement }
}

fn Meeting.defer(edit self, deferral: Deferral, follows_vote: Bool, offset: Size) -> Effect {
  is_repeat = follows_vote and deferral.follows_statement and deferral.about is not :motion_to(_)
  if is_repeat { return Effect {} }

  // Committees differ on what this means, so it can only repeat a vote.
  if deferral.verb is :lay_on_table { return Effect { flags: [:unclear(:withdrawal)] } }
  if not @floor.is_in_turn(:main_motion) { return Effect { flags: [@turn_flag(deferral.about)] } }
  @settle(deferral.about, :set_aside(deferral.verb), offset)
}
