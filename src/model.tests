// Writes the minutes of a random meeting, while a plain model works out what they should come to.
// The model follows SPEC.md and README.md, and calls none of the program's code.
import random
import ./decisions
import ./describe
import ./review { Review }
import ./wording

type Person = ana | ben | cy | di | ed
type Few = Int where 0 <= it <= 5
type Depth = Int where 0 <= it <= 2

type Step =
  | come_or_go(Person)
  | state(Rule)
  | move(Adjective, Category)
  | insert(Few)
  | replace(Few)
  | strike(Few)
  | vote(Few, Few, Few, Writing)
  // These two name the question at this depth, whichever is innermost.
  | vote_on(Depth, Few, Few, Writing)
  | withdraw_at(Depth)
  | withdraw(Dropping)
  | move_to(Verb, Aim)
  // "The motion was deferred", or with false, "was tabled".
  | put_off(Bool)
  | talk_of_casting_vote

table Verb   | text: Str {
  close      | "close debate"
  lay        | "table"
  refer      | "refer"
  resume     | "resume"
  reconsider | "reconsider"
  rescind    | "rescind"
}

fn Verb.goes_back(self) -> Bool { self is :resume | :reconsider | :rescind }

// A quotation is the first word of one of the motions that have left, or one that most motions
// have.
type Aim = the_motion | the_amendment | own_word(Few) | common_word

// How the clerk ends the innermost question without naming it.
table Dropping | text: Str {
  withdrawn    | "Withdrawn"
  not_seconded | "Not seconded"
  no_seconder  | "No seconder"
  in_full      | "There was no seconder"
}

type Rule =
  | fixed_quorum(Few)
  | quorum_of_members(Fraction)
  | for_motions(Adjective, Category, Fraction, Whole)
  | for_amendments(Fraction, Whole)
  | for_verb(Verb, Fraction, Whole)

type Category = ordinary | budget | procedural

// None of these makes a motion of another kind.
table Adjective | text: Str {
  missing       | ""
  substantive   | "substantive "
  further       | "further "
  second        | "second "
  new           | "new "
}

table Fraction | text: Str {
  majority     | "a majority"
  half         | "half"
  third        | "one third"
  two_thirds   | "2/3"
  quarters     | "three quarters"
  over_sixty   | "more than 60%"
}

table Whole | text: Str {
  cast      | "votes cast"
  present   | "those present"
  members   | "all members"
}

fn Fraction.is_reached(self, count: Int, whole: Int) -> Bool {
  count > 0 and match self {
    :majority => 2 * count > whole
    :half => 2 * count >= whole
    :third => 3 * count >= whole
    :two_thirds => 3 * count >= 2 * whole
    :quarters => 4 * count >= 3 * whole
    :over_sixty => 5 * count > 3 * whole
  }
}

fn Rule.text(self) -> Text {
  match self {
    :fixed_quorum(count) => "Quorum: {count}"
    :quorum_of_members(fraction) => "Quorum: {fraction.text} of members"
    :for_motions(adjective, category, fraction, whole) =>
      "All {adjective.text}{category.name} motions need {fraction.text} of {whole.text}"
    :for_amendments(fraction, whole) => "Amendments need {fraction.text} of {whole.text}"
    :for_verb(verb, fraction, whole) =>
      "Motions to {verb.text} need {fraction.text} of {whole.text}"
  }
}

// How the clerk writes a vote down. The outcome that's declared may not be the tally's.
type Writing {
  form: Form,
  is_in_counts: Bool,
  is_declared_carried: Bool,
  defeat: Defeat,
  is_called_unanimous: Bool,
  names_question: (Bool, Bool),
  gap: Gap,
  casting: Casting,
  repeats: Repeat,
}

// Which of the tally's numbers an outcome in its own sentence gives again.
type Repeat = nothing | sides | all_numbers

// A casting vote that's a sentence of its own may name the question at any depth.
type Casting = not_given | on_outcome | after_tally(is_for: Bool, named: Depth?)

type Numbers { ayes: Int, noes: Int, abstentions: Int }

type Form = tally | outcome | both | tally_then_outcome | outcome_then_tally

table Defeat      | text: Str {
  lost            | "lost"
  did_not_carry   | "did not carry"
  did_not_pass    | "did not pass"
  failed_to_carry | "failed to carry"
}

table Gap     | text: Str {
  space       | " "
  line_break  | "\n"
  blank_lines | "\r\n \r\n\n"
}

// Whether the vote's first or second part names the question. A count can't.
fn Writing.is_named(self, part: Size) -> Bool {
  is_tally = (@form, part) is (:tally | :tally_then_outcome, 0) | (:outcome_then_tally, 1)
  if is_tally and @is_in_counts { return false }
  if part == 0 { @names_question.0 } else { @names_question.1 }
}

fn Writing.is_repeated(self) -> Bool {
  @repeats is not :nothing and @form is :tally_then_outcome | :outcome_then_tally
}

// Returns whether the casting vote is for, and what it names, if this form has room for one.
fn Writing.casting_vote(self) -> (Bool, Depth?)? {
  match @casting {
    :on_outcome if @form is :both or @is_repeated() => (@is_declared_carried, none)
    :after_tally(is_for, named) if @form is not :outcome => (is_for, named)
    else => none
  }
}

fn Writing.named_first(self) -> Writing {
  Writing {
    ..self,
    is_in_counts: @is_in_counts and @form is :outcome_then_tally,
    names_question: (true, @names_question.1),
  }
}

type Check {
  line: Size,
  has_too_many_votes: Bool,
  lacks_quorum: Bool,
  is_misdeclared: Bool,
  is_not_unanimous: Bool,
  is_refused: Bool,
  has_void_casting_vote: Bool,
  is_tie_broken: Bool,
}

fn Check.is_flagged(self) -> Bool {
  @has_too_many_votes
    or @lacks_quorum
    or @is_misdeclared
    or @is_not_unanimous
    or @is_refused
    or @has_void_casting_vote
}

type Kind = motion(Category) | procedural(Verb) | edit_at | strike

// No word is twice in a question. An amendment puts `words` at `at` in its target, in place of
// `removed` words. One that strikes looks for its own `words` instead.
type Pending {
  kind: Kind,
  words: List<Text>,
  at: Size = 0,
  removed: Size = 0,
  id: Size = 0,
  is_closed: Bool = false,
  // A procedural motion has the id of its target, and any word that it quoted.
  target: Size? = none,
  quoted: Text? = none,
}

// A motion that has left the floor, with any questions that were on top of it.
type Gone { questions: List<Pending>, line: Size, standing: Standing }
type Standing = set_aside | carried | lost | rescinded(line: Size)

type Adopted { words: Text, line: Size, rescinded_line: Size?, flagged_lines: List<Size> }

type Model {
  minutes: Text = "Present: Ana, Ben, Cy, Di, Ed.\n",
  rules: List<Rule> = [],
  away: Set<Person> = Set(),
  pending: List<Pending> = [],
  gone: List<Gone> = [],
  flagged_lines: Map<Size, List<Size>> = Map(),
  all_flagged_lines: List<Size> = [],
  checks: List<Check> = [],
  // Where the last vote that set a motion aside ends in the minutes.
  set_aside_end: Size? = none,
  // The form of the last vote, its numbers, the depth that it's about, and where it ends in the
  // minutes.
  last_vote: (Form, Numbers, Size?, Size)? = none,
  // Where the last tie with no casting vote ends in the minutes.
  tie_end: Size? = none,
}

fn Model.take_step(edit self, step: Step) {
  fresh: List<Text> = ["x{@minutes.size}", "y{@minutes.size}"]
  words = fresh.join(" ")
  target = (@pending.last()?.words else []).filter(word => not word.starts_with("\""))
  match step {
    :come_or_go(person) => if @away.swap_remove(person) {
      @minutes.add("{person.name} returned. ")
    } else {
      @away.add(person)
      @minutes.add("{person.name} left.\n")
    }
    :state(rule) => {
      @minutes.add("{rule.text()}. ")
      @rules.push(rule)
    }
    :vote(ayes, noes, abstentions, writing) =>
      @vote(@depth(), ayes, noes / 2, abstentions / 3, writing)
    :vote_on(depth, ayes, noes, writing) => @vote(depth, ayes, noes / 2, 0, writing.named_first())
    :withdraw_at(depth) => @withdraw(depth)
    :withdraw(dropping) => if @pending.pop() is not none { @minutes.add("{dropping.text}. ") }
    :move_to(verb, aim) => @move_to(verb, aim)
    :put_off(is_deferred) => @put_off(is_deferred)
    :talk_of_casting_vote => {
      if @tie_end == @minutes.size { @flag(@minutes.count("\n")) }
      @minutes.add("Ana's casting vote was discussed. ")
    }
    :insert(choice) if not target.is_empty() => {
      at = choice % target.size
      question = Pending { kind: :edit_at, words: fresh, at }
      @move(:ben, question, "to insert \"{words}\" before \"{target[at]}\".\n")
    }
    :replace(choice) if not target.is_empty() => {
      at = choice % target.size
      question = Pending { kind: :edit_at, words: fresh, at, removed: 1 }
      @move(:cy, question, "to amend by replacing \"{target[at]}\" with \"{words}\". ")
    }
    :strike(choice) if not target.is_empty() => {
      word = target[choice % target.size]
      @move(:di, Pending { kind: :strike, words: [word] }, "to strike \"{word}\". ")
    }
    else => {
      (adjective, category): (Adjective, Category) = if step is :move(word, chosen) {
        (word, chosen)
      } else {
        (:missing, :ordinary)
      }

      kind = adjective.text + if category is :ordinary { "" } else { "{category.name} " }
      label = if kind.is_empty() { "" } else { "a {kind}motion " }
      question = Pending { kind: :motion(category), words: fresh + ["bus"] }
      @move(:ana, question, "{label}\"{words} bus\". There was a debate.\n")
    }
  }
}

fn Model.depth(self) -> Size? {
  @pending.reversed().find_where(question => question.kind is :motion(_) | :procedural(_))
}

// A flag marks every question that's pending, and the target of any. Lines are given from 0, and
// shown from 1.
fn Model.flag(edit self, line: Size) {
  @all_flagged_lines.push_unique(line + 1)
  for question in @pending {
    for id in [question.id, question.target else question.id] {
      @flagged_lines.get_or_insert(id, []).push_unique(line + 1)
    }
  }
}

// The ids of the questions that such a motion could be aimed at, with the latest last.
fn Model.possible_targets(self, verb: Verb, quoted: Text?) -> List<Size> {
  if verb is :close { return @pending.map(question => question.id) }
  if not verb.goes_back() {
    return @pending.filter(question => question.kind is :motion(_)).map(question => question.id)
  }

  @gone
    .filter(
      gone => (verb, gone.standing) is (:resume, :set_aside)
        | (:reconsider, :carried | :lost)
        | (:rescind, :carried)
    )
    .filter(gone => quoted is none or quoted is some(word) and gone.questions[0].words.has(word))
    .map(gone => gone.questions[0].id)
}

fn Model.move_to(edit self, verb: Verb, aim: Aim) {
  quoted: Text? = match aim {
    :own_word(choice) if verb.goes_back() and not @gone.is_empty() =>
      @gone[choice % @gone.size].questions[0].words.first() else "tram"
    :common_word if verb.goes_back() => "bus"
    else => none
  }

  object = match (verb, aim, quoted) {
    (_, _, some(word)) => " \"{word}\""
    (:close, :the_amendment, _) => " on the amendment"
    (_, :the_amendment, _) => " the amendment"
    (:close, _, _) | (:lay, :common_word, _) => ""
    else => " the motion"
  }

  possible = @possible_targets(verb, quoted)
  is_single = if aim is :the_amendment {
    verb is :close and @depth() == 1
  } else {
    quoted is none or possible.size == 1
  }

  text = "to {verb.text}{object}"
  words = text.words().map(word => copy word)
  target = if is_single { possible.last() } else { none }
  @move(:ed, Pending { kind: :procedural(verb), words, target, quoted }, "{text}.\n")
}

fn Model.has_target(self, question: Pending) -> Bool {
  (:procedural(verb), some(id)) = (question.kind, question.target) else return false
  possible = @possible_targets(verb, question.quoted)
  if question.quoted is none { possible.has(id) } else { possible == [id] }
}

fn Model.carry_out(edit self, verb: Verb, id: Size, line: Size) {
  if @pending.find_where(question => question.id == id) is some(at) {
    if verb is :close {
      @pending[at].is_closed = true
    } else {
      @gone.push(Gone { questions: @pending.split_off(at), line: line + 1, standing: :set_aside })
      @set_aside_end = @minutes.size
    }

    return
  }

  at = @gone.find_where(gone => gone.questions[0].id == id) else panic("the target is nowhere")
  if verb is :rescind {
    @gone[at].standing = :rescinded(line + 1)
    return
  }

  @pending += @gone.remove(at).questions
  if verb is :reconsider { @pending[@pending.size - 1].is_closed = false }
}

fn Model.put_off(edit self, is_deferred: Bool) {
  (line, is_repeat) = (@minutes.count("\n"), @set_aside_end == @minutes.size)
  @minutes.add("The motion was {if is_deferred { "deferred" } else { "tabled" }}. ")
  if is_repeat { return }

  if is_deferred and @pending.last()?.kind is some(:motion(_)) {
    questions = @pending.split_off(@pending.size - 1)
    @gone.push(Gone { questions, line: line + 1, standing: :set_aside })
  } else {
    @flag(line)
  }
}

fn Model.adopted(self) -> List<Adopted> {
  @gone.filter(gone => gone.standing is :carried | :rescinded(_)).map(gone => Adopted {
    words: gone.questions[0].words.join(" "),
    line: gone.line,
    rescinded_line: if gone.standing is :rescinded(line) { line } else { none },
    flagged_lines: @flagged_lines.get(gone.questions[0].id) else [],
  })
}

// Whether the innermost question has no threshold of its own, or strikes what isn't there.
fn Model.has_defect(self) -> Bool {
  question = @pending.last() else return false
  match question.kind {
    :motion(category) => category is not :ordinary and @stated_threshold(question.kind) is none
    :strike => not (question.words is [word] and @pending[@pending.size - 2].words.has(word))
    :procedural(_) | :edit_at => false
  }
}

fn Model.move(edit self, mover: Person, question: Pending, rest_of_sentence: Str) {
  is_improper = match question.kind {
    :motion(_) => false
    :procedural(_) => question.target is none
    :edit_at | :strike => @pending[@pending.size - 1].is_closed
  }

  @pending.push(Pending { ..question, id: @minutes.size })
  if @away.has(mover) or @has_defect() or is_improper { @flag(@minutes.count("\n")) }
  @minutes.add("Cllr {mover.name} moved {rest_of_sentence}")
}

fn Model.withdraw(edit self, about: Size) {
  @minutes.add("The {"amendment to the ".repeat(about)}motion was withdrawn. ")
  if about == @depth() { _ = @pending.pop() } else { @flag(@minutes.count("\n")) }
}

fn Model.present(self) -> Int { 5 - @away.size }

fn Model.has_quorum(self) -> Bool {
  for rule in reverse @rules {
    if rule is :fixed_quorum(count) { return @present() >= count }
    if rule is :quorum_of_members(fraction) { return fraction.is_reached(@present(), 5) }
  }

  @present() >= 3
}

// The latest rule for this very kind of question.
fn Model.stated_threshold(self, kind: Kind) -> (Fraction, Whole)? {
  for rule in reverse @rules {
    match rule {
      :for_motions(_, category, fraction, whole) if kind == :motion(category) =>
        return (fraction, whole)
      :for_amendments(fraction, whole) if kind is :edit_at | :strike => return (fraction, whole)
      :for_verb(verb, fraction, whole) if kind == :procedural(verb) => return (fraction, whole)
      else => {}
    }
  }

  none
}

fn Model.is_enough(self, kind: Kind, ayes: Int, noes: Int) -> Bool {
  ordinary = @stated_threshold(:motion(:ordinary))
  fallback = match kind {
    :motion(_) => ordinary
    :procedural(_) => @stated_threshold(:motion(:procedural)) else ordinary
    :edit_at | :strike => none
  }

  (fraction, whole) = @stated_threshold(kind) else fallback else (Fraction.majority, Whole.cast)
  fraction.is_reached(ayes, match whole {
    :cast => ayes + noes
    :present => @present()
    :members => 5
  })
}

// A clerk has to part two votes that would read as one: by naming another question, or else by a
// sentence between them.
fn Model.part_from_last_vote(edit self, about: Size?, numbers: Numbers, writing: Writing) {
  (form, last_numbers, depth, end) = @last_vote else return
  completes_it = match (form, writing.form) {
    (:tally, :outcome | :outcome_then_tally) | (:outcome, :tally | :tally_then_outcome) => true
    (:tally, :both) | (:both, :tally | :tally_then_outcome) => numbers == last_numbers
    else => false
  }

  if end == @minutes.size
      and completes_it
      and not (writing.is_named(0) and about is not none and about != depth) {
    @minutes.add(if writing.gap is :space { "There was a pause. " } else { "Note: a pause.\n" })
  }
}

// Returns the line where the tally ends, or that of the outcome if there's no tally.
fn Model.write_vote(edit self, about: Size?, numbers: Numbers, writing: Writing) -> Size {
  @part_from_last_vote(about, numbers, writing)
  Numbers { ayes, noes, abstentions } = numbers
  tally = if writing.is_in_counts and writing.form is not :both {
    ["Noes: {noes}", "Ayes: {ayes}", "Abstentions: {abstentions}"].join(".{writing.gap.text}")
  } else {
    "Vote: {ayes} for, {noes} against, {abstentions} abstaining"
  }

  verb = if writing.is_declared_carried { "carried" } else { writing.defeat.text }
  var outcome = if writing.is_called_unanimous { "{verb} unanimously" } else { copy verb }
  if writing.is_repeated() {
    outcome.add(" {ayes}-{noes}")
    if writing.repeats is :all_numbers { outcome.add("-{abstentions}") }
    if writing.casting is :on_outcome { outcome.add(" on the chair's casting vote") }
  }

  parts: List<Text> = match writing.form {
    :tally => [tally]
    :outcome => [outcome]
    :both if writing.casting is :on_outcome => ["{outcome}: {tally} on the chair's casting vote"]
    :both => ["{outcome}: {tally}"]
    :tally_then_outcome => [tally, outcome]
    :outcome_then_tally => [outcome, tally]
  }

  var line: Size = 0
  for at, part in parts {
    if at == 0 or part == tally { line = @minutes.count("\n") + part.count("\n") }
    if writing.is_named(at) and about is some(depth) {
      @minutes.add("The {"amendment to the ".repeat(depth)}motion: ")
    }

    @minutes.add("{part}.{writing.gap.text}")
    if writing.casting is :after_tally(is_for, named) and part.contains(tally) {
      side = if is_for { "for" } else { "against" }
      name = named.map(depth => " the {"amendment to the ".repeat(depth)}motion") else ""
      @minutes.add("The chair gave a casting vote {side}{name}.{writing.gap.text}")
    }
  }

  @last_vote = (writing.form, numbers, about, @minutes.size)
  line
}

// However it's written, a vote settles one question at most.
fn Model.vote(edit self, about: Size?, ayes: Int, noes: Int, abstentions: Int, writing: Writing) {
  line = @write_vote(about, Numbers { ayes, noes, abstentions }, writing)
  is_in_turn = about is not none and about == @depth()
  is_counted = writing.form is not :outcome
  given = writing.casting_vote()
  ends_with_bare_tally = match writing.form {
    :outcome => false
    :tally_then_outcome => writing.is_repeated() and writing.casting is not :on_outcome
    :outcome_then_tally => writing.casting is not :after_tally(..)
    :tally | :both => given is none
  }

  if ends_with_bare_tally and ayes == noes { @tie_end = @minutes.size }

  casting_is_for: Bool? = match given {
    some((is_for, named)) if is_in_turn and ayes == noes and (named is none or named == about) =>
      is_for
    else => none
  }

  has_carried = @pending.last() is some(put)
    and if casting_is_for is some(is_for) {
      if is_for {
        @is_enough(put.kind, ayes + 1, noes)
      } else {
        @is_enough(put.kind, ayes, noes + 1)
      }
    } else if is_counted {
      @is_enough(put.kind, ayes, noes)
    } else {
      writing.is_declared_carried and @is_enough(put.kind, @present(), 0)
    }

  is_said_to_carry: Bool? = if writing.form is :tally {
    casting_is_for
  } else {
    writing.is_declared_carried
  }

  check = Check {
    line,
    has_too_many_votes: is_counted and ayes + noes + abstentions > @present(),
    lacks_quorum: not @has_quorum(),
    is_misdeclared: is_in_turn and is_said_to_carry == (not has_carried),
    is_not_unanimous: writing.is_called_unanimous
      and writing.form is not :tally | :outcome
      and ayes > 0
      and noes > 0,
    is_refused: not is_in_turn,
    has_void_casting_vote: given is not none
      and casting_is_for is none
      and (ayes != noes or is_in_turn),
    is_tie_broken: casting_is_for is not none,
  }

  @checks.push(check)
  has_lost_target = @pending.last() is some(put) and put.target is not none and not @has_target(put)
  is_flagged = check.is_flagged() or @has_defect() or has_lost_target
  if is_flagged { @flag(line) }
  if is_in_turn { @settle(has_carried, line) }

  // What a vote brings back is marked by it too.
  if is_flagged { @flag(line) }
}

fn Model.settle(edit self, has_carried: Bool, line: Size) {
  question = @pending.remove(@pending.size - 1)
  if question.kind is :motion(_) {
    standing: Standing = if has_carried { :carried } else { :lost }
    @gone.push(Gone { questions: [question], line: line + 1, standing })
    return
  }

  if not has_carried { return }
  if question.kind is :procedural(verb) {
    if question.target is some(id) and @has_target(question) { @carry_out(verb, id, line) }
    return
  }

  edit words = @pending[@pending.size - 1].words
  if question.kind is :edit_at {
    words = words[..question.at] + question.words + words[question.at + question.removed..]
  } else if question.words is [struck] {
    words.retain(word => word != struck)
  }
}

test "the minutes come to what the model says" (rules: List<Rule>, agenda: List<List<Step>>) {
  strict: List<Rule> = [:fixed_quorum(4), :for_motions(:missing, :ordinary, :two_thirds, :present)]

  // Several lists are joined, since one is seldom long enough to stack amendments and settle them.
  expect_as_modeled(each(rules, strict), agenda.flat_map(steps => copy steps))
}

// These lean toward what has to come first if a motion is to leave the floor and come back.
type Round =
  | anything(Step)
  | decide(Writing)
  | debate(Few)
  | defer
  | propose(Verb, Aim)
  | carry(Verb, Aim, Writing)
  | carry_latest(Verb, Writing)
  | vote(Writing)
  | tie(Writing)

fn Round.steps(self) -> List<Step> {
  motion: Step = :move(:missing, :ordinary)
  match self {
    :anything(step) => [step]
    :decide(writing) => [
      motion,
      :vote(if writing.is_declared_carried { 3 } else { 0 }, 2, 0, writing),
    ]
    :debate(choice) => [motion, :replace(choice)]
    :defer => [:put_off(true)]
    :propose(verb, aim) => [:move_to(verb, aim)]
    :carry(verb, aim, writing) => [:move_to(verb, aim), :vote(3, 2, 0, writing)]
    :carry_latest(verb, writing) => [:move_to(verb, :the_motion), :vote(3, 2, 0, writing)]
    :vote(writing) => [:vote(3, 2, 0, writing)]
    :tie(writing) => [:vote(2, 4, 0, writing)]
  }
}

test "so do minutes that are mostly procedure" (rules: List<Rule>, agenda: List<List<Round>>) {
  expect_as_modeled(rules, agenda.flat_map(rounds => rounds.flat_map(round => round.steps())))
}

fn pick<T: Copy>(edit rng: random.Rng, choices: [T]) -> T { copy choices[rng.below(choices.size)] }

fn drawn_round(edit rng: random.Rng) -> Round {
  (verb, few) = (pick(edit rng, Verb.all), Few(rng.below(6)))
  aim: Aim = pick(edit rng, [Aim.the_motion, :own_word(few), :common_word])
  writing = Writing {
    form: pick(edit rng, Form.all),
    is_in_counts: rng.chance(0.2),
    is_declared_carried: rng.chance(0.8),
    defeat: :lost,
    is_called_unanimous: false,
    names_question: (rng.chance(0.2), rng.chance(0.2)),
    gap: :line_break,
    casting: pick(edit rng, [
      Casting.not_given,
      :not_given,
      :on_outcome,
      :after_tally(rng.chance(0.5), none),
      :after_tally(rng.chance(0.5), Depth(rng.below(3))),
    ]),
    repeats: pick(edit rng, Repeat.all),
  }

  pick(edit rng, [
    Round.anything(:insert(few)),
    :anything(:come_or_go(:ed)),
    :decide(writing),
    :debate(few),
    :defer,
    :propose(verb, aim),
    :carry(verb, aim, writing),
    :carry_latest(verb, writing),
    :vote(writing),
    :vote(writing),
    :tie(writing),
    :anything(:talk_of_casting_vote),
  ])
}

// Generated lists are seldom long enough for one motion to come and go several times.
test "and so do long ones" {
  for seed in 0..400 {
    var rng = random.new(u64(seed)), steps = List<Step>()
    for _ in 0..50 { steps += drawn_round(edit rng).steps() }
    expect_as_modeled([], steps)

    // Some thresholds overrule a casting vote.
    if seed % 4 == 0 {
      (fraction, whole) = (pick(edit rng, Fraction.all), pick(edit rng, Whole.all))
      expect_as_modeled([:for_motions(:missing, :ordinary, fraction, whole)], steps)
    }
  }
}

fn expect_as_modeled(rules: [Rule], steps: [Step]) {
  var model = Model {}, moments = List<(Size, List<Text>)>()
  for rule in rules { model.take_step(:state(rule)) }
  for step in steps {
    model.take_step(step)
    moments.push((model.minutes.size, model.pending.map(question => question.words.join(" "))))
  }

  minutes = Review(model.minutes)
  for (caret, expected) in moments {
    pending = minutes.meeting_at(caret).floor.questions
    expect pending.map(question => wording.join(question.words)) == expected
  }

  expect model.adopted() == decisions.adopted(minutes).map(decision => Adopted {
    words: wording.join(decision.settlement.question.words),
    line: decision.line,
    rescinded_line: decision.rescinded_line,
    flagged_lines: decision.flagged_lines,
  })

  printed = decisions.report_text(minutes)
  blocks = printed.split_text("\n\n")
  for at, adopted in model.adopted() {
    lines = blocks[at + 1].lines()
    flagged = adopted.flagged_lines.map(line => "line {line}").join(", ")
    expect lines[0] == "{at + 1}. “{adopted.words}”"
    expect lines[2..].map(line => line.trim()).join("")
      == (adopted.rescinded_line.map(line => "RESCINDED, line {line}") else "")
        + if flagged.is_empty() { "" } else { "FLAGGED: see {flagged}" }
  }

  expect_set_aside(model.gone.filter(gone => gone.standing is :set_aside), blocks)

  var flagged_lines =
    minutes.entries.filter(entry => entry.is_flagged()).map(entry => entry.line + 1)
  flagged_lines.dedup()
  expect flagged_lines == model.all_flagged_lines

  votes = minutes.entries.filter(entry => entry.statement is :vote(..) | :joined(:tally(..)))
  expect model.checks == votes.map(entry => Check {
    line: entry.line,
    has_too_many_votes: entry.effect.flags.any(flag => flag is :exceeds_present(..)),
    lacks_quorum: entry.effect.flags.any(flag => flag is :no_quorum(..)),
    is_misdeclared: entry.effect.flags.any(flag => flag is :misdeclared(..)),
    is_not_unanimous: entry.effect.flags.any(flag => flag is :not_unanimous(..)),
    is_refused: entry.effect.flags.any(
      flag => flag is :out_of_turn(..) | :wrong_motion(_) | :nothing_pending
    ),
    has_void_casting_vote: entry.effect.flags.any(
      flag => flag is :no_tie | :casting_vote_on_another
    ),
    is_tie_broken: entry.effect.settlement is some(settled)
      and describe.settlement(settled).contains("casting vote"),
  })
}

// Each question has a line, and then one says how and where they were set aside.
fn expect_set_aside(expected: [Gone], blocks: [Str]) {
  lines = (blocks.first_where(block => block.starts_with("Set aside")) else "Set aside").lines()
  var at: Size = 1
  for gone in expected {
    for question in gone.questions {
      expect lines[at].contains("“{question.words.join(" ")}”")
      at += 1
    }

    expect lines[at].ends_with(", line {gone.line}")
    at += 1
  }

  expect at == lines.size
}

const fragments =
  `Ana Ben É left came in stepped out and , . : ( ) " “ ” "bus" "" moved that to amend by`
    + " Motion motions the amendment striking insert after with seconded was withdrawn not carried"
    + " Vote for against no 5 0 - 2/3 % need of Quorum Present After second which it [ ] Jr"
    + " table tabled deferred be until resume reconsider rescind close debate previous question main On"
    + " on chair chair's gave casting vote favor we"

test "no jumble of the phrases' words causes a panic" (choices: List<u8>) {
  words = fragments.words().list()
  var minutes = "Present: Ana. Ana moved that we buy a bus.\n"
  for choice in choices.first_items(40) {
    minutes.add(words[choice % words.size] + if choice < 224 { " " } else { "" })
    _ = decisions.report_text(Review(minutes))
  }
}

const help: Str = embed "help.txt"

test "every phrase can be read at each letter as it's typed" {
  for size in 0..=help.size {
    expect decisions.report_text(Review(help.first_bytes(size))).starts_with("Decisions\n")
  }
}
