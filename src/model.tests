// Writes the minutes of a random meeting, while a plain model works out what they should come to.
// The model follows SPEC.md, and calls none of the program's code.
import ./decisions
import ./review { Review }
import ./wording

type Person = ana | ben | cy | di | ed
type Few = Int where 0 <= it <= 5

type Step =
  | come_or_go(Person)
  | move
  | insert(Few)
  | replace(Few)
  | strike(Few)
  | vote(Few, Few, Few)
  | withdraw

type Kind = motion | edit_at | strike

// Every word is unique. An amendment puts `words` at `at` in its target, in place of `removed`
// words. One that strikes looks for its own `words` instead.
type Pending { kind: Kind, words: List<Text>, at: Size = 0, removed: Size = 0 }

type Model {
  minutes: Text = "Present: Ana, Ben, Cy, Di, Ed. Quorum: 4. Motions need 2/3 of those present.\n",
  away: Set<Person> = Set(),
  pending: List<Pending> = [],
  adopted: List<Text> = [],
  // For each vote, whether it had too many votes, and whether too few members were there.
  checks: List<(Bool, Bool)> = [],
}

fn Model.take_step(edit self, step: Step) {
  fresh: List<Text> = ["x{@minutes.size}", "y{@minutes.size}"]
  words = fresh.join(" ")
  target: List<Text> = @pending.last()?.words else []
  match step {
    :come_or_go(person) => if @away.swap_remove(person) {
      @minutes.add("{person.name} returned. ")
    } else {
      @away.add(person)
      @minutes.add("{person.name} left.\n")
    }
    :vote(ayes, noes, abstentions) => @vote(ayes, noes / 2, abstentions / 3)
    :withdraw => {
      depth = @pending.reversed().find_where(question => question.kind is :motion) else return
      @minutes.add("The {"amendment to the ".repeat(depth)}motion was withdrawn. ")
      _ = @pending.pop()
    }
    :insert(choice) if not target.is_empty() => {
      at = choice % target.size
      @minutes.add("Ben moved to insert \"{words}\" before \"{target[at]}\".\n")
      @pending.push(Pending { kind: :edit_at, words: fresh, at })
    }
    :replace(choice) if not target.is_empty() => {
      at = choice % target.size
      @minutes.add("Cy moved to amend by replacing \"{target[at]}\" with \"{words}\". ")
      @pending.push(Pending { kind: :edit_at, words: fresh, at, removed: 1 })
    }
    :strike(choice) if not target.is_empty() => {
      word = target[choice % target.size]
      @minutes.add("Di moved to strike \"{word}\". ")
      @pending.push(Pending { kind: :strike, words: [word] })
    }
    else => {
      @minutes.add("Ana moved \"{words}\". There was a debate.\n")
      @pending.push(Pending { kind: :motion, words: fresh })
    }
  }
}

fn Model.vote(edit self, ayes: Int, noes: Int, abstentions: Int) {
  @minutes.add("Vote: {ayes} for, {noes} against, {abstentions} abstaining.\n")
  present = 5 - @away.size
  @checks.push((ayes + noes + abstentions > present, present < 4))
  question = @pending.pop() else return
  if question.kind is :motion {
    if ayes > 0 and 3 * ayes >= 2 * present { @adopted.push(question.words.join(" ")) }
    return
  }

  if ayes <= noes { return }

  edit words = @pending[@pending.size - 1].words
  if question.kind is :edit_at {
    words = words[..question.at] + question.words + words[question.at + question.removed..]
  } else if question.words is [struck] {
    words.retain(word => word != struck)
  }
}

test "the minutes come to what the model says" (steps: List<Step>) {
  var model = Model {}, moments = List<(Size, List<Text>)>()
  for step in steps {
    model.take_step(step)
    moments.push((model.minutes.size, model.pending.map(question => question.words.join(" "))))
  }

  minutes = Review(model.minutes)
  for (caret, expected) in moments {
    pending = minutes.meeting_at(caret).floor.questions
    expect pending.map(question => wording.join(question.words)) == expected
  }

  adopted = decisions.adopted(minutes)
  expect adopted.map(decision => wording.join(decision.settlement.question.words)) == model.adopted

  votes = minutes.entries.filter(entry => entry.statement is :vote(..))
  expect model.checks == votes.map(
    entry => (
      entry.effect.flags.any(flag => flag is :exceeds_present(..)),
      entry.effect.flags.any(flag => flag is :no_quorum(..)),
    )
  )
}

const fragments =
  `Ana Ben É left came in stepped out and , . : ( ) " “ ” "bus" "" moved that to amend by`
    + " Motion motions the amendment striking insert after with seconded was withdrawn not carried"
    + " Vote for against no 5 0 - 2/3 % need of Quorum Present After"

test "no jumble of the phrases' words causes a panic" (choices: List<u8>) {
  words = fragments.words().list()
  var minutes = "Present: Ana. Ana moved that we buy a bus.\n"
  for choice in choices.first_items(40) {
    minutes.add(words[choice % words.size] + if choice < 224 { " " } else { "" })
    _ = decisions.report_text(Review(minutes))
  }
}

const help: Str = embed "help.txt"

test "every phrase can be read at each letter as it's typed" {
  for size in 0..=help.size {
    expect decisions.report_text(Review(help.first_bytes(size))).starts_with("Decisions\n")
  }
}
