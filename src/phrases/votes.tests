import ../floor { Naming }
import ../procedure
import ../review { Review }
import ../settlements { Effect }
import ../statements { Deferral, Reason }
import ../voting { Outcome, Tally }
import ./helpers { proposal, statement }

test "a tally can be written in many ways" {
  line = each(
    "Vote: 5 for, 2 against, 1 abstention.",
    "5 for, 2 against (Lee and Chen), 1 abstained",
    "Against: 2; for: 5; abstaining: 1.",
    "Five in favour, two opposed and one abstention.",
    "Vote: 5 yes, 2 no, 1 abstain",
    "20:15 The committee voted 5–2–1.",
    "After a long debate, the vote was 5 votes to 2, with 1 abstention.",
  )
  expect statement(line)
    == :vote(none, :counted(Tally { ayes: 5, noes: 2, abstentions: 1 }, none, false))
}

test "a vote can name its question and its outcome" {
  expect statement("The motion, as amended, was carried (7 for, none against, no abstentions).")
    == :vote(:at_depth(0), :counted(Tally { ayes: 7, noes: 0, abstentions: 0 }, :carried, false))
  expect statement("The amendment to the amendment was not carried, 3-4.")
    == :vote(:at_depth(2), :counted(Tally { ayes: 3, noes: 4 }, :lost, false))
  expect statement("On the motion to buy a bus, the vote was 3-4.")
    == :vote(:at_depth(0), :counted(Tally { ayes: 3, noes: 4 }, none, false))
  expect statement("On being put to the vote it was carried.") == :vote(none, :uncounted(:carried))
  expect statement("Carried unanimously.") == :vote(none, :unanimous(:carried))
  expect statement("The amendment was lost on a show of hands.")
    == :vote(:at_depth(1), :uncounted(:lost))
}

test "a tally is never guessed at" {
  line = each(
    "Vote: 5 for",
    "Vote: 5 for, 2 for, 1 against.",
    "Vote: 1,000 for, 2 against.",
    "Vote: 5 for, 2 agianst.",
    "Vote: 5 for, 2 against (Lee abstained).",
    "Carried 99999999999999999999-2.",
    "Motion 3 carried 5-2.",
    "The motion nearly carried.",
    "Councillors rejected the amendment.",
    "The amendment was withdrawn and the motion carried 5-2.",
    "The motion carried and was lost.",
    "The motion carried 5-2 and Ruiz left.",
  )
  expect statement(line) == :unclear(:vote)
}

test "a vote doesn't hide a departure, and a motion doesn't hide a vote" {
  expect statement("After Ruiz left, the motion carried 5-2.") == :unclear(:movement)
  expect statement("The motion was withdrawn and Ruiz left.") == :unclear(:movement)
  expect proposal("Ruiz moved that we wait, which carried 5-2.").unclear == :result
}

test "numbers and verbs in prose aren't votes" {
  line = each(
    "2027-01-08",
    "4.",
    "Patel agreed with the motion.",
    "Berg spoke against the motion, saying the scheme had failed.",
    "The motion was put to the vote.",
    "The survey was carried out in May.",
    "Spending was 400 against a budget of 500.",
    "Chen withdrew her objection to the motion.",
  )
  expect statement(line) is none
}

test "a question can end without a vote" {
  expect statement("The amendment was withdrawn by Chen.") == :dropped(:at_depth(1), :withdrawn)
  expect statement("Chen withdrew her motion.") == :dropped(:at_depth(0), :withdrawn)
  expect statement("The chair ruled the amendment out of order.")
    == :dropped(:at_depth(1), :out_of_order)
  expect statement("The motion failed for lack of a second.")
    == :dropped(:at_depth(0), :not_seconded)
  expect statement("The amendment was not seconded.") == :dropped(:at_depth(1), :not_seconded)
  expect statement("The motion was deferred to March.")
    == :deferral(Deferral { about: :at_depth(0), verb: :defer })
}

type Few = Int where 0 <= it <= 9

const frames: List<Text> = [
  "With _, ",
  "After a recorded vote of _, ",
  "Following a _ ballot, ",
  "* _, ",
  "4.2 _ ",
  "_: ",
]

fn is_whole_or_flagged(line: Str, whole: Tally) -> Bool {
  match statement(line) {
    some(:vote(_, :counted(tally, some(:carried), false))) =>
      Tally { ..tally, abstentions: tally.abstentions else 0 } == whole
    some(:unclear(:vote)) => true
    else => false
  }
}

test "a vote is read with all of its numbers, or is flagged" (
  ayes: Few,
  noes: Few,
  abstentions: Few,
) {
  frame = each(frames)
  sides = each(
    "{ayes}-{noes}",
    "{ayes}:{noes}",
    "{ayes} votes to {noes}",
    "{ayes} for and {noes} against",
    "ayes {ayes} noes {noes}",
  )
  expect is_whole_or_flagged("{frame.replace("_", sides)}the motion carried.", Tally {
    ayes,
    noes,
    abstentions: 0,
  })

  rest = "{abstentions} abstaining"
  for (first, second) in [(sides, rest), (rest, sides)] {
    line = "{frame.replace("_", first)}the motion carried, {second}."
    expect is_whole_or_flagged(line, Tally { ayes, noes, abstentions })
  }
}

test "a number that's no part of the tally can open a vote" {
  opening = each(
    "4.2",
    "At 7:45 pm,",
    "On the 2027-28 budget,",
    "After 2 members spoke against,",
    "With no abstentions,",
  )
  expect statement("{opening} the motion carried 4-1.")
    == :vote(:at_depth(0), :counted(Tally { ayes: 4, noes: 1 }, :carried, false))
  expect statement("After a debate for 10 minutes, carried at 8:05.")
    == :vote(none, :uncounted(:carried))
}

table Verb | outcome: Outcome {
  carried  | :carried
  passed   | :carried
  adopted  | :carried
  agreed   | :carried
  approved | :carried
  lost     | :lost
  failed   | :lost
  rejected | :lost
}

table Named | text: Str                        | degree: Size {
  motion    | "the motion"                     | 0
  amended   | "the motion as amended"          | 0
  amendment | "the amendment"                  | 1
  inner     | "the amendment to the amendment" | 2
}

test "an outcome settles a question only if it's said of the question" (verb: Verb, named: Named) {
  (question, done) = (named.text, verb.name)
  manner = each("a roll call", "a show of hands", "a voice vote")
  for line in [
    "{question} was {done} on {manner}.",
    "On {manner} {question} was {done}.",
    "{question} was put to {manner} and {done}.",
    "The committee {done} {question} by {manner}.",
    "{question} was {done} to ({manner}).",
  ] {
    expect (line, statement(line))
      == (line, :vote(:at_depth(named.degree), :uncounted(verb.outcome)))
  }

  for line in [
    "The committee {done} to put {question} to {manner}.",
    "It was {done} to vote on {question}.",
    "Members {done} {manner} on {question}.",
    "{manner} was {done}.",
    "The call was {done} at 8:15.",
    "{question} was {done} to the committee.",
    "Members agreed with {question}.",
  ] {
    expect (line, statement(line)) == (line, :unclear(:vote))
  }
}

test "a question is put off only if that's done to it" (named: Named) {
  (verb, means): (Str, procedure.Verb) =
    each(("deferred", :defer), ("postponed", :postpone), ("referred", :refer))
  put_off: Statement = if named.degree == 0 {
    :deferral(Deferral { about: :at_depth(0), verb: means })
  } else {
    :dropped(:at_depth(named.degree), :deferred)
  }

  expect statement("{named.text} was {verb} to the May meeting.") == put_off
  expect statement("{named.text.trim_prefix("the ")} {verb} to May.") == put_off
  expect statement("{named.text} {verb} {each("the cost", "to the May meeting")}.") is none
  expect statement("{named.text} was referred to {each("by Chen", "in the report")}.") is none
}

// Each way that a question can end. It goes in place of the underscore.
table Ending   | form: Str {
  carried      | "_ carried"
  counted      | "_ was lost 1-4"
  withdrawn    | "_ was withdrawn"
  withdrew     | "Chen withdrew _"
  ruled_out    | "_ was ruled out of order"
  ruled        | "the chair ruled _ out of order"
  deferred     | "_ was deferred"
  not_seconded | "_ was not seconded"
  lapsed       | "_ failed for lack of a second"
}

fn Ending.of(self, named: Named) -> Text { @form.replace("_", named.text) }

test "two events in one sentence are flagged" (ending: Ending, named: Named) {
  event = each("Lee left", "Lee arrived", "the amendment to {named.text} carried 3-2")
  for line in [
    "After {event}, {ending.of(named)}.",
    "{event} and {ending.of(named)}.",
    "{event}; {ending.of(named)}.",
  ] {
    expect (line, statement(line) is some(:unclear(_))) == (line, true)
  }
}

fn about(line: Str) -> Naming? {
  match try statement(line) {
    :vote(named, _) | :dropped(named, _) => named
    :deferral(deferral) => deferral.about
    :proposal(moved) => moved.about
    else => none
  }
}

test "a sentence is about the question that it names" (ending: Ending, named: Named, other: Named) {
  opening = each("", "4.2 ", "At 8:15, ", "* ")
  for line in [
    "{ending.of(named)}.",
    "After debating {other.text}, {ending.of(named)}.",
    "On {named.text} about buses, the vote was 3-2.",
    "{named.text} was withdrawn in view of {other.text}.",
    "Chen, who preferred {other.text}, withdrew {named.text}.",
    "Chen moved an amendment to {named.text} to strike \"red\".",
    "An amendment to {named.text} was moved by Chen to strike \"red\".",
    "After debating {other.text}, an amendment to {named.text} was moved to strike \"red\".",
  ] {
    expect (line, about("{opening}{line}")) == (line, some(:at_depth(named.degree)))
  }
}

test "an ending of someone's amendment is never passed over" (ending: Ending) {
  line = ending.form.replace("_", "Chen's amendment").replace("was", each("was", "has been"))
  expect (line, statement(line) is some(:unclear(_))) == (line, true)
}

test "an ending that names no question has to be the whole sentence" {
  ending = each("Withdrawn", "Not seconded", "No seconder", "There was no seconder")
  reason: Reason = if ending == "Withdrawn" { :withdrawn } else { :not_seconded }
  for line in [
    copy ending,
    "{ending}.",
    "{ending.upper_ascii()}!",
    "- {ending}.",
    "4.2 {ending}.",
  ] {
    expect (line, statement(line)) == (line, :dropped(none, reason))
  }

  for line in ["{ending} last year.", "Route 9: {ending}.", "3 {ending}.", "{ending}?"] {
    expect (line, statement(line) is none) == (line, true)
  }
}

test "a question that's only said to be tabled or lapsed is flagged" (named: Named) {
  verb = each("was tabled", "has been tabled", "was then tabled until May", "lapsed", "had lapsed")
  for subject in [
    copy named.text,
    "4.2 {named.text}",
    "After a debate, {named.text}",
    "{named.text} to buy a bus",
    "Chen's amendment",
    "The question",
  ] {
    minutes = Review("Present: Ana. Ana moved that we go.\n{subject} {verb}.")
    expect (subject, minutes.entries[2].effect)
      == (subject, Effect { flags: [:unclear(:withdrawal)] })
  }

  for subject in ["The permit", "Lee, opposing {named.text}, said that the permit"] {
    expect statement("{subject} {verb}.") is none
  }

  expect statement("{named.text} concerns a permit that {verb}.") is none
  expect statement("{named.text} on the lapsed permit was debated.") is none
  expect helpers.moved("After {named.text} {verb}, Lee left.") == (:left, ["Lee"])
  expect statement("{named.text} lapsed for want of a seconder.")
    == :dropped(:at_depth(named.degree), :not_seconded)
}

test "the advice says whether an opening holds another result, or may hold more of this one" {
  expect statement("After a 9-2 vote, carried 3-1.") == :unclear(:second_result)
  expect statement("After a 9-2 vote, carried.") == :unclear(:vote)
  expect statement("After an amendment on lost property, carried 3-1.") == :unclear(:vote)
}
