// What a vote is taken to say, and when it can't be read.
import ../decisions
import ../describe
import ../floor { Naming }
import ../helpers { after_amendment, after_bus, decided, flags, pending, report, results }
import ../review { Entry, Review }
import ../voting

test "an amendment that was defeated by four votes to one changes nothing" {
  minutes =
    after_amendment("The amendment was defeated by 4 votes to 1.\nThe motion carried 5-0.", :five)
  expect results(minutes)[0] == "Amendment (Chen) lost 1–4 (3 needed)"
  expect report(minutes) == """
    Decisions

    1. “that we buy a red bus”
       Motion (Ruiz) carried 5–0 (3 needed), line 5

    """
}

table Defeat  | text: Str {
  lost        | "was lost"
  failed      | "failed"
  fails       | "fails"
  defeated    | "was defeated"
  rejected    | "was rejected by the committee"
  fell        | "fell on a show of hands"
  not_carried | "was not carried"
  not_agreed  | "was not agreed"
}

type Few = Int where 0 <= it <= 5

fn written(count: Few, is_in_words: Bool) -> Text {
  if is_in_words { copy ["none", "one", "two", "three", "four", "five"][count] } else { "{count}" }
}

fn vote_in(entry: Entry) -> (Naming?, voting.Ballot)? {
  :vote(about, ballot) | :joined(:tally(about, ballot)) = entry.statement else return none
  (about, ballot)
}

test "what was defeated by one number to another changes nothing" (
  defeat: Defeat,
  first: Few,
  second: Few,
  is_in_words: Bool,
) {
  // A line break ends a sentence, and then only "votes" makes the rest a tally.
  (gap, noun) = each((" ", " "), (" ", " votes "), ("\n", " votes "))
  (ending, abstentions): (Str, voting.Votes?) = each(("", none), (", with 1 abstention", 1))
  minutes = Review("""
    Present: Ana, Ben, Cy, Di, Ed, Flo, Gus, Hal, Ida, Jo, Kit.
    Ana moved that we go now. Ben moved to strike "now".
    The amendment {defeat.text}{gap}by {written(first, is_in_words)}{noun}to {written(second, is_in_words)}{ending}.
    """)

  tally = voting.Tally { ayes: min(first, second), noes: max(first, second), abstentions }
  expect minutes.entries.any(
    entry => vote_in(entry)
      == (some(Naming.at_depth(1)), voting.Ballot.counted(tally, :lost, false))
  )
  expect pending(minutes) == ["“that we go now”"]
  expect minutes.flag_count() == 0
}

test "every other form gives the votes in favor first" (first: Few, second: Few) {
  form = each(
    "Lost N-M.",
    "Lost by N-M.",
    "Lost, N votes to M.",
    "Lost by a vote of N to M.",
    "Lost by N for, M against.",
    "By N votes to M, the amendment was lost.",
    "Lost. The vote was N votes to M.",
    "The committee voted by N votes to M. Lost.",
    "The committee voted by N votes to M.",
    "Carried by N votes to M.",
    "Carried. By N votes to M.",
  )
  minutes = Review(form.replace("N", "{first}").replace("M", "{second}"))
  tally = voting.Tally { ayes: first, noes: second }
  expect minutes.entries.any(
    entry => vote_in(entry) is some((_, :counted(found, _, _))) and found == tally
  )
}

test "a vote that's called unanimous is flagged if it has votes on both sides" {
  minutes = after_bus(
    """
      Result: 9-2
      Carried.
      Lee moved that we paint it.
      Ayes 2
      Noes - 0
      One member abstained.
      Carried.
      Chen moved that we sell it. Vote: 2 for, 1 against. Carried unanimously.
      """,
    :three,
  )
  expect decisions.adopted(minutes)
      .map(made => "{describe.settlement(made.settlement)}, {made.line}")
    == [
      "Motion (Ruiz) carried 9–2 (6 needed), 3",
      "Motion (Lee) carried 2–0, 1 abstaining (2 needed), 8",
      "Motion (Chen) carried 2–1 (2 needed), 10",
    ]
  expect flags(minutes) == [
    "3: Too many votes: 11 counted, but 3 present",
    "10: Called unanimous, but it has 2 in favor and 1 against",
  ]
}

test "“unanimous” adds only a flag, and only with votes on both sides" (ayes: Few, noes: Few) {
  form = each(
    "Carried _ #-%.",
    "Lost _ by # votes to %.",
    "The committee voted _ #-%.",
    "The committee voted _ #-%. Carried.",
    "Lost. The vote was _ #-%.",
    "Carried _. Ayes #. Noes %. One abstained.",
  )
  vote = "Present: Ana, Ben, Cy. Ana moved that we go. {form}"
    .replace("#", "{ayes}")
    .replace("%", "{noes}")
  raised = flags(Review(vote.replace("_", each("unanimous", "unanimously"))))
  others = raised.filter(flag => not flag.starts_with("1: Called unanimous"))
  expect others == flags(Review(vote.replace("_", "")))
  expect raised.size - others.size == if ayes > 0 and noes > 0 { 1 } else { 0 }
}

test "no part of a vote is passed over" {
  vote = each(
    "With 2 abstentions, the motion carried 4-1.",
    "On a recorded vote of 9 to 2, the motion carried.",
    "* 9-2, carried.",
    "Carried 9:2.",
  )
  expect flags(Review("Present: Ana, Ben, Cy, Di, Ed. Ana moved that we go.\n{vote}")) is [flag]
    and flag.starts_with("2: Not understood: write a vote")
}

test "an outcome in an aside is checked against the tally" {
  expect flags(
    Review("Present: Ana, Ben. Ana moved that we go. Vote: 2 for, 0 against (motion lost).")
  ) == ["1: Recorded as lost, but it has the 2 in favor that it needs"]
}

test "talk of an amendment doesn't settle it, so its vote doesn't adopt the motion" {
  talk = each(
    "The committee agreed to put the amendment to a vote.",
    "The amendment referred to the color of the bus.",
  )
  minutes = after_amendment("{talk} Berg spoke. Vote: 4-1.", :five)
  expect decided(minutes).is_empty()
  expect pending(minutes) == ["“that we buy a bus”"]
    and report(minutes).contains("pending\nMotion (Ruiz): ")
}
