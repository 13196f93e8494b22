import ./helpers { after_amendment, flags, pending, remarks, results }
import ./voting

test "attendance follows the caret" {
  review = Review("Present: Ana, Ben.\r\nIt rained. Ben left. Ben returned.")
  expect [0, 1, 31, 32, 41, 42].map(caret => review.meeting_at(caret).house().present)
    == [0, 2, 2, 1, 1, 2]
}

test "a stranger is flagged, unless the line is a note" {
  expect flags(Review("Present: Ana\nThe auditor arrived.\nNote: Tea arrived. Pat left."))
    == ["2: “The auditor” isn't listed as a member"]
}

test "correcting an earlier departure rechecks every later vote" {
  minutes = """
    Present: Ana, Ben, Cy, Di. Absent: Ed.
    Cy and Di left.
    Ana moved that we meet in May. Vote: 2-0.
    Ana moved that we meet at six. Vote: 2-1.
    Ana moved that we adjourn. Vote: 4-0.
    """
  expect flags(Review(minutes)) == [
    "3: No quorum: 2 present, 3 needed",
    "4: Too many votes: 3 counted, but 2 present",
    "4: No quorum: 2 present, 3 needed",
    "5: Too many votes: 4 counted, but 2 present",
    "5: No quorum: 2 present, 3 needed",
  ]
  expect flags(Review(minutes.replace("Cy and ", "")))
    == ["5: Too many votes: 4 counted, but 3 present"]
}

test "each kind of question is held to its own threshold" {
  minutes = """
    Present: Ana, Ben, Cy, Di, Ed. Budget motions need two thirds of those present.
    Ana moved a budget motion that we spend £9 now.
    Ben moved to strike "now". Carried 3-2.
    Carried 3-2.
    Ana moved that we wait. Carried 3-2.
    Ana moved a bugdet motion that we spend £5.
    Carried 3-2.
    """
  expect flags(Review(minutes)) == [
    "4: Recorded as carried, but it needs 4 in favor",
    "6: No threshold is given for bugdet motions",
    "7: No threshold is given for bugdet motions",
  ]
}

test "a motion's kind counts even if it's given before “moved”" {
  opening = "Present: Ana, Ben, Cy, Di, Ed. Budget motions need two thirds of those present.\n"
  moved = each("was moved by Ana", "was moved", "was then moved", "has been moved")
  expect flags(Review("{opening}A budget motion {moved} that we spend £9. Carried 3-2."))
    == ["2: Recorded as carried, but it needs 4 in favor"]

  ordinary = each("A motion", "The following motion", "After the budget debate, motion")
  expect flags(Review("{opening}{ordinary} {moved} that we wait. Carried 3-2.")).is_empty()
  expect flags(Review("{opening}Ana opposed a budget motion and moved that we wait. Carried 3-2."))
    .is_empty()
}

test "a budget motion needs its own threshold, with or without an article" {
  opening = "Present: Ana, Ben, Cy, Di, Ed. Budget motions need two thirds of those present.\n"
  moved = each("Ana moved budget motion", "Budget motion moved by Ana", "Budget motion: Ana moved")
  expect flags(Review("{opening}{moved} that we spend £9. Carried 3-2."))
    == ["2: Recorded as carried, but it needs 4 in favor"]
}

test "wording whose end is a guess is flagged, until it's put in quotes" {
  text = each(
    "that we close the stop at St. Mary's",
    "that we fund Corridor B. Ana left",
    "that we use the amt. agreed in May",
    "that we act as follows: 1. Buy a bus",
  )
  expect flags(Review("Present: Ana. Ana moved {text}."))[0].contains("where the wording ends")
  expect flags(Review("Present: Ana. Ana moved \"{text}\".")).is_empty()
}

test "tallies and outcomes are paired from the top, each once at most" {
  amendment = "4: Amendment (Chen) carried 3–2 (3 needed)"
  expect remarks(after_amendment("Vote: 3-2. Carried. Vote: 1-4.", :five))
    == [amendment, "4: Motion (Ruiz) lost 1–4 (3 needed)"]
  expect remarks(after_amendment("Carried. Vote: 3-2. Lost.", :five))
    == [amendment, "4: Motion (Ruiz) lost without a count"]
  expect remarks(after_amendment("Vote: 3-2. The motion carried. Vote: 4-1.", :five))
    == [amendment, "4: Motion (Ruiz) carried 4–1 (3 needed)"]
}

test "a vote that was unanimous can have a tally too" {
  votes = each("Carried unanimously. Vote: 5-0.", "Vote: 5-0. Carried unanimously.")
  expect remarks(after_amendment(votes, :five)) == ["4: Amendment (Chen) carried 5–0 (3 needed)"]
}

test "any sentence parts a tally from an outcome" {
  between = each("There was a pause.", "Note: a pause.\n", "Quorum: 2.", "\n4.\n")
  minutes = after_amendment("Vote: 3-2. {between} Carried.", :five)
  expect results(minutes)
    == ["Amendment (Chen) carried 3–2 (3 needed)", "Motion (Ruiz) carried without a count"]
  expect minutes.flag_count() == 0
}

test "a vote that's out of turn settles nothing by its second sentence" {
  votes =
    each("The motion carried. Vote: 3-2.", "On the motion, the vote was 3-2. The motion carried.")
  expect remarks(after_amendment(votes, :five))
    == ["4: Out of turn: the amendment has to be settled first"]
}

table Defeat  | text: Str {
  lost        | "was lost"
  failed      | "failed"
  fails       | "fails"
  defeated    | "was defeated"
  rejected    | "was rejected by the committee"
  fell        | "fell on a show of hands"
  not_carried | "was not carried"
  not_agreed  | "was not agreed"
}

type Few = Int where 0 <= it <= 5

fn written(count: Few, is_in_words: Bool) -> Text {
  if is_in_words { copy ["none", "one", "two", "three", "four", "five"][count] } else { "{count}" }
}

test "what was defeated by one number to another changes nothing" (
  defeat: Defeat,
  first: Few,
  second: Few,
  is_in_words: Bool,
) {
  // A line break ends a sentence, and then only "votes" makes the rest a tally.
  (gap, noun) = each((" ", " "), (" ", " votes "), ("\n", " votes "))
  (ending, abstentions): (Str, voting.Votes?) = each(("", none), (", with 1 abstention", 1))
  minutes = Review("""
    Present: Ana, Ben, Cy, Di, Ed, Flo, Gus, Hal, Ida, Jo, Kit.
    Ana moved that we go now. Ben moved to strike "now".
    The amendment {defeat.text}{gap}by {written(first, is_in_words)}{noun}to {written(second, is_in_words)}{ending}.
    """)

  tally = voting.Tally { ayes: min(first, second), noes: max(first, second), abstentions }
  expect minutes.entries.any(
    entry => entry.statement == :vote(:at_depth(1), :counted(tally, :lost, false))
  )
  expect pending(minutes) == ["“that we go now”"]
  expect minutes.flag_count() == 0
}

test "every other form gives the votes in favor first" (first: Few, second: Few) {
  form = each(
    "Lost N-M.",
    "Lost by N-M.",
    "Lost, N votes to M.",
    "Lost by a vote of N to M.",
    "Lost by N for, M against.",
    "By N votes to M, the amendment was lost.",
    "Lost. The vote was N votes to M.",
    "The committee voted by N votes to M. Lost.",
    "The committee voted by N votes to M.",
    "Carried by N votes to M.",
    "Carried. By N votes to M.",
  )
  minutes = Review(form.replace("N", "{first}").replace("M", "{second}"))
  tally = voting.Tally { ayes: first, noes: second }
  expect minutes.entries.any(
    entry => entry.statement is :vote(_, :counted(found, _, _)) and found == tally
  )
}

test "no part of a vote is passed over" {
  vote = each(
    "With 2 abstentions, the motion carried 4-1.",
    "On a recorded vote of 9 to 2, the motion carried.",
    "* 9-2, carried.",
    "Carried 9:2.",
  )
  expect flags(Review("Present: Ana, Ben, Cy, Di, Ed. Ana moved that we go.\n{vote}")) is [flag]
    and flag.starts_with("2: Not understood: write a vote")
}

test "an outcome in an aside is checked against the tally" {
  expect flags(
    Review("Present: Ana, Ben. Ana moved that we go. Vote: 2 for, 0 against (motion lost).")
  ) == ["1: Recorded as lost, but it has the 2 in favor that it needs"]
}

test "an amendment's end isn't passed over for the vote after it" {
  ending = each("was lost", "fell", "was withdrawn")
  expect remarks(after_amendment("After the amendment {ending}, carried 5-0.", :five)) is [flag]
    and flag.starts_with("4: Not understood: give the result its own sentence")
}

test "a stated threshold is applied or flagged" {
  (rule, flag) = each(
    ("2.1 Motions need two thirds.", "2: Recorded as carried, but it needs 4 in favor"),
    ("- Quorum: 6.", "2: No quorum: 5 present, 6 needed"),
    ("The chair said that motions need two thirds.", "1: Not understood: write a threshold"),
    ("Motions need a unanimous vote.", "2: Recorded as carried, but it needs 5 in favor"),
    ("Motions need a unanimous vote of the members.", "1: Not understood: write a threshold"),
  )
  raised =
    flags(Review("Present: Ana, Ben, Cy, Di, Ed. {rule}\nAna moved that we go. Carried 3-2."))
  expect raised is [only] and only.starts_with(flag)
}

test "a withdrawal hides no departure and no vote" {
  (first, flag) = each(
    ("After Lee left,", "4: Not understood: give each arrival or departure"),
    ("The motion carried 9-0 and", "4: Not understood: write a vote"),
  )
  expect remarks(after_amendment("{first} Chen withdrew her amendment.", :five)) is [only]
    and only.starts_with(flag)
}

test "what's said of the motion isn't done to its amendment" {
  line = each(
    `An amendment to the motion was moved by Lee to add "by bus".`,
    "The motion was deferred with its amendment.",
    "4.2 On the motion to buy a bus, the vote was 5-0.",
  )
  expect remarks(after_amendment(line, :five))
    == ["4: Out of turn: the amendment has to be settled first"]
}

test "an aside or a second list adds nobody to those present" {
  list = each(
    "Ana (Annie) Ruiz, Mei Chen",
    "Ana Ruiz (chair (acting), East), Mei Chen",
    "Ana Ruiz, Mei Chen; Absent: Tom Lee",
    "Ana R., Mei C. Absent: Tom L., Ida Berg",
  )
  expect flags(Review("Present: {list}.\nAna moved that we go. Carried 3-0."))
    .any(flag => flag.starts_with("2: Too many votes"))
}

test "a member who has gone isn't silently counted" {
  movement = each(
    "Cy left the council chamber at 8.",
    "Cy returned the keys and left.",
    "Cy left. Cy returned a call.",
  )
  expect not flags(Review("Present: Ana, Ben, Cy. {movement} Ana moved to go. Carried 3-0."))
    .is_empty()
}

test "“unanimous” adds only a flag, and only with votes on both sides" (ayes: Few, noes: Few) {
  form = each(
    "Carried _ #-%.",
    "Lost _ by # votes to %.",
    "The committee voted _ #-%.",
    "The committee voted _ #-%. Carried.",
    "Lost. The vote was _ #-%.",
    "Carried _. Ayes #. Noes %. One abstained.",
  )
  vote = "Present: Ana, Ben, Cy. Ana moved that we go. {form}"
    .replace("#", "{ayes}")
    .replace("%", "{noes}")
  raised = flags(Review(vote.replace("_", each("unanimous", "unanimously"))))
  others = raised.filter(flag => not flag.starts_with("1: Called unanimous"))
  expect others == flags(Review(vote.replace("_", "")))
  expect raised.size - others.size == if ayes > 0 and noes > 0 { 1 } else { 0 }
}

test "a member who is listed again by part of their name is counted once" {
  expect flags(Review("Present: Ana Ruiz, Mei Chen, Ruiz.\nChen moved that we go. Carried 3-0."))
    == ["1: Ana Ruiz is listed twice", "2: Too many votes: 3 counted, but 2 present"]
}

test "“that we strike” is a motion, which is flagged if another question is pending" {
  text = "that we " + each(
    `strike "red"`,
    `add the words "by May"`,
    `change "red" to "blue"`,
    `delete 'red'`,
    `amend the motion by striking "red"`,
    `amend by striking "red"`,
  )
  opening = "Present: Ana, Ben. Ana moved that we buy a red bus."
  minutes = "{opening}\nBen moved {text}."
  expect flags(Review(minutes)) is [flag] and flag.starts_with("2: Looks like an amendment")
  expect Review("{minutes} Carried 2-0.").at_end.floor == Review(opening).at_end.floor
  expect flags(Review("{opening} Carried 2-0. Ben moved {text}.")).is_empty()
  expect flags(Review("{opening} Ben moved “{text}”.")).is_empty()
  expect flags(Review("{opening} Ben moved that we {each("add a stop", "amend the bylaws")}."))
    .is_empty()
}
