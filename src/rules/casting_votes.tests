// The chair's casting vote, from the typed minutes to what's shown and printed.
import extra/tui
import ../helpers { after_bus, remarks, report }
import ../review { Review }
import ../styles
import ../voting

const carried_on_line_3 = """
  Decisions

  1. “that we buy a red bus”
     Motion (Ruiz) carried 2–2 on the casting vote (3 needed), line 3

  """

const no_decision = "Decisions\nNone.\n"

const no_tie =
  "No tie to break: a casting vote counts only with a tied tally, or straight after one"

test "a tie is carried on the chair's casting vote" {
  line = each(
    "Carried 2-2 on the chair's casting vote.",
    "4.2 The motion was adopted by 2 votes to 2, on the Chair’s casting vote.",
    "After a debate, it passed on the chair's casting vote, 2 for, 2 against.",
    "On the chair's casting vote, the motion carried 2-2.",
    "Result: 2 for, 2 against, carried (on the chair's casting vote)",
  )
  expect report(after_bus(line)) == carried_on_line_3
}

test "a tie is lost on the chair's casting vote, or with none" {
  vote = each("Lost 2-2", "The motion did not carry, 2-2,", "Defeated by 2 votes to 2")
  expect remarks(after_bus("{vote} on the chair's casting vote."))
    == ["3: Motion (Ruiz) lost 2–2 on the casting vote (3 needed)"]
  expect remarks(after_bus("{vote}.")) == ["3: Motion (Ruiz) lost 2–2 (3 needed)"]
  expect report(after_bus("Vote: 2 for, 2 against.")) == no_decision
}

test "the result keeps the tally as written" {
  expect remarks(after_bus("Carried 1-1-2 on the chair's casting vote."))
    == ["3: Motion (Ruiz) carried 1–1, 2 abstaining, on the casting vote (2 needed)"]
  expect remarks(after_bus("Carried 0-0 on the chair's casting vote."))
    == ["3: Motion (Ruiz) carried 0–0 on the casting vote (1 needed)"]
}

test "with no tie, the tally decides" {
  expect remarks(after_bus("Carried 1-2 on the chair's casting vote.")) == [
    "3: Motion (Ruiz) lost 1–2 (2 needed)",
    "3: {no_tie}",
    "3: Recorded as carried, but it needs 2 in favor",
  ]
}

test "it's one more vote toward the committee's own threshold" {
  (rule, outcome, result) = each(
    ("a majority of those present", "Carried", "carried 2–2 on the casting vote (3 needed)"),
    ("half of votes cast", "Lost", "lost 2–2 on the casting vote (3 needed)"),
    ("two thirds of votes cast", "Carried", "lost 2–2 despite the casting vote (4 needed)"),
    ("one third of votes cast", "Lost", "carried 2–2 despite the casting vote (2 needed)"),
  )
  said = remarks(after_bus("Motions need {rule}. {outcome} 2-2 on the chair's casting vote."))
  expect said[0] == "3: Motion (Ruiz) {result}"
  expect said[1..].map(flag => flag.starts_with("3: Recorded as"))
    == if result.contains("despite") { [true] } else { [] }
}

test "it needs both an outcome and a tally in its sentence" {
  line = each("Carried on the chair's casting vote.", "Vote: 2-2 on the chair's casting vote.")
  expect remarks(after_bus(line)) is [flag] and flag.starts_with("3: Not understood: write a vote")
}

test "an opening that only talks of the casting vote gives none" {
  expect remarks(after_bus("After a debate on the chair's casting vote, the motion carried 3-1."))
    == ["3: Motion (Ruiz) carried 3–1 (3 needed)"]
}

test "a procedural motion can carry on it, and a motion that's lost on it can come back" {
  minutes = """
    Lee moved that we table the motion. Carried 2-2 on the chair's casting vote.
    Chen moved that we buy a tram. Lost 2-2 on the chair's casting vote.
    Lee moved to reconsider. Carried 3-1.
    Chen moved to postpone the motion for a week. Carried 4-0.
    """
  expect report(after_bus(minutes)) == """
    Decisions
    None.

    Set aside
    Motion (Ruiz): “that we buy a red bus”
       by “that we table the motion”, line 3
    Motion (Chen): “that we buy a tram”
       by “to postpone the motion for a week”, line 6

    """
}

test "a casting vote straight after a tally is one vote with it, and with any outcome" {
  casting = "The chair {each("gave", "used")} {each("a", "her", "his", "the")} casting vote "
    + each("for", "in favor", "in favour", "for the main motion", "in favor of it")
  for minutes in [
    "Vote: 2 for, 2 against. {casting}. Carried.",
    "Vote: 2 for, 2 against.\n\n- {casting}\r\nThe motion carried.",
    "Vote: 2 for, 2 against. {casting}.",
    "Carried. Ayes: 2. Noes: 2. {casting}.",
    "Carried 2-2. {casting}.",
  ] {
    expect (minutes, report(after_bus(minutes))) == (minutes, carried_on_line_3)
  }
}

test "it settles an amendment, and leaves the motion pending" {
  (side, outcome, motion) = each(
    ("in favour of", "carried", "that we buy a bus"),
    ("against", "was lost", "that we buy a red bus"),
  )
  minutes = """
    Chen moved to strike "red".
    Ayes: 2
    Noes: 2
    The chair used her casting vote {side} the amendment.
    The amendment {outcome}.
    """
  expect report(after_bus(minutes)) == "{no_decision}\nStill pending\nMotion (Ruiz): “{motion}”\n"
  expect remarks(after_bus(minutes)) is [result] and result.starts_with("5: Amendment (Chen)")
}

test "one with no tie is flagged, and a tie's total is checked without it" {
  minutes = """
    Vote: 3 for, 1 against. The chair gave a casting vote against. Carried.
    Lee moved that we walk. Carried 3-3 on the chair's casting vote.
    The clerk read a letter. The chair gave a casting vote for.
    """
  expect report(after_bus(minutes)) == """
    Decisions

    1. “that we buy a red bus”
       Motion (Ruiz) carried 3–1 (3 needed), line 3
       FLAGGED: see line 3

    2. “that we walk”
       Motion (Lee) carried 3–3 on the casting vote (4 needed), line 4
       FLAGGED: see line 4

    Flags
    Line 3: {no_tie}
    Line 4: Too many votes: 6 counted, but 4 present
    Line 5: {no_tie}

    """
}

test "any sentence parts a casting vote from the tie, or from the outcome" {
  between = each("There was a pause.", "Note: a pause.\n", "Quorum: 2.", "Lost.")
  expect remarks(after_bus("Vote: 2-2. {between} The chair gave a casting vote for."))
      is [result, flag]
    and result == "3: Motion (Ruiz) lost 2–2 (3 needed)"
    and flag.ends_with(no_tie)
  expect remarks(
    after_bus("Vote: 2-2. The chair gave a casting vote for. There was a pause. Carried.")
  )[1] == "3: No question is before the meeting"
}

const carried_in_each_form: List<Text> = [
  "Carried 2-2 on the chair's casting vote.",
  "Vote: 2-2. The chair gave a casting vote for.",
  "Vote: 2-2. The chair gave a casting vote for. Carried.",
  "Carried. Vote: 2-2. The chair gave a casting vote for.",
]

test "a tie is broken only once" {
  expect report(after_bus("{each(carried_in_each_form)}\nThe chair gave a casting vote against."))
    == "{carried_on_line_3}\nFlags\nLine 4: {no_tie}\n"
}

test "one that names another question counts for nothing, and its vote settles just one" {
  named = each("the motion", "the amendment to the amendment", "the motion to table")
  vote = `Chen moved to strike "red". Vote: 2-2.` + "\nThe chair gave a casting vote for {named}."
  expect remarks(after_bus("{vote} {each("", "Lost.")}")) == [
    "3: Amendment (Chen) lost 2–2 (3 needed)",
    "3: The casting vote counts for nothing: it names another question",
  ]
}

test "a casting vote that the outcome or the threshold goes against is flagged" {
  expect remarks(after_bus("Vote: 2-2. The chair gave a casting vote against. Carried.")) == [
    "3: Motion (Ruiz) lost 2–2 on the casting vote (3 needed)",
    "3: Recorded as carried, but it needs 3 in favor",
  ]
  expect remarks(after_bus("Motions need two thirds. {each(carried_in_each_form)}")) == [
    "3: Motion (Ruiz) lost 2–2 despite the casting vote (4 needed)",
    "3: Recorded as carried, but it needs 4 in favor",
  ]
}

test "after a casting vote sets a motion aside, saying so only repeats it" {
  vote = "Chen moved that we walk. Lee moved to defer. {each(carried_in_each_form)}"
  expect report(after_bus("{vote} The motion was deferred.")) == report(after_bus(vote))
}

const unread = "Not understood: write a casting vote as in “The chair gave a casting vote for.”"

const near_misses: List<Text> = [
  "Ruiz's casting vote settled it.",
  "Ruiz gave a casting vote for.",
  "The chair gave a casting vote.",
  "The chair did not use her CASTING VOTE.",
  "The chair gave a casting vote for the motion to buy a bus.",
  "The chair gave a casting vote for her.",
  "The chair used her casting-vote against.",
]

test "other words for a casting vote are flagged straight after a tie" {
  tie = each("Vote: 2-2.", "Lost 2-2.", "Lost. Ayes: 2. Noes: 2.")
  expect remarks(after_bus("{tie}\n{each(near_misses)}"))
    == ["3: Motion (Ruiz) lost 2–2 (3 needed)", "4: {unread}"]
}

test "anywhere else they're plain, like any other prose" {
  before = each(
    ["", "Vote: 3-1.", "Vote: 2-2. There was a pause.", "Vote: 2-2. Note:"] + carried_in_each_form
  )
  minutes = "{before} {each(near_misses)}"
  expect report(after_bus("{minutes} Carried."))
    == report(after_bus("{before} There was a pause. Carried."))
  for entry in Review(minutes).entries {
    expect entry.start < before.size or styles.of_entry(entry) == tui.Style {}
  }
}

test "a sentence that's recognized as something else keeps its effect after a tie" {
  expect report(after_bus("Vote: 2-2. Lee moved that we abolish the casting vote."))
    == "{no_decision}\nStill pending\nMotion (Lee): “that we abolish the casting vote”\n"
}

test "a casting vote that's misnamed or unread leaves its tie lost" {
  minutes = """
    Chen moved to strike "red".
    Lee moved to close debate on the amendment. Carried 3-1.
    Vote: 2 for, 2 against. The chair gave a casting vote for the motion.
    Vote: 2 for, 2 against. Ruiz's casting vote settled it.
    """
  expect report(after_bus(minutes)) == """
    Decisions
    None.

    Flags
    Line 5: The casting vote counts for nothing: it names another question
    Line 6: {unread}

    """
}

type Few = Int where 0 <= it <= 3

table Pending | text: Str                     | called: Str {
  nothing     | "Withdrawn."                  | ""
  motion      | ""                            | " the motion"
  amendment   | `Chen moved to strike "red".` | " the amendment"
  tabling     | "Lee moved to table."         | " the motion to table"
}

table Share  | text: Str {
  majority   | "a majority"
  third      | "one third"
  half       | "half"
  two_thirds | "two thirds"
}

data Setting { pending: Pending, share: Share, base: voting.Base, has_left: Bool }

// Later sentences show which question the vote left, and whether it set one aside.
fn Setting.around(self, vote: Str) -> Text {
  rule = "need {@share.text} of {@base.label}."
  departure = if @has_left { "Okafor and Ruiz left." } else { "" }
  "Motions {rule} Amendments {rule} {@pending.text} {departure}\n{vote} The motion was tabled. Vote: 2-0."
}

test "a casting vote gives the same result and flags in either form" (
  setting: Setting,
  ayes: Few,
  other: Few,
  abstentions: Few,
) {
  (outcome, side) = each(("Carried", "for"), ("Lost", "against"))
  noes = each(ayes, other)
  tally = "{ayes} for, {noes} against, {abstentions} abstaining"
  one_sentence = setting.around("{outcome}, {tally}, on the chair's casting vote.")
  casting = "The chair gave a casting vote {side}{each("", setting.pending.called)}."
  for vote in [
    "Vote: {tally}. {casting} {outcome}.",
    "{outcome}, {tally}. {casting}",
    "{outcome}. Ayes: {ayes}. Noes: {noes}. Abstentions: {abstentions}. {casting}",
  ] {
    expect (vote, remarks(after_bus(setting.around(vote))))
      == (vote, remarks(after_bus(one_sentence)))
    expect report(after_bus(setting.around(vote))) == report(after_bus(one_sentence))
  }
}

test "on a tally that isn't tied, it adds one flag and nothing else" (setting: Setting, ayes: Few) {
  noes = (ayes + each(1..=3)) % 4
  (vote, outcome) = ("Vote: {ayes}-{noes}.", each("", "Carried.", "Lost."))
  casting = "The chair gave a casting vote {each("for", "against", "for the amendment")}."
  said = remarks(after_bus(setting.around("{vote} {casting} {outcome}")))
  expect said.count(remark => remark.ends_with(no_tie)) == 1
  expect said.filter(remark => not remark.ends_with(no_tie))
    == remarks(after_bus(setting.around("{vote} {outcome}")))
}
