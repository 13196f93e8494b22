// Procedural motions, from the typed minutes to what's shown and printed.
import ../briefing
import ../document { Document }
import ../helpers { after_bus, bus_minutes, flagged_lines, flags, pending, report, results }
import ../review { Review }

// Five members vote in all of these tests.
fn among_five(lines: Str) -> Review { after_bus(lines, :five) }

fn panel(lines: Str) -> List<Text> {
  briefing.essentials(among_five(lines).at_end).map(shown => shown.marker + shown.text)
}

test "debate is closed only on the question just beneath" {
  minutes = """
    Chen moved to strike "red".
    Lee moved the previous question. Carried 4-1.
    Lost 1-4.
    Berg moved to add "today". Carried 5-0.
    Carried 4-1.
    """
  expect report(among_five(minutes)) == """
    Decisions

    1. “that we buy a red bus today”
       Motion (Ruiz) carried 4–1 (3 needed), line 7

    """
}

test "an amendment after debate was closed is flagged, but still counts" {
  (ending, is_closed) = each(("Carried 4-1", true), ("Lost 1-4", false), ("Withdrawn", false))
  minutes = "Lee moved to close debate. {ending}.\nChen moved to strike \"red\".\nCarried 3-2."
  expect pending(among_five(minutes)) == ["“that we buy a bus”"]
  expect flags(among_five(minutes))
    == if is_closed { ["4: Debate was closed on the question that this amends"] } else { [] }
}

test "a motion to close debate that has no target is flagged, and takes its vote" {
  expect flags(among_five("Lost 1-4. Lee moved to close debate.\nCarried 5-0."))
    == ["3: Does nothing: a motion to close debate has no target here"]

  minutes = """
    Chen moved to add "by May".
    Lee moved to close debate on the {each("motion", "amendment to the amendment")}. Carried 5-0.
    Berg moved to strike "by".
    """
  expect flags(among_five(minutes)) is [flag] and flag.starts_with("4: Does nothing")
  expect pending(among_five(minutes))
    == ["“that we buy a red bus”", "Add “by May” at the end", "Strike “by”"]
}

test "debate can be closed on the amendment, but only if that's just beneath" {
  closing = "Lee moved to close debate on the amendment."
  adding = `Chen moved to add "by May".`
  striking = `Berg moved to strike "by".`
  expect panel("{adding} {closing}").has("Target: Add “by May” at the end")
  expect flags(among_five("{adding} {closing} Carried 5-0.\n{striking}"))
    == ["4: Debate was closed on the question that this amends"]
  expect flags(among_five("{adding} {closing} Carried 5-0. Carried 5-0. {striking}")).is_empty()

  beneath = each("", "{adding} {striking}", "{adding} Berg moved that we walk.")
  expect flags(among_five("{beneath} {closing} Carried 5-0. Okafor moved to add \"now\"."))
    == ["3: Does nothing: a motion to close debate has no amendment just beneath it"]
  expect panel("{adding} {striking} Lee moved to close debate on the amendment to the amendment.")
    .has("Target: Strike “by”")
}

test "the panel shows the target's wording" {
  expect panel(`Chen moved to strike "red". Lee moved to close debate.`)[2..6] == [
    "NOW: Motion (Lee)",
    "“to close debate”",
    "Needs a majority of votes cast",
    "Target: Strike “red”",
  ]
  expect panel("Lost 1-4. Lee moved to close debate.").has("No target, so it does nothing")
}

test "closing debate has its own threshold, and a later amendment marks the decision" {
  minutes = """
    Motions to close debate need two thirds of votes cast.
    Lee moved to close debate. Vote: 3 for, 2 against.
    Berg moved that the question be now put. Carried 4-1.
    Chen moved to strike "red". Carried 3-2.
    Carried 3-2.
    """
  expect results(among_five(minutes))[..2]
    == ["Motion (Lee) lost 3–2 (4 needed)", "Motion (Berg) carried 4–1 (4 needed)"]
  expect report(among_five(minutes)) == """
    Decisions

    1. “that we buy a bus”
       Motion (Ruiz) carried 3–2 (3 needed), line 7
       FLAGGED: see line 6

    Flags
    Line 6: Debate was closed on the question that this amends

    """
}

test "the verb's threshold comes first, then the procedural one, and then the ordinary one" {
  (rules, needed) = each(
    ("Amendments need 100%.", 3),
    ("Motions need 80%.", 4),
    ("Procedural motions need 40%. Motions need 80%.", 2),
    ("Motions to close debate need 20%. Procedural motions need 40%. Motions need 80%.", 1),
  )
  expect results(among_five("{rules} Lee moved to close debate. Vote: 5-0."))
    == ["Motion (Lee) carried 5–0 ({needed} needed)"]
}

test "“the main motion” is out of turn while a procedural motion is on top of it" {
  line = each(
    "The main motion carried 3-2.",
    "The main motion was withdrawn.",
    `Chen moved to amend the main motion by striking "debate". Carried 5-0.`,
  )
  minutes = "Lee moved to close debate. {line}"
  expect flags(among_five(minutes))
    == ["3: Out of turn: the question now is the motion to close debate"]
  expect pending(among_five(minutes)) == ["“that we buy a red bus”", "“to close debate”"]
}

test "a vote on a procedural motion that nobody moved settles nothing" {
  minutes = "The motion to close debate carried 3-2."
  expect flags(among_five(minutes)) == ["3: Out of turn: the question now is an ordinary motion"]
  expect pending(among_five(minutes)) == ["“that we buy a red bus”"]
}

test "a tally and an outcome are one vote if both can mean the procedural motion" {
  (tally, outcome) = each(
    ("Vote: 3-2.", "The motion to close debate carried."),
    ("On the motion, the vote was 3-2.", "The motion to close debate carried."),
    ("On the motion to close debate, the vote was 3-2.", "The motion carried."),
  )
  closing = "Motion (Lee) carried 3–2 (3 needed)"
  expect results(among_five("Lee moved to close debate. {tally} {outcome}")) == [closing]
  expect results(among_five("Lee moved to close debate. {outcome} {tally}")) == [closing]
  expect results(among_five("Lee moved to close debate. {tally} The main motion carried."))
    == [closing, "Motion (Ruiz) carried without a count"]
}

test "a motion is set aside with all that's on top of it, and none of that is settled" {
  minutes = """
    Berg moved that we buy a tram.
    Chen moved to add "by May". Lee moved to strike "by". Okafor moved to close debate.
    Lee moved that the motion be postponed until March. Carried 3-2.
    """
  expect results(among_five(minutes)) == ["Motion (Lee) carried 3–2 (3 needed)"]
  expect report(among_five(minutes)) == """
    Decisions
    None.

    Set aside
    Motion (Berg): “that we buy a tram”
       Amendment (Chen): Add “by May” at the end
       Amendment to the amendment (Lee): Strike “by”
       Motion (Okafor): “to close debate”
       by “that the motion be postponed until March”, line 5

    Still pending
    Motion (Ruiz): “that we buy a red bus”

    """
}

test "amending a procedural motion changes its words, but not what it does" {
  minutes = """
    Lee moved to table the motion.
    Chen moved to substitute "to close debate". Carried 5-0.
    """
  expect panel(minutes).has("Target: “that we buy a red bus”")
  expect report(among_five("{minutes} The motion to table carried."))
    .ends_with("by “to close debate”, line 4\n")
  expect flags(among_five("{minutes} The motion to {each("close debate", "defer")} carried."))
    == ["4: Out of turn: the question now is the motion to table"]
}

test "a motion to set aside the amendment is flagged, takes its vote and does nothing" {
  minutes = `Chen moved to strike "red". Lee moved to table the amendment. Carried 5-0.`
  expect flags(among_five(minutes))
    == ["3: Does nothing: a motion to table can't be aimed at “the amendment”"]
  expect pending(among_five(minutes)) == ["“that we buy a red bus”", "Strike “red”"]
}

test "a threshold for one verb is for no other" {
  rule = "Motions to table need two thirds."
  expect pending(among_five("{rule} Lee moved to table. Vote: 3-2.")) == ["“that we buy a red bus”"]
  expect pending(among_five("{rule} Lee moved to defer. Vote: 3-2.")).is_empty()
}

test "what's out of turn or has nothing to table leaves the decision alone" {
  minutes = """
    Chen moved that we strike "red". Withdrawn.
    Lee moved to postpone the motion until March. The main motion carried 3-2.
    The motion to postpone was withdrawn.
    Carried 3-2.
    Motion: Patel moved that we walk. Lost 1-4.
    Berg moved to table. Carried 5-0.
    """
  expect report(among_five(minutes)) == """
    Decisions

    1. “that we buy a red bus”
       Motion (Ruiz) carried 3–2 (3 needed), line 6
       FLAGGED: see line 3, line 4

    Flags
    Line 3: Looks like an amendment, but is a new motion: to amend, write “moved to strike …”
    Line 4: Out of turn: the question now is the motion to postpone
    Line 7: “Patel” isn't listed as a member
    Line 8: Does nothing: a motion to table has no target here

    """
}

test "what's set aside is listed with how that was done" {
  minutes = """
    Chen moved to refer the motion to Finance.
    Lee moved to replace "Finance" with "Works". Carried 5-0.
    Carried 4-1. The motion was referred to Works.
    Berg moved that we buy a tram. The motion was deferred.
    Lee moved to defer the audit until May. Carried 5-0.
    """
  expect report(among_five(minutes)) == """
    Decisions

    1. “to defer the audit until May”
       Motion (Lee) carried 5–0 (3 needed), line 7

    Set aside
    Motion (Ruiz): “that we buy a red bus”
       by “to refer the motion to Works”, line 5
    Motion (Berg): “that we buy a tram”
       deferred, line 6

    """
}

test "“the motion was deferred” is out of turn unless an ordinary motion is innermost" {
  before = each(`Chen moved to strike "red".`, "Lee moved to defer the motion.")
  minutes = "{before} The motion {each("", "to defer ")}was {each("deferred", "referred")}."
  expect flags(among_five(minutes)) is [flag] and flag.starts_with("3: Out of turn")
  expect pending(among_five(minutes)) == pending(among_five(before))
}

const tram_tabled = "Berg moved that we buy a tram. Lee moved to table."

test "straight after a vote to set a motion aside, saying so only repeats it" {
  vote = each("Carried 3-2.", "Vote: 3-2. Carried.", "Carried.\nAyes: 3\nNoes: 2\n\n")
  said = each(
    "tabled",
    "tabled until May",
    "tabled for a week",
    "deferred",
    "postponed",
    "referred to Works",
  )
  expect report(among_five("{tram_tabled} {vote} The motion was {said}."))
    == report(among_five("{tram_tabled} {vote}"))
}

test "after any other sentence, it's said of the motion that's now innermost" {
  between = each("There was a pause.", "Lee left.", "The motion was tabled.")
  minutes = "{tram_tabled} Carried 3-2. {between}"
  expect pending(among_five("{minutes} The motion was postponed.")).is_empty()
  expect report(among_five("{minutes} The motion was postponed."))
    .ends_with("   postponed, line 3\n")
  expect flags(among_five("{minutes} The motion was tabled.")) is [flag]
    and flag.contains("Not understood")
}

test "a vote that set nothing aside isn't repeated" {
  vote =
    each("to table. Lost 2-3.", "to table the amendment. Carried.", "to close debate. Carried.")
  expect flags(among_five("Lee moved {vote}\nThe motion was tabled."))
    .any(flag => flag.starts_with("4:"))
  expect pending(among_five("Lee moved {vote} The motion was deferred.")).is_empty()
}

const tabled_and_resumed = """
  Chen moved to replace "red" with "blue".
  Lee moved to table the motion. The motion to table carried 3-2.
  Berg moved that we paint the hall. Carried 6-0.
  Okafor left.
  Lee moved to take from the table "red bus". Carried 4-0.
  The amendment carried 3-1.
  The motion carried 4-0.
  """

test "a motion is resumed with its amendment, and isn't FLAGGED for business in between" {
  lines = tabled_and_resumed.lines()
  expect pending(among_five(lines[..2].join("\n"))).is_empty()
  expect pending(among_five(lines[..5].join("\n")))
    == ["“that we buy a red bus”", "Replace “red” with “blue”"]
  expect report(among_five(tabled_and_resumed)) == """
    Decisions

    1. “that we paint the hall”
       Motion (Berg) carried 6–0 (4 needed), line 5
       FLAGGED: see line 5

    2. “that we buy a blue bus”
       Motion (Ruiz) carried 4–0 (3 needed), line 9

    Flags
    Line 5: Too many votes: 6 counted, but 5 present

    """
}

test "correcting the vote to table leaves nothing to resume" {
  var minutes = Document(bus_minutes(tabled_and_resumed, :five))
  minutes.apply(:move_to(minutes.text.cut_text("\nBerg moved").0.size))
  for _ in "carried 3-2.".chars { minutes.apply(:input(:key(:backspace, :plain))) }
  minutes.apply(:input(:paste("was lost 2-3.")))
  expect report(minutes.review.value) == """
    Decisions

    1. “that we paint the hall”
       Motion (Berg) carried 6–0 (4 needed), line 5
       FLAGGED: see line 5

    2. “that we buy a blue bus”
       Motion (Ruiz) carried 4–0 (3 needed), line 9
       FLAGGED: see line 5, line 7

    Flags
    Line 5: Too many votes: 6 counted, but 5 present
    Line 7: Does nothing: a motion to resume has no single target with “red bus” in it

    """
}

const two_deferred =
  "The motion was deferred. Berg moved that we buy a tram. The motion was deferred."

test "what's resumed goes on top of anything pending" {
  (aim, resumed): (Str, List<Text>) = each(
    ("the motion", ["“that we buy a tram”"]),
    (`"red"`, ["“that we buy a red bus”"]),
    (`"we buy"`, []),
    (`"Red"`, []),
    (`"ram"`, []),
    (`""`, []),
  )
  minutes = "{two_deferred} Lee moved that we walk. Chen moved to resume {aim}. Carried 5-0."
  expect pending(among_five(minutes)) == ["“that we walk”"] + resumed
  expect flags(among_five(minutes)).is_empty() != resumed.is_empty()
}

test "a motion that's resumed keeps its kind and its closed debate, under the rules at its vote" {
  minutes = """
    Withdrawn. Budget motions need 20%. Berg moved a budget motion that we pay now.
    Lee moved to close debate. Carried 5-0. The motion was deferred.
    Budget motions need 80%. Lee moved to resume the motion. Carried 5-0.
    Chen moved to strike "now". Withdrawn. Vote: 3-2.
    """
  expect results(among_five(minutes)).last() == "Motion (Berg) lost 3–2 (4 needed)"
  expect flags(among_five(minutes)) == ["6: Debate was closed on the question that this amends"]
}

test "a motion to resume keeps its target, and does nothing if that has gone" {
  opening = "{two_deferred} Chen moved to resume the motion."
  walk = "Lee moved that we walk. The motion was deferred."
  expect pending(among_five("{opening} {walk} Carried 5-0.")) == ["“that we buy a tram”"]

  minutes = "{opening} Lee moved to resume \"tram\". Carried 5-0. Lost 0-5.\nCarried 5-0."
  expect pending(among_five(minutes)).is_empty()
  expect flags(among_five(minutes)) == ["4: Does nothing: a motion to resume has no target here"]
}

test "a flag on a motion to resume marks only its target" {
  minutes = """
    {two_deferred}
    Patel moved to resume "bus". Lost 1-4.
    Lee moved to resume "tram". Carried 5-0. Carried 5-0.
    Lee moved to resume "bus". Carried 5-0. Carried 5-0.
    """
  expect flagged_lines(among_five(minutes)) == [[], [4]]
}

test "a motion that's reconsidered can be amended, and its earlier decision leaves the list" {
  minutes = """
    Carried 3-2.
    Lee moved that we buy a tram. Lost 2-3.
    Chen moved to reconsider "red bus". Carried 4-1.
    Berg moved to strike "red". Carried 5-0. The motion carried 5-0.
    Okafor moved to reconsider "tram". Carried 3-2. The motion carried 3-2.
    """
  expect report(among_five(minutes)) == """
    Decisions

    1. “that we buy a bus”
       Motion (Ruiz) carried 5–0 (3 needed), line 6

    2. “that we buy a tram”
       Motion (Lee) carried 3–2 (3 needed), line 7

    """
  expect report(among_five(minutes.lines()[..3].join("\n"))) == """
    Decisions
    None.

    Still pending
    Motion (Ruiz): “that we buy a red bus”

    """
}

test "a motion that's reconsidered is open to amendment, though debate was closed" {
  minutes = """
    Lee moved to close debate. Carried 5-0. Lost 2-3.
    Chen moved to reconsider the motion. Carried 4-1. Berg moved to strike "red".
    """
  expect flags(among_five(minutes)).is_empty()
}

test "only an ordinary motion that was voted on can be reconsidered" {
  before = each(
    "Withdrawn.",
    "The motion was deferred.",
    "Lee moved to table. Lost 1-4.",
    `Lee moved to strike "red". Lost 1-4.`,
  )
  minutes = "{before} Chen moved to reconsider the motion. Carried 5-0."
  expect flags(among_five(minutes))
    == ["3: Does nothing: a motion to reconsider has no target here"]
  expect pending(among_five(minutes)) == pending(among_five(before))
}

test "a quotation has to single out the same motion at the vote" {
  minutes = """
    Lost 2-3. Chen moved to reconsider "bus".
    Lee moved that we sell a bus. Lost 1-4.
    Carried 5-0.
    """
  expect flags(among_five(minutes))
    == ["5: Does nothing: a motion to reconsider has no single target with “bus” in it"]
  expect pending(among_five(minutes)).is_empty()
}

test "a decision stays FLAGGED for the time before it was reconsidered" {
  minutes = """
    Carried 6-0.
    Patel left.
    Chen moved to reconsider the motion. Carried 6-0.
    Carried 5-0.
    """
  expect flagged_lines(among_five(minutes)) == [[3, 5]]
}

test "a decision that's rescinded stays listed, and is marked" {
  minutes = """
    Carried 3-2.
    Lee moved that we buy a blue bus. Carried 4-1.
    Chen moved to rescind "bus". Carried 5-0.
    Chen moved to rescind "red". Carried 4-1.
    Berg moved to rescind the motion. Lost 1-4.
    """
  expect panel(minutes.trim_suffix(" Lost 1-4.")).has("Target: “that we buy a blue bus”")
  expect report(among_five(minutes)) == """
    Decisions

    1. “that we buy a red bus”
       Motion (Ruiz) carried 3–2 (3 needed), line 3
       RESCINDED, line 6

    2. “that we buy a blue bus”
       Motion (Lee) carried 4–1 (3 needed), line 4

    Flags
    Line 5: Does nothing: a motion to rescind has no single target with “bus” in it

    """
}

test "a decision that was rescinded is no longer a possible target" {
  minutes = """
    Carried 3-2. Lee moved that we buy a blue bus. Carried 4-1.
    Chen moved to rescind the motion. Carried 4-1.
    Berg moved to {each("rescind", "reconsider")} {each("the motion", `"bus"`)}.
    """
  expect panel(minutes).has("Target: “that we buy a red bus”")
    and flags(among_five(minutes)).is_empty()
}

test "a motion that was lost can't be rescinded" {
  expect flags(among_five("Lost 2-3. Chen moved to rescind the motion. Carried 5-0."))
    == ["3: Does nothing: a motion to rescind has no target here"]
}

test "a flag on a motion to rescind marks the decision, however that motion ends" {
  minutes = "Carried 3-2.\nPatel left.\nChen moved to rescind the motion.\nPatel left.\n"
    + each("Carried 5-0.\nPatel left.", "Lost 0-5.\nPatel left.", "")
  expect flagged_lines(among_five(minutes)) == [[6]]
}
