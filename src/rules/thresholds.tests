// The committee's quorum and thresholds.
import ../helpers { after_bus, after_roll_call, decided, flagged_lines, flags, results }
import ../review { Review }

test "“the quorum for this committee” is the quorum" {
  minutes = after_roll_call(
    "The quorum for this committee is 6.\nCHEN MOVED TO ADJOURN. Carried 3-0.",
    :three,
  )
  expect decided(minutes) == ["“TO ADJOURN”"]
  expect flagged_lines(minutes) == [[3]]
  expect flags(minutes) == ["3: No quorum: 3 present, 6 needed"]
}

test "what motions “shall require” is their threshold" {
  rule = "Motions shall require three quarters of votes cast."
  expect decided(after_bus("{rule} Vote: 2-1.", :three)).is_empty()
}

test "a stated threshold is applied or flagged" {
  (rule, flag) = each(
    ("2.1 Motions need two thirds.", "2: Recorded as carried, but it needs 4 in favor"),
    ("- Quorum: 6.", "2: No quorum: 5 present, 6 needed"),
    ("The chair said that motions need two thirds.", "1: Not understood: write a threshold"),
    ("Motions need a unanimous vote.", "2: Recorded as carried, but it needs 5 in favor"),
    ("Motions need a unanimous vote of the members.", "1: Not understood: write a threshold"),
  )
  raised =
    flags(Review("Present: Ana, Ben, Cy, Di, Ed. {rule}\nAna moved that we go. Carried 3-2."))
  expect raised is [only] and only.starts_with(flag)
}

test "each kind of question is held to its own threshold" {
  minutes = """
    Present: Ana, Ben, Cy, Di, Ed. Budget motions need two thirds of those present.
    Ana moved a budget motion that we spend £9 now.
    Ben moved to strike "now". Carried 3-2.
    Carried 3-2.
    Ana moved that we wait. Carried 3-2.
    Ana moved a bugdet motion that we spend £5.
    Carried 3-2.
    """
  expect flags(Review(minutes)) == [
    "4: Recorded as carried, but it needs 4 in favor",
    "6: No threshold is given for bugdet motions",
    "7: No threshold is given for bugdet motions",
  ]
}

test "a motion's kind counts even if it's given before “moved”" {
  opening = "Present: Ana, Ben, Cy, Di, Ed. Budget motions need two thirds of those present.\n"
  moved = each("was moved by Ana", "was moved", "was then moved", "has been moved")
  expect flags(Review("{opening}A budget motion {moved} that we spend £9. Carried 3-2."))
    == ["2: Recorded as carried, but it needs 4 in favor"]

  ordinary = each("A motion", "The following motion", "After the budget debate, motion")
  expect flags(Review("{opening}{ordinary} {moved} that we wait. Carried 3-2.")).is_empty()
  expect flags(Review("{opening}Ana opposed a budget motion and moved that we wait. Carried 3-2."))
    .is_empty()
}

test "a budget motion needs its own threshold, with or without an article" {
  opening = "Present: Ana, Ben, Cy, Di, Ed. Budget motions need two thirds of those present.\n"
  moved = each("Ana moved budget motion", "Budget motion moved by Ana", "Budget motion: Ana moved")
  expect flags(Review("{opening}{moved} that we spend £9. Carried 3-2."))
    == ["2: Recorded as carried, but it needs 4 in favor"]
}

test "a rule for substantive motions is the ordinary one, which a further motion is held to" {
  minutes = Review("""
    Present: Ana Ruiz, Ben Okafor, Mei Chen, Tom Lee, Ida Berg.
    Motions shall require three quarters of votes cast.
    Ruiz moved a further motion that we buy a bus. Vote: 3 for, 2 against.
    Substantive motions need a unanimous vote.
    Lee moved that we buy a tram. Vote: 4 for, 1 against.
    Berg moved that we walk. Vote: 4 for, 0 against, 1 abstention.
    """)
  expect results(minutes) == [
    "Motion (Ruiz) lost 3–2 (4 needed)",
    "Motion (Lee) lost 4–1 (5 needed)",
    "Motion (Berg) carried 4–0, 1 abstaining (4 needed)",
  ]
  expect decided(minutes) == ["“that we walk”"]
  expect minutes.flag_count() == 0
}
