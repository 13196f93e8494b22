// A question that ends without a vote.
import ../helpers { Summary, after_amendment, after_bus, remarks, report, summary }

test "an amendment that failed or was dropped leaves the next vote to the motion" {
  minutes = after_bus(
    """
      Chen moved to strike "red". The amendment did not carry.
      Lee moved to add "today". Withdrawn.
      Lee moved to replace "bus" with "tram". There was no seconder.
      Carried 3-0.
      """,
    :three,
  )
  expect report(minutes) == """
    Decisions

    1. “that we buy a red bus”
       Motion (Ruiz) carried 3–0 (2 needed), line 6

    """
}

test "a question that was tabled or lapsed is flagged, and stays pending" {
  minutes = after_bus("The motion {each("was tabled", "lapsed")}.", :three)
  expect report(minutes) == """
    Decisions
    None.

    Still pending
    Motion (Ruiz): “that we buy a red bus”

    Flags
    Line 3: Not understood: say just how the question ended, as in “The amendment was withdrawn.”

    """
}

test "a withdrawal hides no departure and no vote" {
  (first, flag) = each(
    ("After Lee left,", "4: Not understood: give each arrival or departure"),
    ("The motion carried 9-0 and", "4: Not understood: write a vote"),
  )
  expect remarks(after_amendment("{first} Chen withdrew her amendment.", :five)) is [only]
    and only.starts_with(flag)
}

test "a motion that's reconsidered and then withdrawn leaves no decision" {
  lines = "Carried 3-1.\nLee moved to reconsider. Carried 3-1.\nThe motion was withdrawn."
  expect summary(after_bus(lines)) == Summary {}
}
