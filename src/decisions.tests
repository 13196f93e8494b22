import ./helpers

const example: Str = embed "../examples/transport.txt"

test "the example's decisions are listed in their final wording" {
  expect report_text(Review(example)) == """
    Decisions

    1. “that we spend £55,000 from parking income on a night bus from Millford to the hospital”
       Motion (Okafor) carried 5–1, 1 abstaining (5 needed), line 19

    2. “that the shelters be repainted by May”
       Motion (Lee) carried 5–1 (4 needed), line 24
       FLAGGED: see line 24

    Flags
    Line 24: Too many votes: 6 counted, but 5 present

    """
}

test "a motion that was lost, withdrawn or never put isn't a decision" {
  minutes = """
    Present: Ana, Ben.
    Ana moved that we go now. Ben moved to strike "now". Carried 2-0. Lost 1-1.
    Ana moved that we stay. Ana withdrew her motion.
    Ben moved that we wait. Ana moved to add "a week".
    """
  expect report_text(Review(minutes)) == """
    Decisions
    None.

    Still pending
    Motion (Ben): “that we wait”
    Amendment (Ana): Add “a week” at the end

    """
}

test "a flagged vote on an amendment marks its own motion, and no other" {
  minutes = """
    Present: Ana, Ben. Ana moved that we begin. Carried unanimously.
    Ana moved that we go now.
    Ben moved to strike "now". Carried 3-0.
    Carried 2-0.
    Ana moved to adjourn. Carried.
    """
  expect helpers.flagged_lines(Review(minutes)) == [[], [3], []]
}
