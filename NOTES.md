# Notes

## Open questions
- **Does a flagged vote still count?** The spec only says that it's flagged. Here its tally still
  settles the question, since minutes record what the meeting did. The motion that it touches is
  marked FLAGGED in the list of decisions, even if the vote was only on one of its amendments.
- **What if the clerk writes "carried" and the tally falls short?** The tally decides, and the vote
  is flagged.
- **What if the committee states no thresholds?** A question needs a majority of the votes cast, and
  the quorum is a majority of the members.

## Rules that must always hold
1. Only an amendment that carried changes any wording, and it changes only the words that it names.
2. The innermost question is settled first.
3. A vote is flagged if its total exceeds those present, or if too few members are there.
4. A tally carries exactly when it meets the committee's own threshold.
5. What I see follows from the minutes as they stand: correcting an earlier departure rechecks every
   later vote.
6. A decision is listed in the wording that it had when it was put to the vote.
7. What I type isn't lost, and doesn't silently replace what someone else saved.
