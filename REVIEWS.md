# Reviews

## 2027-01-08, of ada9f4a
I read the code, and ran about 100 sets of minutes through `--decisions`: the ticket's casting
votes, ties under other thresholds, procedural motions, numbered paragraphs, prose that resembles a
phrase, and 4 MB of minutes (0.5 s). I ran the editor in a terminal with CRLF, pastes, undo,
signals, a tiny screen, links, a missing folder and a file that was replaced while open. Nothing
typed was lost, and nothing crashed. The bugs are all in how sentences are split and read.

Every input below follows these two lines, except that one marked (A) follows only the first:

    Present: Ana Ruiz, Ben Okafor, Mei Chen, Tom Lee.
    Ruiz moved that we buy a red bus.

### Bugs, worst first
**None of these raises a flag,** and `--decisions` exits with 0.

1. **In paragraphs numbered "3." and "4.", one vote settles two questions.**

       Chen moved to strike "red".
       3. Vote: 3 for, 1 against.
       4. Carried.

   Right: the amendment carries, and the motion is still pending (rule 8). That's what happens with
   "3)" and "4)", or "4.3" and "4.4". It gave: “that we buy a bus” is a decision, "carried without a
   count", though nobody voted on it. With "1 for, 3 against" and "Lost.", the motion is lost too.
   A tie is also parted from its casting vote in the next paragraph, which is flagged as having no
   tie. One test expects a number alone on its line to part a vote, but these aren't alone.

2. **A motion is cut short at an abbreviation that the program doesn't know.** (A)

       Ruiz moved that we ask Gov. Diaz not to cut the bus grant. Carried 3-1.

   Right: the whole wording, or a flag, as "St. Mary's Road" gets (rule 11). It gave the decision
   “that we ask Gov”. "Mt. Vernon Road" and "Sen. Diaz" are cut in the same way.

3. **A vote in the opening of a proposal is dropped.**

       Chen moved to insert "new" before "red".
       After the amendment was lost 1-3, Lee moved to add "by May". Carried 3-1.
       Carried 4-0.

   Right: the decision “that we buy a red bus by May”, or a flag, as "After the amendment was lost
   1-3, Lee left." gets (rules 11 and 12). It gave: the lost amendment takes the last vote, and
   “that we buy a new by May red bus” is pending. In the same way, "After the motion carried 5-1,
   Lee moved that we adjourn." leaves the bus undecided, and six votes among four unflagged.

4. **A result in parentheses after the seconder is dropped.**

       Chen moved to strike "red", seconded by Lee (lost 1-3).
       Vote: 3 for, 1 against. Carried.

   Right: the decision “that we buy a red bus”, or a flag (rules 11 and 12). It gave: the lost
   amendment carries, and “that we buy a bus” is pending. "(withdrawn)" is dropped too. After a
   motion, "(carried 3-1)" is flagged, but "(carried)" and "(carried unanimously)" are dropped.

5. **A second member's departure in the same sentence is dropped.**

       Lee left at 8:15 and Chen at 8:30.
       Carried 3-0.

   Right: the vote is flagged, since two are present and the quorum is three (SPEC.md), or else the
   sentence is, as it is with "and Chen left at 8:30". It gave a clean decision. So do "Lee left at
   8:15, as did Chen." and "Lee left the room with Chen."

6. **A member's report of what a bus did moves the member.**

       Motions need two thirds of those present.
       Chen reported that the school bus was full and left early.
       Vote: 2 for, 1 against.

   Right: Chen is still there, so the motion needs three of four, and is lost. It gave the decision
   "carried 2–1 (2 needed)". An absent Lee is brought in by "Lee wrote that the school bus often
   broke down and arrived late.", and then a vote with one too many passes the check.

7. **A motion that ends in "Dr." takes in the next sentence.** (A)

       Ruiz moved that we resurface Elm Dr. Lee left.
       Carried 3-1.

   Right: “that we resurface Elm Dr.”, with a flag for four votes among three, or else a flag that
   the wording's end is in doubt (NOTES.md). It gave the clean decision “that we resurface Elm Dr.
   Lee left”.

8. **An amendment that says "the phrase" becomes a decision of its own.**

       Chen moved to delete the phrase "red". Carried 3-1.
       The motion carried 4-0.

   Right: the one decision “that we buy a bus”, or a flag, as "to strike the phrase" gets. It gave
   two decisions, “to delete the phrase "red"” and “that we buy a red bus”. So do `to replace the
   phrase "red bus" with "tram"`, `to change the colour from "red" to "blue"` and `that "red" be
   deleted`.

9. **"Note:" doesn't work after a bullet or a number.**

       4.2 Note: Lee moved that we walk.
       Carried 3-1.

   Right: the bus is decided, since the help says that the rest of a line that says "Note:" is never
   read. It gave the decision “that we walk”. "- Note: Lee left early last month." moves Lee.

### For the owner to decide
These follow README.md or NOTES.md, or aren't ruled out, but could hurt. I saw each, and there's no
flag unless I say so.
- **Any sentence parts a tally from its outcome.** With an amendment pending, "Vote: 3 for, 1
  against. Lee asked that his vote be recorded. Carried." adopts the motion as well. So does
  "Carried 3-1. Motion carried." after a motion to close debate.
- **"Agreed." is always a vote.** "Lee asked for a short break. Agreed." adopts the pending motion.
- **A plain amendment's vote goes to the motion.** `Amendment: strike "red".` and then "Carried
  3-1." adopts “that we buy a red bus”.
- **A bare "to reconsider" straight after an amendment's vote** reopens the last motion that was
  decided, however long ago, and takes it off the list of decisions.
- **A procedural motion that describes its target goes astray.** With a tram motion on top, "to
  table the motion to buy a red bus" sets aside the tram. "To rescind the motion to buy a red bus"
  and "to refer the motion back to Finance" are listed as decisions, and do nothing to the bus.
- **A casting vote in other words can be lost.** "Vote: 2 for, 2 against (casting vote by Ruiz)."
  loses the motion. So does "Vote: 2 for, 2 against. The vote was tied. Ruiz used her casting vote
  in favour." A chair who has left still has a casting vote.
- **A casting vote may not break the tie.** Where motions need a majority of those present, 1-1 with
  two abstentions and a casting vote for is lost, and flagged. This is NOTES.md's first question.
- **Only the first ending in a sentence counts.** "The amendment was withdrawn, as was the motion."
  and "…and the motion was deferred until May." leave the motion pending, to take the next vote.
- **`Strike "red" and add "by May"` is a replacement,** which gives “a by May bus”, though `add "by
  May"` alone adds at the end. `Replace "red" with "blue."` gives “a blue. bus”.
- **Lists can miscount.** "Mei Chen (left at 7)" in "Present:" is there all evening, and "Ruiz, Ana"
  is two people, so a vote with too many passes. "Apologies: nobody." adds a member, which can raise
  the quorum.
- **Numbers in a plain sentence aren't checked,** as in "Carried. 5-1." and "Carried 3-1. There were
  two abstentions."
- **"The motion was defeated 3-1." is listed as carried.** It's flagged.
- **Saving parts a file from its hard links,** so the other name keeps the old minutes.
