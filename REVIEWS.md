# Reviews

## 2027-01-08, of ada9f4a
I read the code, and ran about 100 sets of minutes through `--decisions`: the ticket's casting
votes, ties under other thresholds, procedural motions, numbered paragraphs, prose that resembles a
phrase, and 4 MB of minutes (0.5 s). I ran the editor in a terminal with CRLF, pastes, undo,
signals, a tiny screen, links, a missing folder and a file that was replaced while open. Nothing
typed was lost, and nothing crashed. The bugs are all in how sentences are split and read.

Every input below follows these two lines, except that one marked (A) follows only the first:

    Present: Ana Ruiz, Ben Okafor, Mei Chen, Tom Lee.
    Ruiz moved that we buy a red bus.

### Bugs, worst first
**None of these raises a flag,** and `--decisions` exits with 0.

1. **In paragraphs numbered "3." and "4.", one vote settles two questions.**

       Chen moved to strike "red".
       3. Vote: 3 for, 1 against.
       4. Carried.

   Right: the amendment carries, and the motion is still pending (rule 8). That's what happens with
   "3)" and "4)", or "4.3" and "4.4". It gave: “that we buy a bus” is a decision, "carried without a
   count", though nobody voted on it. With "1 for, 3 against" and "Lost.", the motion is lost too.
   A tie is also parted from its casting vote in the next paragraph, which is flagged as having no
   tie. One test expects a number alone on its line to part a vote, but these aren't alone.

2. **A motion is cut short at an abbreviation that the program doesn't know.** (A)

       Ruiz moved that we ask Gov. Diaz not to cut the bus grant. Carried 3-1.

   Right: the whole wording, or a flag, as "St. Mary's Road" gets (rule 11). It gave the decision
   “that we ask Gov”. "Mt. Vernon Road" and "Sen. Diaz" are cut in the same way.

3. **A vote in the opening of a proposal is dropped.**

       Chen moved to insert "new" before "red".
       After the amendment was lost 1-3, Lee moved to add "by May". Carried 3-1.
       Carried 4-0.

   Right: the decision “that we buy a red bus by May”, or a flag, as "After the amendment was lost
   1-3, Lee left." gets (rules 11 and 12). It gave: the lost amendment takes the last vote, and
   “that we buy a new by May red bus” is pending. In the same way, "After the motion carried 5-1,
   Lee moved that we adjourn." leaves the bus undecided, and six votes among four unflagged.

4. **A result in parentheses after the seconder is dropped.**

       Chen moved to strike "red", seconded by Lee (lost 1-3).
       Vote: 3 for, 1 against. Carried.

   Right: the decision “that we buy a red bus”, or a flag (rules 11 and 12). It gave: the lost
   amendment carries, and “that we buy a bus” is pending. "(withdrawn)" is dropped too. After a
   motion, "(carried 3-1)" is flagged, but "(carried)" and "(carried unanimously)" are dropped.

5. **A second member's departure in the same sentence is dropped.**

       Lee left at 8:15 and Chen at 8:30.
       Carried 3-0.

   Right: the vote is flagged, since two are present and the quorum is three (SPEC.md), or else the
   sentence is, as it is with "and Chen left at 8:30". It gave a clean decision. So do "Lee left at
   8:15, as did Chen." and "Lee left the room with Chen."

6. **A member's report of what a bus did moves the member.**

       Motions need two thirds of those present.
       Chen reported that the school bus was full and left early.
       Vote: 2 for, 1 against.

   Right: Chen is still there, so the motion needs three of four, and is lost. It gave the decision
   "carried 2–1 (2 needed)". An absent Lee is brought in by "Lee wrote that the school bus often
   broke down and arrived late.", and then a vote with one too many passes the check.

7. **A motion that ends in "Dr." takes in the next sentence.** (A)

       Ruiz moved that we resurface Elm Dr. Lee left.
       Carried 3-1.

   Right: “that we resurface Elm Dr.”, with a flag for four votes among three, or else a flag that
   the wording's end is in doubt (NOTES.md). It gave the clean decision “that we resurface Elm Dr.
   Lee left”.

8. **An amendment that says "the phrase" becomes a decision of its own.**

       Chen moved to delete the phrase "red". Carried 3-1.
       The motion carried 4-0.

   Right: the one decision “that we buy a bus”, or a flag, as "to strike the phrase" gets. It gave
   two decisions, “to delete the phrase "red"” and “that we buy a red bus”. So do `to replace the
   phrase "red bus" with "tram"`, `to change the colour from "red" to "blue"` and `that "red" be
   deleted`.

9. **"Note:" doesn't work after a bullet or a number.**

       4.2 Note: Lee moved that we walk.
       Carried 3-1.

   Right: the bus is decided, since the help says that the rest of a line that says "Note:" is never
   read. It gave the decision “that we walk”. "- Note: Lee left early last month." moves Lee.

### For the owner to decide
These follow README.md or NOTES.md, or aren't ruled out, but could hurt. I saw each, and there's no
flag unless I say so.
- **Any sentence parts a tally from its outcome.** With an amendment pending, "Vote: 3 for, 1
  against. Lee asked that his vote be recorded. Carried." adopts the motion as well. So does
  "Carried 3-1. Motion carried." after a motion to close debate.
- **"Agreed." is always a vote.** "Lee asked for a short break. Agreed." adopts the pending motion.
- **A plain amendment's vote goes to the motion.** `Amendment: strike "red".` and then "Carried
  3-1." adopts “that we buy a red bus”.
- **A bare "to reconsider" straight after an amendment's vote** reopens the last motion that was
  decided, however long ago, and takes it off the list of decisions.
- **A procedural motion that describes its target goes astray.** With a tram motion on top, "to
  table the motion to buy a red bus" sets aside the tram. "To rescind the motion to buy a red bus"
  and "to refer the motion back to Finance" are listed as decisions, and do nothing to the bus.
- **A casting vote in other words can be lost.** "Vote: 2 for, 2 against (casting vote by Ruiz)."
  loses the motion. So does "Vote: 2 for, 2 against. The vote was tied. Ruiz used her casting vote
  in favour." A chair who has left still has a casting vote.
- **A casting vote may not break the tie.** Where motions need a majority of those present, 1-1 with
  two abstentions and a casting vote for is lost, and flagged. This is NOTES.md's first question.
- **Only the first ending in a sentence counts.** "The amendment was withdrawn, as was the motion."
  and "…and the motion was deferred until May." leave the motion pending, to take the next vote.
- **`Strike "red" and add "by May"` is a replacement,** which gives “a by May bus”, though `add "by
  May"` alone adds at the end. `Replace "red" with "blue."` gives “a blue. bus”.
- **Lists can miscount.** "Mei Chen (left at 7)" in "Present:" is there all evening, and "Ruiz, Ana"
  is two people, so a vote with too many passes. "Apologies: nobody." adds a member, which can raise
  the quorum.
- **Numbers in a plain sentence aren't checked,** as in "Carried. 5-1." and "Carried 3-1. There were
  two abstentions."
- **"The motion was defeated 3-1." is listed as carried.** It's flagged.
- **Saving parts a file from its hard links,** so the other name keeps the old minutes.

## 2027-01-08, of e0212db
A second look at the same code, where the first didn't go. I ran about 500 sets of minutes through
`--decisions`, mostly on rules, lists, the openings of votes, the ends of motions, and going back to
a motion. 300,000 garbled lines from the help caused no crash, and 500 members with 5,000 votes took
0.3 s. In a terminal I tried control and wide characters, bursts of keys, undoing 300 lines, keys on
the F1 to F3 pages, and a file that's changed before and after I type. Nothing typed was lost.

The bugs are numbered on from those above, and their inputs follow the same two lines. One marked
(A) follows only the first, and one marked (B) follows neither.

### Bugs, worst first
**None of these raises a flag,** and `--decisions` exits with 0.

10. **A motion that ends in its own sentence stays pending, and takes the next vote.**

        Lee moved that we walk, but there was no seconder.
        Carried 3-1.

    Right: the bus is decided, as it is with "There was no seconder." as a sentence, or a flag, as
    ", but it was not seconded" gets (rule 12). It gave the decision “that we walk, but there was no
    seconder”, and left the bus pending. So do ", but it was withdrawn", ", but the motion was ruled
    out of order" and ", which was lost". With ", which was carried unanimously", nothing is decided.

11. **A motion to put off something else sets aside the pending motion.**

        Lee moved to defer for two years the rent due from Acme. Carried 3-1.

    Right: that's a decision, and the bus is still pending, since "a procedural verb that names
    anything else" makes an ordinary motion (README.md). That's what happens with "for two years" at
    the end. It gave no decision, and set aside the bus. So do "to refer to Finance the question of
    fares" and "that we defer to the county on fares".

12. **Talk of what was once moved opens a motion, which takes the vote.**

        Chen recalled that last year the council moved that we sell the depot.
        Carried 3-1.

    Right: the bus is decided, or there's a flag, since a mover who isn't a member in the room is
    flagged (NOTES.md). It gave the decision “that we sell the depot”, with no mover. "Lee said that
    it was moved to avoid flooding." and "Chen said that she was moved that so many residents came."
    give decisions too.

13. **A list is cut short at "St." in a name, which lowers the quorum.** (B)

        Members: Ana Ruiz, Ben Okafor, Amy St. John, Mei Chen, Tom Lee, Ida Berg.
        Present: Ruiz, Okafor.
        Ruiz moved that we walk. Carried 2-0.

    Right: "No quorum: 2 present, 4 needed", as with "Amy John" (rule 3), or a flag on the list, as
    "St." gets in a motion. It gave a clean decision. "Absent:" is cut short in the same way, and so
    is a list with a title such as "Ald." or "Sgt.".

14. **A motion that ends in a quoted question or exclamation takes in the next sentence.** (A)

        Ruiz moved that we adopt the slogan "Ride with us!" Lee left.
        Carried 3-1.

    Right: the wording ends at the slogan, and four votes among three are flagged, as with "Ride
    with us.", or else a flag that the wording's end is in doubt (NOTES.md). It gave the clean
    decision “that we adopt the slogan "Ride with us!" Lee left”. After `"Is the fare fair?"`,
    "Carried." becomes wording too. Without quotes, "that we fund the Go! Transit pass until May" is
    decided as “that we fund the Go”.

15. **Whatever follows "N of" in a quorum is dropped.**

        The quorum is 3 of the 4 members, and motions need two thirds of those present.
        Vote: 2 for, 1 against.

    Right: the motion needs three, and is lost (rule 4), or a flag, as with "The quorum is 3, and…".
    It gave the decision "carried 2–1 (2 needed)". "Quorum: one of the two vice chairs and three
    other members." sets a quorum of one. After two members leave, "Quorum: 2 of 4 present, so not
    met." lowers the quorum to two, and "Quorum: none." abolishes it, so "Carried 2-0." passes.

16. **A defeat in the opening of a vote is dropped, unless it names its question.**

        Lee moved to table the motion.
        After that failed 1-3, the motion carried 3-1.

    Right: the bus is decided, or a flag, as "After the motion to table failed 1-3, …" gets (rules
    11 and 12). It gave: the lost motion to table carries, and the bus is set aside. With an
    amendment pending, "After it was lost 1-3, the question carried 3-1." applies the amendment.

17. **`Substitute the words "…"` replaces the whole motion.**

        Chen moved to substitute the words "blue tram". Carried 3-1. Carried 4-0.

    Right: a flag, as `the word "tram"` gets (NOTES.md), since it doesn't say what they replace. It
    gave the decision “blue tram”.

18. **Leaving "the Council Chambers" is passed over.**

        Lee left the Council Chambers at 8.
        Carried 3-1.

    Right: a flag, as "the Council Chamber" gets, since anything that only resembles the room is
    flagged (NOTES.md). It gave a clean decision, with four votes among three. So does "the
    boardroom".

19. **A number after "left" or "returned" is taken for a time.**

        Lee left.
        Lee returned 3 forms by post.
        Carried 3-1.

    Right: four votes among three are flagged (rule 3). It gave a clean decision. "Lee and Chen left
    20 leaflets for members." sends both out, and a sound vote is then flagged.

20. **Ctrl-Z on the F1 to F3 pages stops the editor.** In a shell, open a file, type, and press F2
    and then Ctrl-Z. Right: it undoes, as README.md and the F1 page itself say, or does nothing. It
    gave the shell's prompt and "Stopped". `fg` brings it back, with nothing lost.

Bug 8 also happens with `that the motion be further amended by striking "red"`, and with `that
Ruiz's motion be amended by striking "red"`.

### For the owner to decide
These follow README.md or NOTES.md, or aren't ruled out, but could hurt. I saw each, with no flag.
- **A threshold with a stray word turns to color, and never applies.** After "Committee motions need
  two thirds of those present.", or "Our motions…", 2-1 among four carries.
- **A list that goes on in the next line loses the rest,** even after a closing comma, or with
  "Absent:" above a column of names. The quorum falls, so a vote with too few can pass.
- **A tally that's repeated with its outcome is two votes.** With an amendment pending, "Ayes: 3",
  "Noes: 1" and "Carried 3-1." adopt the motion as well. So does "Absent: None" or "Total: 4"
  between the counts and a plain "Carried."
- **A roll call by names isn't checked.** "Ayes: Ruiz", "Noes: Okafor, Chen, Lee" and "Carried."
  give a decision.
- **A vote's opening can be about something else.** "On the minutes of the last meeting, approved
  unanimously." adopts the pending motion, and "In 2025, the motion was lost." defeats it.
- **What follows an ending is ignored.** "The amendment was ruled out of order, but the ruling was
  overturned on appeal." drops the amendment, and its vote then adopts the motion.
- **Who withdraws isn't checked.** With Lee's motion on top of Ruiz's, "Ruiz withdrew her motion."
  drops Lee's. Withdrawing a reconsidered motion leaves no trace of its decision in the list.
- **"To reconsider" straight after a rescission** reopens the decision before the rescinded one.
- **"The motion did not pass unanimously." is a defeat,** though it may mean that it passed.
- **A quotation of several lines is read as minutes.** A line "Motion carried." in a letter that's
  read out adopts the pending motion.
- **A guest can stand for a member.** With Tom Lee away, "Mrs Lee arrived." brings him in.
- **Some ordinary phrases stay plain.** "Lee declared an interest then left the room." leaves Lee
  there. After `Chen moved again to strike "red".`, the amendment's vote adopts the motion.
- **Small slips reach a decision's wording.** Adding "on Mondays" to "that we meet at 7 p.m." gives
  “7 p.m on Mondays.”, and striking every word gives the decision “”. A full stop inside single
  quotes ends nothing, so "name it 'Central.' Lee left." is all wording.

## Since fixed
Bugs 1, 3, 4, 5, 8, 9 (after a number, but not a bullet), 10, 11, 16 and 18 now give the right
result or a flag. So do a tally that's repeated with its outcome, and a casting vote in a tally's
brackets. README.md gives the limits of each fix.
