# Minutes That Follow Motions

This is a full-screen editor for a committee's clerk. You type ordinary minutes, and it follows who
is present, shows the exact wording of each question that's pending at the caret, and checks every
vote. It flags what looks wrong, and lists the decisions in their final wording.

## Try it
Build the program, write some minutes, and print their decisions:

    stet build
    cat > minutes.txt <<'END'
    Quorum: 3. Motions need two thirds of those present.
    Present: Ana Ruiz, Mei Chen, Tom Lee and Ida Berg.
    Ruiz moved that we buy a bus.
    Chen moved to amend by replacing "a bus" with "two red trams".
    Lee moved to amend the amendment by striking "red". Carried 3-1.
    Berg left at 8:15.
    The amendment carried 2-1.
    The motion carried: 3 for, 1 against.
    END
    tmp/main --decisions minutes.txt

The last command prints this:

    Decisions

    1. “that we buy two trams”
       Motion (Ruiz) carried 3–1 (2 needed), line 8
       FLAGGED: see line 8

    Flags
    Line 8: Too many votes: 4 counted, but 3 present

It exits with 1, since something is flagged. Now run `tmp/main minutes.txt` to open the same file in
the editor. Delete Berg's departure, and the flag goes. The editor can also start a new file, and
either command exits with 2 if it can't read or save one.
[examples/transport.txt](examples/transport.txt) is a longer meeting.

A sentence turns to color when it's recognized. **One that stays plain has no effect,** so reword it
if it should have one. F1 shows the phrases, which are also in [src/help.txt](src/help.txt).

| Key | What it does |
|-|-|
| F1, F2, F3 | Show the phrases and keys, the decisions, or the pending questions in full. Esc goes back. |
| F4 | Goes to the next flag |
| Ctrl-Z, Ctrl-R | Undo and redo |
| Ctrl-Q | Quits. The minutes are saved then, every second, and at Ctrl-S. |

## What's proved
The proofs start from what the program takes each sentence to say, and stop before anything is
drawn, printed or saved. They don't rule out a crash.

- **Wording.** A proposal opens just the question that was moved, except that an amendment out of
  turn is flagged and void. Only the innermost question is ever settled. A question's words change
  only when the amendment to it carries, and then only as that amendment says.
- **Attendance.** An arrival or a departure moves just the members who were read from it, until the
  opposite movement or the next list. A roll call marks a member present only if a name in it fits.
- **Votes.** A vote is flagged for too many votes, or for no quorum, exactly when the members marked
  present call for that. A tally carries exactly when it reaches the threshold that then applies to
  its question. A vote that settles a question is flagged if the written outcome isn't the real one.
- **Casting votes.** On a tie, one counts as one more vote, in either form, unless it names another
  question. It never changes the result of a tally that isn't tied.
- **Votes in several sentences.** Neighboring counts, a casting vote and an outcome are joined as
  the rules below say, so that they settle one question at most.
- **Procedural motions.** One acts only if it carries, and only on its target and what's on top of
  that. A motion comes back as it left the floor, and is never in two places at once.
- **Corrections.** After any edit, every result and flag, and the meeting at the caret, follow from
  the sentences above as they now stand. So correcting a departure rechecks every later vote.
- **Decisions.** These are just the ordinary motions that carried and haven't been reconsidered, in
  the order of their votes, and each has just the FLAGGED lines that the rules below give it.

`stet prove --list-claims` lists every claim.

## What's only tested
**Where a sentence ends, and what it says, are only tested.** So a sentence can turn to color and
still be misread, with no flag. Check the wording, the result and who's present on the screen, and
see [Limits](#limits) for the known cases.

These are only tested too:
- whether a name fits a member, and which entries of a list become members;
- splitting wording into words, and joining it again;
- that votes are paired from the top, which characters count as spaces between them, when a defeat's
  larger number is the votes against, and that both forms of a casting vote give the same flags;
- when "The motion was deferred" sets a motion aside, and when it only repeats a vote;
- the numbers of lines, the RESCINDED mark, the "Set aside" list, the screen and the keys.

The tests compare random meetings with a plain model, from the typed text to the printed decisions.
They also check that two ways to write one thing come to the same, and that jumbled phrases cause no
crash. Nothing about saving is proved. It's simulated with crashes, failing disks, two clerks at
once and a file that's replaced or removed. Each save checks at run time that nobody else has
changed the file, unless you press Ctrl-O.

## The rules
[NOTES.md](NOTES.md) has the finer points of each subject.

### Paragraphs and notes
A line can begin with a number such as "4.", "4)", "(4)", "4.2" or "iv.". The sentence after it is
read as it would be with no number, and that includes a count and "Note:". A number that's alone on
its line, or "4." in the middle of one, is a sentence of its own. So is "Item 4."

If a sentence begins with "Note:", the rest of its line isn't read.

### Listing who's there
A list begins with "Members:", "Present:", "Absent:" or "Apologies:", which can follow a bullet or a
number.
- An entry that's only an office or a suffix, and follows a name, belongs to that name, as in
  "Ana Ruiz, Chair". Those are Chair, Chairman, Chairwoman, Chairperson and President, each also
  with Vice or Deputy before it, and Secretary, Treasurer, Clerk, Jr and Sr. Case, hyphens and full
  stops don't matter.
- A list that's only "N/A", or begins with "none", "nil" or "No apologies", is empty.
- In "Present:", parentheses that begin with "from" or "until" are flagged, and the member still
  counts. Write the arrival or the departure instead.
- An entry that begins with a number, in figures or words, is flagged and counts as nobody.
- Until there's a "Members:" list, an entry in the first lists that fits an earlier one, as "Ruiz"
  fits "Ana Ruiz", is flagged as listed twice, and adds nobody.

**Every other entry counts as a member.** So put staff and visitors on a line of their own, such as
"In attendance: Pat Day and 2 members of the public."

### Arriving and leaving
- "Leaves" and "arrives" are read as "left" and "arrived" are. "Lee was excused" and "Lee exited"
  are flagged, and move nobody. Arriving or leaving twice is flagged.
- A sentence is flagged if it names a member whom it doesn't move, as "Lee left at 8:15 and Chen at
  8:30." and "After Chen spoke, Lee left." do. Lee has still left. Any part of a name counts,
  outside quotes, but not an initial, "he", "the chair" or a word in lower case after "the".
- A place that only resembles the meeting's is flagged and moves nobody, as "the Council Chambers"
  does. That takes a word that ends in "room", "rooms", "chamber", "chambers" or "hall", or
  "meeting", "building", "call" or "session".

### The committee's rules
- If no threshold is stated, a question needs a majority of the votes cast.
- "Shall require" and "must have" are read as "need" is, and "The quorum for this committee is 6" as
  "Quorum: 6" is.
- "A unanimous vote" is 100% of votes cast, so it allows abstentions.
- "Substantive", "further", "second" and "new" name no kind of motion, in a rule or a proposal.
- "Motions to close debate need…", and so on, sets the threshold for that verb. Failing that,
  "Procedural motions need…" applies, and then the ordinary threshold.

### Moving and amending
- A mover who isn't a member in the room is flagged.
- "Moved we adjourn" moves “we adjourn”. "CHEN MOVED TO ADJOURN", all in capitals, is a motion too.
- "Remove" and "removing" are read as "delete" and "deleting" are. `Change "…" to "…"`, or
  "changing", is a replacement. "To remove the treasurer" is a motion.
- `Moved that we strike "red"` and `moved to delete the phrase "red"` are motions too. While another
  question is pending, any motion is flagged that has a quotation and, outside quotes, a form of
  amend, strike, delete, omit, remove, insert, add, replace, change or substitute. Putting all of
  its wording in quotes clears the flag.
- Single quotes straight after an amending verb make an amendment that can't be read. It's flagged,
  takes its vote, and changes nothing.

### Naming a seconder
Outside quotes, these endings are no part of a motion or an amendment. Chen stands for any
capitalized name, and the ending has to close its sentence.
- After "and", a comma or a semicolon, or in brackets: "Chen seconded", alone, or with "which"
  before it, or with "it", "this", "the motion" or "the amendment" after it.
- In the same places: "was seconded by Chen", alone, or after "which", "it", "this", "the motion" or
  "the amendment".
- After a comma or a semicolon, or in brackets: "seconded by Chen", "seconded Chen" and "second by
  Chen".

A motion that still has the word "seconded" outside quotes, except in "be seconded", keeps all its
words, and is flagged until you put them in quotes. An amendment with such words left over is
flagged, and changes nothing. The word "second" alone raises no flag.

### Procedural motions
These take a mover, a seconder and a checked vote as usual, but are never decisions. Each acts only
if it carries, and the panel shows its target. "That we" can take the place of "to".

| Moved | Its target | What it does |
|-|-|-|
| "to close debate", "the previous question", "that the question be now put" | The question just beneath it | A later amendment to that question is flagged, but still counts. |
| "to table", "to defer", "to postpone", "to refer" | The innermost ordinary motion | Sets it aside with everything on top of it, and settles none of that. |
| "to resume", "to take from the table" | A motion that's set aside | Brings all of it back, on top of anything pending. |
| "to reconsider" | An ordinary motion that carried or was lost | Brings it back, open to amendment. Its decision leaves the list. |
| "to rescind" | A decision | Marks it RESCINDED. It's then no longer a possible target. |

**Closing debate.** "On the motion", "on the amendment" or "on the amendment to the amendment" can
follow, and then that has to be the question just beneath.

**Setting aside.** The verb can be followed by "the motion", and then by "indefinitely", "until…",
"for…" or "to…". "That the motion be deferred", and so on, does the same. With no target straight
after the verb, four words at most can follow it. Any more make an ordinary motion, which is flagged
if another question is pending, unless all of its wording is in quotes. "Set aside", after the
decisions, lists what hasn't come back.

"The motion was deferred", "postponed" or "referred" sets aside an ordinary motion that's innermost,
and is otherwise out of turn. Straight after a vote that set one aside, those and "The motion was
tabled" only repeat it.

**Going back.** The verb is followed by "the motion", meaning the one that most lately became a
possible target, or by a quotation, as in `to reconsider "red bus"`. That has to be whole words, in
the same case, found in exactly one possible target. A bare "to reconsider" means "the motion". A
motion that comes back keeps its mover and kind, and its vote is checked by the attendance and rules
at that vote.

**For all of them:**
- The target is fixed when the motion is moved. One with no single target then, or whose target has
  gone by its vote, is flagged, takes its vote and does nothing. So is one that's aimed at "the
  amendment", except to close debate.
- A verb that names anything else, as in "to defer the audit", makes an ordinary motion. So does any
  other wording, such as a bare "to rescind".
- Amending one changes its words, but not its effect or target.
- A vote or a withdrawal can call it "the motion", or "the motion to table" and so on. The wrong
  verb, or "the main motion", is out of turn.

### Writing a vote
- A vote or a withdrawal that names any question but the innermost is flagged, and settles nothing.
- The votes in favor come first, as in "Lost 1-4". But where an outcome that means lost is followed
  by "by N votes to M" or "by N to M", the larger number is the votes against.
- "Unanimously" with votes on both sides is flagged, in one sentence or two. The tally decides.
- "Did not carry", "did not pass" and "failed to carry" are read as "was not carried" is, and
  "Result: 9-2" as "Vote: 9-2" is.
- A decision is FLAGGED for flags raised while it, or a motion to resume, reconsider or rescind it,
  was pending, and not for business in between.

A tally with no outcome and an outcome with no tally are one vote when they're neighboring
sentences, in either order, as in "Vote: 3 for, 2 against. Carried." It's checked and shown on the
tally's line.
- The outcome can repeat the tally's numbers, with or without the abstentions. Any other numbers
  make two votes, as "Lost 3-1." does after "Ayes: 1" and "Noes: 3".
- Line breaks and blank lines don't part them. Any other sentence does, except the tally's casting
  vote.
- They're two votes if the second names another question. With an amendment pending, "Vote: 3 for, 2
  against. The motion carried." settles both.
- They're paired from the top, each sentence once at most.

### Writing a tally in a column
    Ayes: 4
    Noes: none
    Abstentions: one

A count is a sentence that's only a label, a colon and a number. The labels and numbers are those of
a tally in one sentence, such as "For", "In favor", "Votes against", "Nays", "12", "two" and "nil".
- A dash, or only spaces, can take the colon's place. Tab types a space.
- A sentence that's only a number and "abstained", "members abstained" or "abstentions", or the
  singular, is a count too. So is "No abstentions."
- Neighboring counts are one tally, in any order, until a kind of count comes again. It takes effect
  at its last count, and pairs with an outcome as any tally does.
- Counts that lack the votes for or the votes against get one flag, at the last of them, and settle
  nothing.
- A sentence with anything more in it, apart from a paragraph's number, isn't a count. One with a
  bullet or a closing comma is flagged, and so are "Noes: 1 (Lee)" and "For the motion: 3".

### The chair's casting vote
Write it in one of two forms:
- "Carried 2-2 on the chair's casting vote.", with any outcome and tally in that sentence. It's
  given for that outcome.
- In the very next sentence after a tally, "The chair gave a casting vote for." That can say "used"
  for "gave", "her", "his" or "the" for "a", and "in favor", "in favour" or "against" for "for", and
  can go on to name the question. It's one vote with the tally and any outcome beside the two.

It breaks a tie on any kind of question, and the result reads "carried 2–2 on the casting vote". It
adds nothing to the total that's checked against those present.
- **The threshold still applies,** with the casting vote as one more on its side. Where motions need
  two thirds of votes cast, one for leaves the motion "lost 2–2 despite the casting vote". That's
  flagged, unless you wrote that it was lost.
- One that has no tie to break, or names another question, is flagged and counts for nothing. Its
  tally still settles the question.
- An otherwise plain sentence that says "casting vote" straight after a tie is flagged, and breaks
  no tie.

### Ending a question without a vote
Name it, as in "The amendment was withdrawn.", or end the innermost question by one of these whole
sentences: "Withdrawn.", "Not seconded.", "No seconder." and "There was no seconder." Saying only
that a question "was tabled" or "lapsed" is flagged, and does nothing, unless it repeats a vote.

### A result inside another sentence
Give each result its own sentence.
- A proposal is flagged if its opening, a later clause or its brackets, outside quotes, say how a
  question ended, as "Lee moved that we walk, but there was no seconder." does. It settles nothing,
  and what it moves is pending. Such an amendment takes its vote and changes nothing.
- A vote is flagged, and settles nothing, if its opening or brackets give another result, or a
  casting vote in neither form, as "After that failed 1-3, the motion carried 3-1." does. An outcome
  or a tally that can be the vote's own is taken for that, as in "Vote: 3-1 (motion carried)."

NOTES.md says what counts as a result, and as a clause.

## Limits
Except in the last list, each of these gives a wrong result **with no flag.**

**A sentence ends in the wrong place.**
- Wording is cut short at "Gov.", "Mt." or another unknown abbreviation, or at "!". It runs on into
  the next sentence after "Elm Dr.", after `"Ride with us!"` or a quoted question, and after
  'Central.' in single quotes. Put the wording in double quotes, and end the line after it.
- A list is cut short at "St.", "Ald." or "Sgt.", and at the end of its line, which lowers the
  quorum. Leave out those full stops, and keep each list on one line.

**Prose is taken for a phrase.** Begin it with "Note:", on each line. That doesn't work after a
bullet, so leave the bullet out.
- "Chen reported that the bus was full and left early." and "Lee returned 3 forms by post." move the
  member. "Mrs Lee arrived." brings in Tom Lee.
- "Chen recalled that the council moved that we sell the depot." opens a motion.
- "Agreed." is always a vote. So are "On the minutes of the last meeting, approved unanimously.",
  "In 2025, the motion was lost." and "Motion carried." inside a quotation of several lines.

**A phrase or a part of one is missed.**

| What goes wrong | The way round |
|-|-|
| One letter, as in "b." or "(i)", isn't taken for a paragraph's number, and can hide the phrase after it. | Use figures. |
| "Mei Chen (left at 7)" in "Present:" stays present. "Lee declared an interest then left the room." stays plain. | Write "Chen left." by itself. |
| "Ruiz, Ana" is two members, and "Apologies: nobody." is one. | Write "Ana Ruiz" and "none". |
| Whatever follows "N of" in a quorum is dropped, even a threshold. "Quorum: 2 of 4 present, so not met." sets it to two, and "Quorum: none." to zero. | Write just "Quorum: 3", and put remarks after "Note:". |
| "Committee motions need…" names a kind of motion, and a threshold that's never used isn't flagged. | Write "Motions need…". |
| `Amendment: strike "red".`, `moved again to strike "red"` and `moved to drop "red"` aren't amendments, so no vote changes the wording, and the first two leave their vote to the motion. | Write `Chen moved to strike "red".` |
| `Substitute the words "blue tram"` replaces the whole motion. | Write `replace "…" with "…"`. |
| `Strike "red" and add "by May"` is a replacement. | Move two amendments. |
| A full stop inside quotes is wording, so `replace "red" with "blue."` gives “a blue. bus”. | Put it outside. |
| Adding "on Mondays" to “at 7 p.m.” gives “7 p.m on Mondays.”, and striking every word leaves the decision “”. | Write "pm". Record such a motion as lost or withdrawn. |
| "…, second by Quality" at the end of a motion is dropped as a seconder. | Put the wording in quotes. |
| "To table the motion to buy a bus" sets aside the innermost motion, whichever that is, and so does "to refer to Finance the fares". "To rescind the motion to buy a bus" and "to refer the motion back to Finance" are ordinary motions. | Use the forms under "Procedural motions", and settle what's on top first. Write "to refer the fares to Finance". |
| A bare "to reconsider", after an amendment's vote or a rescission, reopens an earlier motion. | Quote the motion. An amendment or a rescission can't be reconsidered. |
| Any sentence between a tally and its outcome, even "Total: 4", makes two votes. So does "Carried 3-1. Motion carried." | Keep the two together, and write the outcome once. |
| Numbers and names in a plain sentence aren't checked, as in "Carried. 5-1.", "There were two abstentions." and "Ayes: Ruiz". | Put all the numbers in the tally. |
| "After the bus was approved,", "which went through" and a bare "(3-1)" aren't seen as results in a proposal. | Give the result its own sentence. |
| "The motion did not pass unanimously." is a defeat. | Write the tally. |
| A casting vote in other words is missed if a sentence parts it from the tie. One counts even if the chair has left. | Use one of the two forms, and check who chairs. |
| What follows an ending is ignored, as in "…withdrawn, as was the motion." and "…ruled out of order, but the ruling was overturned." | Give each ending its own sentence. Put an overturned ruling after "Note:". |
| "Ruiz withdrew her motion." ends the innermost motion, whoever moved it. Withdrawing a reconsidered motion leaves no trace of its decision. | Settle what's on top first. To keep a decision, vote on it again. |

**The editor has two faults.**
- Ctrl-Z on the F1 to F3 pages suspends it. `fg` brings it back with nothing lost. Press Esc before
  you undo.
- Saving parts a file from its hard links, so its other names keep the old minutes. Use one name.

**Some sound sentences are flagged.**
- `To change the name to "Metro"`, "that we replace the bell, which was lost" and "to defer for one
  year the rise in fees" only look like something else. Put the wording in quotes.
- "To defer until the next meeting of the committee" is too long to set aside. Write "the motion"
  after the verb.
- "The motion to refer to Finance carried" settles nothing. Write "The motion to refer carried".
- "Lee left for the Hall" is flagged if Pat Hall is a member. Write "the hall".
