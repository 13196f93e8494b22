# Minutes That Follow Motions

A full-screen editor for a committee's clerk. You type ordinary minutes. It follows who is present,
shows the exact wording of each question that's pending at the caret, checks every vote, and lists
the decisions in their final wording.

    stet build
    tmp/main minutes.txt                          # edit, or start, a plain text file
    tmp/main --decisions examples/transport.txt   # print the decisions

`--decisions` exits with 1 if anything is flagged, as one vote in that example is. Either form exits
with 2 if it can't read or save the file.

## Try it
Type this, and watch the panel:

    Quorum: 3. Motions need two thirds of those present.
    Present: Ana Ruiz, Mei Chen, Tom Lee and Ida Berg.
    Ruiz moved that we buy a bus.
    Chen moved to amend by replacing "a bus" with "two red trams".
    Lee moved to amend the amendment by striking "red". Carried 3-1.
    Berg left at 8:15.
    The amendment carried 2-1.
    The motion carried: 3 for, 1 against.

The decision is “that we buy two trams”, and it's flagged, since four voted and three were present.
Delete Berg's departure, and the flag goes.

A sentence turns to color when it's recognized. **One that stays plain has no effect,** so reword it
if it should have one. F1 shows the phrases, which are also in [src/help.txt](src/help.txt).

| Key | What it does |
|-|-|
| F1, F2, F3 | Show the phrases and keys, the decisions, or the pending questions in full. Esc goes back. |
| F4 | Goes to the next flag |
| Ctrl-Z, Ctrl-R | Undo and redo |
| Ctrl-Q | Quits. The minutes are saved then, every second, and at Ctrl-S. |

## Numbering the paragraphs
A line can begin with a number such as "4.", "4)", "(4)", "4.2" or "iv.". The sentence after it is
read as it would be with no number, and that includes a count and "Note:". A number that's alone on
its line, or "4." in the middle of one, is a sentence of its own. So is "Item 4."

## Listing who's there
A list begins with "Members:", "Present:", "Absent:" or "Apologies:", which can follow a bullet or a
number.
- An entry that's only an office or a suffix, and follows a name, belongs to that name, as in
  "Ana Ruiz, Chair". Those are Chair, Chairman, Chairwoman, Chairperson and President, each also
  with Vice or Deputy before it, and Secretary, Treasurer, Clerk, Jr and Sr. Case, hyphens and full
  stops don't matter.
- A list that's only "N/A", or begins with "none", "nil" or "No apologies", is empty.
- In "Present:", parentheses that begin with "from" or "until" are flagged, and the member still
  counts. Write the arrival or the departure instead.
- An entry that begins with a number, in figures or words, is flagged and counts as nobody.
- Until there's a "Members:" list, an entry in the first lists that fits an earlier one, as "Ruiz"
  fits "Ana Ruiz", is flagged as listed twice, and adds nobody.

**Every other entry counts as a member.** So put staff and visitors on a line of their own, such as
"In attendance: Pat Day and 2 members of the public."

"Leaves" and "arrives" are read as "left" and "arrived" are. "Lee was excused" and "Lee exited" are
flagged, and move nobody.

An arrival or a departure is flagged if it names a member whom it doesn't move, as "Lee left at 8:15
and Chen at 8:30." does. Lee has still left. Any part of a name counts, anywhere outside quotes, so
"After Chen spoke, Lee left." is flagged too, and so is "Lee left for the Hall" if Pat Hall is a
member. An initial doesn't count, and neither does "the hall" in lower case, "he" or "the chair".

A place that only resembles the meeting's is flagged and moves nobody, as "the Council Chambers" and
"the boardroom" do. That takes a word that ends in "room", "rooms", "chamber", "chambers" or "hall",
or "meeting", "building", "call" or "session". "Lee left the library" stays plain.

## Stating the committee's rules
- "Shall require" and "must have" are read as "need" is, and "The quorum for this committee is 6" as
  "Quorum: 6" is.
- "A unanimous vote" is 100% of votes cast, so it allows abstentions.
- "Substantive", "further", "second" and "new" name no kind of motion, in a rule or a proposal.

## Moving and amending
- "Moved we adjourn" moves “we adjourn”. "CHEN MOVED TO ADJOURN", all in capitals, is a motion too.
- "Remove" and "removing" are read as "delete" and "deleting" are. `Change "…" to "…"`, or
  "changing", is a replacement. "To remove the treasurer" is a motion.
- `Moved that we strike "red"` and `moved to delete the phrase "red"` are motions too. While another
  question is pending, any motion is flagged that has a quotation and, outside quotes, a form of
  amend, strike, delete, omit, remove, insert, add, replace, change or substitute. Putting all of
  its wording in quotes clears the flag.
- That goes by the words alone. It flags `to change the name to "Metro"` too, and misses an
  amendment with no double quotes or with another verb, such as `to drop "red"`.
- Single quotes straight after an amending verb make an amendment that can't be read. It's flagged,
  takes its vote, and changes nothing.

## Procedural motions
These take a mover, a seconder and a checked vote as usual, but are never decisions. Each acts only
if it carries, and the panel shows its target. "That we" can take the place of "to".

| Moved | Its target | What it does |
|-|-|-|
| "to close debate", "the previous question", "that the question be now put" | The question just beneath it | A later amendment to that question is flagged, but still counts. |
| "to table", "to defer", "to postpone", "to refer" | The innermost ordinary motion | Sets it aside with everything on top of it, and settles none of that. |
| "to resume", "to take from the table" | A motion that's set aside | Brings all of it back, on top of anything pending. |
| "to reconsider" | An ordinary motion that carried or was lost | Brings it back, open to amendment. Its decision leaves the list. |
| "to rescind" | A decision | Marks it RESCINDED. It's then no longer a possible target. |

**Closing debate.** "On the motion", "on the amendment" or "on the amendment to the amendment" can
follow, and then that has to be the question just beneath.

**Setting aside.** The verb can be followed by "the motion", and then by "indefinitely", "until…",
"for…" or "to…". "That the motion be deferred", and so on, does the same. "Set aside", after the
decisions, lists what hasn't come back.

With no target named, four words at most can follow the verb, as in "to defer until the next
meeting". Any more make an ordinary motion, such as "to defer for one year the rise in hall fees".
That's flagged if another question is pending, unless all of its wording is in quotes.

"The motion was deferred", "postponed" or "referred" sets aside an ordinary motion that's innermost,
and is otherwise out of turn. Straight after a vote that set one aside, those and "The motion was
tabled" only repeat it.

**Going back.** The verb is followed by "the motion", meaning the one that most lately became a
possible target, or by a quotation, as in `to reconsider "red bus"`. That has to be whole words, in
the same case, found in exactly one possible target. A motion that comes back keeps its mover and
kind, and its vote is checked by the attendance and rules at that vote. A bare "to reconsider" means
"the motion".

**For all of them:**
- One with no single target, when it's moved or at its vote, is flagged, takes its vote and does
  nothing. So is one that's aimed at "the amendment", except to close debate.
- Amending one changes its words, but not its effect or target.
- A vote or a withdrawal can call it "the motion", or "the motion to table" and so on. The wrong
  verb, or "the main motion", is out of turn.
- "Motions to close debate need…", and so on, sets the threshold for that verb. Failing that,
  "Procedural motions need…" applies, and then the ordinary threshold.
- A decision is FLAGGED for flags raised while it, or a motion to resume, reconsider or rescind it,
  was pending, and not for business in between.

## Naming a seconder
Outside quotes, these endings are no part of a motion or an amendment. So "Ruiz moved that we buy a
bus and Chen seconded the motion." moves “that we buy a bus”.
- After "and", a comma or a semicolon, or in brackets: "Chen seconded", alone, or with "which"
  before it, or with "it", "this", "the motion" or "the amendment" after it.
- In the same places: "was seconded by Chen", alone, or after "which", "it", "this", "the motion" or
  "the amendment".
- After a comma or a semicolon, or in brackets: "seconded by Chen", "seconded Chen" and "second by
  Chen".

Chen stands for any capitalized name, and the ending has to close its sentence. Wording that only
happens to end like one needs quotes, as "that we rank bids first by Price, second by Quality" does.

If a motion still has the word "seconded" outside quotes, it keeps all its words and is pending as
usual, but it's flagged until you put the wording in quotes. The one exception is "be seconded", as
in "that an officer be seconded". An amendment with such words left over is flagged, and changes
nothing. The word "second" alone raises no flag.

## Writing a vote
A tally with no outcome and an outcome with no tally are one vote when they're neighboring
sentences, in either order, as in "Vote: 3 for, 2 against. Carried."
- The outcome can repeat the tally's numbers, as "Carried 3-2." would, with or without the
  abstentions. Any other numbers make two votes, even abstentions that the tally doesn't have.
- Line breaks and blank lines don't part them. Any other sentence does, except the tally's casting
  vote.
- They're two votes if the second names a question other than the one that the first is about. With
  an amendment pending, "Vote: 3 for, 2 against. The motion carried." settles both.
- They're paired from the top, each sentence once at most.
- The one vote is checked and shown as "Carried 3-2." would be, on the tally's line.

"Unanimously" with votes on both sides is flagged, in one sentence or two. The tally decides.

Where an outcome that means lost is followed by "by N votes to M" or "by N to M", the larger number
is the votes against. Every other form, such as "Lost 4-1", gives the votes in favor first.

"Did not carry", "did not pass" and "failed to carry" are read as "was not carried" is, and
"Result: 9-2" as "Vote: 9-2" is.

## A result inside another sentence
Give each result its own sentence. A proposal is flagged if its opening, a later clause or its
brackets, outside quotes, say that a question carried, was lost or ended without a vote, as "Lee
moved that we walk, but there was no seconder." does. It settles nothing, and what it moves is
pending. Such an amendment takes its vote and changes nothing.

A vote is flagged, and settles nothing, if its opening or brackets give another result, or a casting
vote in neither form. "After that failed 1-3, the motion carried 3-1." and "Vote: 2 for, 2 against
(casting vote by Ruiz)." are both flagged.

This goes by the words alone, so it has limits:
- A result is a tally, or a word such as "carried", "lost" or "withdrawn" that stands alone, has a
  count, or is said of "it", "that", "which", a motion, an amendment, a question or a proposal.
  "After the bus was approved," "which went through" and a bare "(3-1)" aren't seen.
- A clause begins at a comma, a semicolon, a colon, a dash, a bracket, or "and", "but", "which",
  "though", "although", "yet", "after", "because" or "since". The wording's first clause isn't
  searched, and "be received and adopted" and "as agreed" are wording.
- Wording that only sounds like a result is flagged too, as "that we replace the bell, which was
  lost" is. Put it in quotes.
- A vote's opening ends at its first comma. An outcome or a tally that can be the vote's own is
  taken for that, as in "Vote: 3-1 (motion carried)." "A debate on the casting vote" gives none.

## The chair's casting vote
Write it in one of two forms:
- "Carried 2-2 on the chair's casting vote.", with any outcome and tally in that sentence. It's
  given for that outcome.
- In the very next sentence after a tally, "The chair gave a casting vote for." That can say "used"
  for "gave", "her", "his" or "the" for "a", and "in favor", "in favour" or "against" for "for", and
  can go on to name the question. It's one vote with the tally and any outcome just before or after
  the two, on the tally's line.

It breaks a tie on any kind of question, and the result reads "carried 2–2 on the casting vote". It
adds nothing to the total that's checked against those present.
- **The threshold still applies,** with the casting vote as one more on its side. Where motions need
  two thirds of votes cast, one for leaves the motion "lost 2–2 despite the casting vote". That's
  flagged, unless you wrote that it was lost.
- One that has no tie to break, or names another question, is flagged and counts for nothing. Its
  tally still settles the question.
- An otherwise plain sentence that says "casting vote" straight after a tie is flagged, and breaks
  no tie.

## Ending a question without a vote
Name it, as in "The amendment was withdrawn.", or end the innermost question by one of these whole
sentences: "Withdrawn.", "Not seconded.", "No seconder." and "There was no seconder." Saying only
that a question "was tabled" or "lapsed" is flagged, and does nothing, unless it repeats a vote to
set a motion aside.

## Writing a tally in a column
    Ayes: 4
    Noes: none
    Abstentions: one

A count is a sentence that's only a label, a colon and a number. The labels and numbers are those of
a tally in one sentence, such as "For", "In favor", "Votes against", "Nays", "12", "two" and "nil".
- A dash, or only spaces, can take the colon's place. Tab types a space.
- A sentence that's only a number and "abstained", "members abstained" or "abstentions", or the
  singular, is a count too. So is "No abstentions."
- Neighboring counts are one tally, in any order, read as if commas joined them. Line breaks and
  blank lines don't part them. Any other sentence does.
- A count of a kind (for, against or abstaining) that the tally already has begins the next tally.
- The tally takes effect at its last count, and its result and flags are on that line.
- It pairs with an outcome just before or after it, as any tally does.
- Counts that lack the votes for or the votes against get one flag, at the last of them, and settle
  nothing.

**A sentence with anything more in it isn't a count,** apart from a paragraph's number. That goes
for a bullet, a closing comma, the voters' names, as in "Noes: 1 (Lee)", and the question's, as in
"For the motion: 3". Each of those is flagged.

## Limits
- A full stop inside quotes is wording, so `replace "red" with "blue."` gives “a blue. bus”.
- A procedural verb that names anything else, as in "to defer the audit", makes an ordinary motion,
  which is listed if it carries. So does any other wording, such as a bare "to rescind".
- Only the number of words tells "to defer for one year the rise in fees" from setting aside. So "to
  refer to Finance the fares" still sets aside, and "to defer until the next meeting of the
  committee" doesn't. A target counts only straight after the verb.
- A vote names a procedural motion by its verb alone. "The motion to refer to Finance carried" is
  flagged, and settles nothing.
- Who chairs isn't checked, so a casting vote counts even if the chair has left.
- One letter, as in "b." or "(i)", isn't taken for a paragraph's number.
- "Ruiz, Ana" is two entries.
- A threshold that's never used isn't flagged.
- Any other phrase that stays plain has no effect.

## What's proved
The proofs start from what the program takes each sentence to say. **Where a sentence ends, and what
it says, are only tested.** So a sentence can turn to color and still be misread, or be read only in
part, with no flag. Check the wording, the result and who's present on the screen.
[REVIEWS.md](REVIEWS.md) lists the known cases.

The proofs stop before anything is drawn, printed or saved. They don't rule out a crash.

**Questions**
- A proposal opens just the question that was moved, and no other sentence opens a new one. An
  amendment that's out of turn is flagged and void, or opens nothing if nothing is pending. A mover
  who isn't a member in the room is flagged.
- A motion that's taken to resemble an amendment or a setting aside is flagged if another question
  is pending. Which motions do, and finding a result inside another sentence, are only tested.
- Only the innermost question is ever settled, in the words that it has at that moment. A vote or a
  withdrawal that names another is flagged, and settles nothing.
- A pending question's words change only when the amendment to it carries, and then only as that
  amendment says. A vote on one that doesn't fit is flagged. Splitting wording into words, and
  joining it again, are only tested.

**Procedural motions**
- One that didn't carry changes no other question. One that did changes just its target and what's
  on top of that, as the table above says, or nothing if it has no target.
- Its target is chosen by the rules above, and it's flagged if it has none when it's moved.
- A motion to resume, reconsider or rescind keeps the target that it had when it was moved. If that
  is no longer its target at the vote, it's flagged and does nothing.
- An amendment is flagged if debate is closed on the question that it amends.
- A motion that's set aside or decided stays exactly as it left the floor, with any amendments,
  until a motion to resume, reconsider or rescind it carries. It comes back in those words, with its
  mover and kind.
- No motion is at once in two of these, or twice in one: pending, set aside, decided.
- "The motion was deferred" can set aside only an ordinary motion that's innermost. When it does so,
  and when it only repeats a vote, are only tested.

**Attendance**
- An arrival or a departure moves just the members who were read from it, and that lasts until the
  opposite movement or the next list. A name that doesn't single out one member is flagged.
- It's flagged if any other word that was taken for a possible name fits a member whom it doesn't
  move. Picking out those words is only tested.
- A roll call marks a member present only if a name in it fits them. Unless it's flagged, it marks as
  many as it lists. No other list raises the number present, and a list of absences or apologies
  changes nobody who is already on the roll.
- Outside "Members:", a name that's listed again, whole or in part, adds no member, as with "Ruiz"
  after "Ana Ruiz". The other order, "Ana Ruiz" after "Ruiz", is only tested.
- Whether a name fits a member, and which other entries become members, are only tested.

**Votes**
- A vote is flagged for too many votes exactly when its total exceeds the members marked present,
  and for no quorum exactly when too few are marked present. Those flags hold the real numbers.
- A tally carries exactly when it reaches its threshold, and the number needed is the fewest that
  would. A vote that settles a question is flagged if the written outcome isn't the real one.
- A tally that's called unanimous, in its own sentence or its outcome's, is flagged for that exactly
  when it has votes on both sides.
- The threshold is the one last stated for that kind of question, or that procedural verb. Failing
  that, it's the procedural one for a procedural motion, then the ordinary one for any motion, and
  then a majority of the votes cast.

**Casting votes**
- On a tie, a casting vote is one more vote on its side, and no part of the total. Where a majority
  of the votes cast is needed, the tie goes the chair's way, and is lost if there's no casting vote.
- It never changes the result of a tally that isn't tied. One that has no tie to break, or names
  another question, is flagged and isn't counted.
- Both forms give the same result on a tie. That they give the same flags is only tested.

**A vote in several sentences**
- Sentences are joined only if nothing but spaces and line breaks is between them. That a
  paragraph's number belongs to its sentence, and so doesn't part them, is only tested.
- Neighboring counts become one vote with their own numbers, or one flag if a side is missing.
- "The chair gave a casting vote for" joins the tally just before it, unless that already has a
  casting vote.
- A tally and its outcome are joined just as "Writing a vote" says, so they settle one question at
  most.
- Three things are only tested: that pairing starts from the top, which characters count as spaces,
  and when a defeat's larger number is taken as the votes against.

**The whole minutes**
- After any edit, each sentence's result and flags follow from all the sentences above it, as they
  now stand. So correcting a departure rechecks every later vote. The questions and the attendance
  at the caret follow in the same way from the sentences before it.
- The decisions are just the ordinary motions that carried and haven't since been reconsidered, in
  the order of their votes. A decision's FLAGGED lines are just those of the sentences that were
  flagged while it, or a motion to resume, reconsider or rescind it, was pending. Numbering the
  lines, the RESCINDED mark in the list and the "Set aside" list are only tested.

## What's only tested
Random meetings are compared with a plain model, from the typed text to the pending questions, the
flagged lines, what's set aside and the printed decisions with their FLAGGED and RESCINDED lines.
Their motions leave the floor and come back, their quorums and thresholds change on the way, and
their votes are written in one sentence or several, may repeat the tally in the outcome, may name
the wrong question, and may have a casting vote in either form.

Random attendance lists are compared with the people who are really in them, random tallies with the
sides that they mean, random counts with the same counts in one sentence, and random wording with
the same wording and each seconder ending. With a near miss instead, it has to be kept and flagged.
Random minutes have to come to the same with their paragraphs numbered. Random jumbles of the
phrases have to cause no crash.

Random motions, votes, rules, withdrawals and movements, built from a fixed set of openings and
phrases, have to be read whole or be flagged, and so does a result or a second member that's put
inside one. Each phrase that's read as another is compared with that one, in many sentences and
among random neighbors.

Examples cover matching names to members, the screen and the keys. Nothing about saving is proved.
It's simulated with crashes, failing disks, two clerks at once and a file that's replaced or removed.
Each save checks at run time that nobody else has changed the file, unless you press Ctrl-O.
