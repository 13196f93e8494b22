# Minutes That Follow Motions

A full-screen editor for a committee's clerk. You type ordinary minutes. It follows who is present,
shows the exact wording of each question that's pending at the caret, checks every vote, and lists
the decisions in their final wording.

    stet build
    tmp/main minutes.txt                          # edit, or start, a plain text file
    tmp/main --decisions examples/transport.txt   # print the decisions

`--decisions` exits with 1 if anything is flagged, as one vote in that example is. Either form exits
with 2 if it can't read or save the file.

## Try it
Type this, and watch the panel:

    Quorum: 3. Motions need two thirds of those present.
    Present: Ana Ruiz, Mei Chen, Tom Lee and Ida Berg.
    Ruiz moved that we buy a bus.
    Chen moved to amend by replacing "a bus" with "two red trams".
    Lee moved to amend the amendment by striking "red". Carried 3-1.
    Berg left at 8:15.
    The amendment carried 2-1.
    The motion carried: 3 for, 1 against.

The decision is “that we buy two trams”, and it's flagged, since four voted and three were present.
Delete Berg's departure, and the flag goes.

A sentence turns to color when it's recognized. **One that stays plain has no effect,** so reword it
if it should have one. F1 shows the phrases, which are also in [src/help.txt](src/help.txt).

| Key | What it does |
|-|-|
| F1, F2, F3 | Show the phrases and keys, the decisions, or the pending questions in full. Esc goes back. |
| F4 | Goes to the next flag |
| Ctrl-Z, Ctrl-R | Undo and redo |
| Ctrl-Q | Quits. The minutes are saved then, every second, and at Ctrl-S. |

## Listing who's there
In a list after "Members:", "Present:", "Absent:" or "Apologies:":
- An entry that's only an office or a suffix, and follows a name, belongs to that name, as in
  "Ana Ruiz, Chair". Those are Chair, Chairman, Chairwoman, Chairperson and President, each also
  with Vice or Deputy before it, and Secretary, Treasurer, Clerk, Jr and Sr. Case, hyphens and full
  stops don't matter.
- A list that begins with the word "none" or "nil" is empty.
- An entry that begins with a number, in figures or words, is flagged and counts as nobody.

**Every other entry counts as a member.** So put staff and visitors on a line of their own, such as
"In attendance: Pat Day and 2 members of the public."

## Naming a seconder
Outside quotes, these endings are no part of a motion or an amendment. So "Ruiz moved that we buy a
bus and Chen seconded the motion." moves “that we buy a bus”.
- After "and", a comma or a semicolon, or in brackets: "Chen seconded", alone, or with "which"
  before it, or with "it", "this", "the motion" or "the amendment" after it.
- In the same places: "was seconded by Chen", alone, or after "which", "it", "this", "the motion" or
  "the amendment".
- After a comma or a semicolon, or in brackets: "seconded by Chen", "seconded Chen" and "second by
  Chen".

Chen stands for any capitalized name, and the ending has to close its sentence. Wording that only
happens to end like one needs quotes, as "that we rank bids first by Price, second by Quality" does.

If a motion still has the word "seconded" outside quotes, it keeps all its words and is pending as
usual, but it's flagged until you put the wording in quotes. The one exception is "be seconded", as
in "that an officer be seconded". An amendment with such words left over is flagged, and changes
nothing. The word "second" alone raises no flag.

## Writing a vote
A tally with no outcome and an outcome with no tally are one vote when they're neighboring
sentences, in either order, as in "Vote: 3 for, 2 against. Carried."
- Line breaks and blank lines don't part them. Any other sentence does.
- They're two votes if the second names a question other than the one that the first is about. With
  an amendment pending, "Vote: 3 for, 2 against. The motion carried." settles both.
- They're paired from the top, each sentence once at most.
- The one vote is checked and shown as "Carried 3-2." would be, on the tally's line.

Where an outcome that means lost is followed by "by N votes to M" or "by N to M", the larger number
is the votes against. Every other form, such as "Lost 4-1", gives the votes in favor first.

## Writing a tally in a column
    Ayes: 4
    Noes: none
    Abstentions: one

A count is a sentence that's only a label, a colon and a number. The labels and numbers are those of
a tally in one sentence, such as "For", "In favor", "Votes against", "Nays", "12", "two" and "nil".
- Neighboring counts are one tally, in any order, read as if commas joined them. Line breaks and
  blank lines don't part them. Any other sentence does.
- A count of a kind (for, against or abstaining) that the tally already has begins the next tally.
- The tally takes effect at its last count, and its result and flags are on that line.
- It pairs with an outcome just before or after it, as any tally does.
- Counts that lack the votes for or the votes against get one flag, at the last of them, and settle
  nothing.

**A sentence with anything more in it isn't a count.** That goes for a bullet, a closing comma, the
voters' names, as in "Noes: 1 (Lee)", and the question's, as in "For the motion: 3".

## What's proved
These hold for the statements that were recognized. Recognizing them in your sentences, joining counts
into a tally, pairing a tally with its outcome, and splitting wording into words and joining it
again, are only tested.
- Only the innermost question is ever settled, in the words that it has at that moment.
- A pending question's words change only when the amendment to it carries, and then only as that
  amendment says.
- A vote is flagged for too many votes exactly when its total exceeds the members marked present,
  and for no quorum exactly when too few are marked present. Reading the lists that say who those
  are is only tested.
- A tally carries exactly when it reaches its threshold. Choosing the threshold is only tested.
- After any edit, the checks and the questions at the caret are those of reading the text afresh.

## What's only tested
Random meetings are compared with a plain model, from the typed text to the pending questions, the
flags on votes and the list of decisions. Their votes are written in one sentence or several. Random
attendance lists are compared with the people who are really in them, random tallies with the
sides that they mean, random counts with the same counts in one sentence, and random wording with
the same wording and each seconder ending. With a near miss instead, it has to be kept and flagged.

Examples cover matching names to members, refusing a vote that names an outer question, the screen
and the keys. Saving is simulated with crashes, failing disks and two clerks at once.
