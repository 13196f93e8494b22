# Notes

## Rules that must always hold
1. Only an amendment that carried changes any wording, and it changes only the words that it names.
2. The innermost question is settled first.
3. A vote is flagged if its total exceeds the members who are really listed as present, or if too
   few members are there. A member whom the first lists give again, by their name or a part of it,
   is counted once.
4. A tally carries exactly when it meets the committee's own threshold. A casting vote never changes
   the result of one that isn't tied.
5. What I see follows from the minutes as they stand: correcting an earlier departure rechecks every
   later vote.
6. A motion keeps the wording that it left the floor with. A decision is listed in it, and a motion
   that comes back has exactly that wording and the amendments that were pending.
7. What I type isn't lost, and doesn't silently replace what someone else saved.
8. One vote settles one question at most, even if I write it in several sentences, number the
   paragraphs or repeat the tally's numbers in the outcome.
9. Two ways to write one thing give the same wording, results and flags: a tally in one sentence or
   several, a casting vote in either form, a proposal with any seconder ending or none, and a phrase
   and the one that it's read as.
10. A recognized sentence is flagged if it drops any words of a motion, any numbers of a vote, a
    result in the opening, closing clause or brackets of a proposal, or a member whom I name in an
    arrival or a departure.
11. A question that I record as lost or withdrawn, in any of the phrases, changes no wording and
    takes no later vote, unless it's a lost motion that the meeting votes to reconsider. Rule 4
    comes first if its own tally says that it carried, which is flagged.
12. No motion is at once in two of these, or twice in one: pending, set aside, decided.
13. A procedural motion that didn't carry changes nothing, and one that did affects only its target
    and what's on top of that. It's never a decision.

## Other rules
These add to SPEC.md and README.md.

### Attendance
- The members are those listed after "Members:". Until that list, they're those in the first
  "Present:", "Absent:" and "Apologies:" lists, and it's flagged if it leaves one of those out. A
  later "Present:" is a new roll call.
- What's in parentheses in a list is no part of a name. A list that runs into another in one
  sentence, as in "Present: Ruiz; Absent: Lee", is flagged and has no effect.
- Listing someone who is present as absent is flagged, and isn't a departure.
- Any part of a name will do if it fits one member. A name that fits none or several is flagged, and
  changes no count.
- A suffix is part of the name, in a list or as in "Lee, Jr., left". So "Tom Lee, Jr." and "Tom Lee,
  Sr." are two members. An office isn't, so "Chair left" is flagged after "Present: Ruiz, Chair".
- Before any "Members:" list, "Tom Lee" after "Tom Lee, Jr." is listed twice. The other way round
  they're two members. "Ana Ruiz" after "Ruiz" is listed twice, and so is "John Smith" after "Mrs
  Smith".
- Several offices can follow one name. An office that follows no name counts as a member, as both do
  in "Present: Chair, Secretary".
- Later in a list, an entry that begins with "none" or "nil" is taken to begin with a number.
- A member can leave or join the meeting, room, chamber, hall, building, call or session. "A call"
  only resembles one of those.
- "Lee was excused and left" is a departure. Wherever else "Lee was excused" or "Lee exited" stands,
  a vote, a withdrawal or a movement in the same sentence does nothing.

### The committee's rules
- If the committee states no quorum, it's a majority of the members.
- A quorum or a threshold applies to the votes after it. "Motions need…" doesn't cover amendments.
- A rule can follow a bullet, a number or a time.
- A threshold is flagged, and sets nothing, if it follows a clause, as in "Ruiz said that motions
  need…", is for "amendments and motions" or for two verbs, as in "Motions to table or defer need…",
  or is "unanimity" or "a unanimous vote of those present".
- A motion's kind is the words just before "motion", as in "moved a budget motion", "Budget motion
  moved by" or "Budget motion: Ruiz moved". One that has no threshold is flagged, and held to the
  ordinary one. "Moved staff recommendation" names no kind. "A further budget motion" is a budget
  motion, and "a second reading motion" is a reading motion.

### Moving
- A question is pending even if its mover is flagged. Seconders aren't checked. In "Motion: Ruiz
  moved…", Ruiz is the mover.
- An ordinary motion that's moved while others are pending, as one to adjourn may be, goes on top of
  them, and its result doesn't affect them.
- "An amendment to… was moved by Chen", "Amendment by Chen: …", "Chen made a motion…" and "The
  previous question was moved by Lee" are flagged, and open nothing.
- Wording begins at "that", "to", a quotation or a word such as "approval". If anything but the
  kind, a number, the mover, the seconder or an aside in parentheses comes between "moved" and that,
  it's kept as wording, and the motion is flagged.
- "We" begins the wording only straight after "moved", and not in "When the depot moved we…".
- In capitals, "THE … MOVED TO…" is a motion only if the subject has an office or a title.
- Wording without quotes runs to the end of its sentence, and is flagged if that end is in doubt.
  A line break always ends a sentence.
- A motion that's flagged for holding a result keeps its closing clause as wording. A procedural one
  still acts if the next vote carries it.

### Amending
- Amendments stack to any depth. "The amendment" always means an amendment to the motion itself.
- An amendment has to quote whole words, in the same case, that occur exactly once. One that
  doesn't, can't be read or is out of turn is flagged. It still takes its vote, but changes nothing.
- These can't be read: `change "red"` with no second quotation, `delete the word 'red'`, `moved we
  strike "red"` and "add … instead". `To remove the 'Stop' sign` is a motion.
- "Substitute" with one quotation replaces the whole question. With "the word", "the figure" or "at
  the end" it can't be read.
- An amendment to an amendment changes the words that it would put in, or if it only strikes, the
  words that it would strike.
- Only the spacing of what's inside quotes is tidied. Words added at the end go before a final full
  stop, unless they have their own.
- A noun such as "deletion" counts as a form of its verb, when a motion is flagged for looking like
  an amendment. `That we strike 'red'` and "that we amend the motion" need no quotation for that.

### Seconders
- A seconder's name can have a title, initials, a suffix or a word such as "van". After a plain ",
  seconded by" or "(seconded by", there can also be several names, an office such as "the
  treasurer", an aside in parentheses, or a name of one or two words in lower case.
- An ending's brackets can be round or square. Several endings in a row are all dropped.
- A name that may hold a vote, as in "seconded by Mei C. Carried", makes no ending.
- The seconder is dropped, but the motion is flagged, if a full stop in the name leaves an end in
  doubt. It does in "routes A and B. Lee seconded", and in "seconded by Max. Carried.", since "Max."
  may be an abbreviation.

### Procedural motions
- One is known by its wording, in quotes or not. "To close the debate" and "to table the main
  motion" will do, but "moved we table the motion" is ordinary.
- "Resume" and "take from the table" are one verb, for a threshold or a vote's name, as the three
  ways to close debate are. "Table", "defer", "postpone" and "refer" are four.
- "The original motion" and "the substantive motion" are read as "the main motion" is. An amendment
  can name a procedural motion as a vote can.
- Closed debate stays closed on a question that's set aside and resumed, but not on one that's
  reconsidered.
- "The motion was deferred" or "tabled" repeats a vote only if it's the very next sentence. Line
  breaks and blank lines don't part them. "For a week" can follow, as "until May" can.

### Votes
- Abstentions count toward a vote's total, but aren't votes cast. Nothing carries with no vote for
  it.
- A flagged vote still settles its question, since minutes record what the meeting did. Where the
  written outcome and the tally disagree, the tally decides.
- A vote with no tally goes as it's declared, unless all those present couldn't have carried it.
- In a defeat "by 4 votes to 1", those words can come anywhere after the outcome, even in the second
  sentence of the same vote.
- "Result:" is read as "Vote:" only if a tally seems to follow it.
- Counts that lack a side are flagged in one sentence too, as in "Ayes: 3, Abstentions: 0". Either
  way they pair with no outcome, so a "Carried." beside them is a vote with no tally.
- A vote is flagged, and settles nothing, if its opening seems to hold a part of it that can't be
  read, as in "With 2 abstentions, carried 4-1". "Carried 12:10" gives a time, and no tally.
- An outcome with no tally is flagged, and settles nothing, if it may be said of something else, as
  in "Members agreed to vote" or "Members agreed with the motion". "Members agreed." is a vote.

### Casting votes
- A tie isn't a majority, and 0-0 is a tie too.
- "Vote: 2-2. Carried on the chair's casting vote." and "Vote: 2-2. Carried. The chair gave a
  casting vote for." are in neither form, so each is flagged and breaks no tie.
- One that counts for nothing is still one vote with its tally and any outcome, and its flag is on
  the tally's line.
- An outcome that repeats a tally can bring the casting vote, as "Carried 2-2 on the chair's casting
  vote." does after "Vote: 2-2." If each has one, only the tally's counts.
- If no outcome is written, a casting vote on a tie stands for one.
- A sentence that's flagged for saying "casting vote" after a tie parts the tie from any outcome
  after it. A tie that has its casting vote is no longer one, so a second casting vote is flagged,
  and such a sentence isn't.

### Ending without a vote
- A question that's withdrawn, ruled out of order or not seconded leaves with no decision, and can't
  come back. So does an amendment that "was deferred". A sentence that seems to say so in other
  words, or holds a vote or a departure too, is flagged and does nothing.
- "Withdrawn." and the like can follow a bullet or a number, but "3 withdrawn." is prose. So are
  "Tabled." and "It was tabled.", which may be said of a report.

### A result inside another sentence
- A result is a tally, or a word such as "carried", "lost" or "withdrawn" that stands alone, has a
  count, or is said of "it", "that", "which", a motion, an amendment, a question or a proposal.
- A clause begins at a comma, a semicolon, a colon, a dash, a bracket, or "and", "but", "which",
  "though", "although", "yet", "after", "because" or "since". The wording's first clause isn't
  searched, and "be received and adopted" and "as agreed" are wording.
- A vote's opening ends at its first comma. "A debate on the casting vote" gives no casting vote.

### The list of decisions and the editor
- A decision's FLAGGED lines include the sentences that bring it on and take it off the floor, any
  time before it was reconsidered, and a motion to go back to it that's then lost.
- A sentence counts at the caret once the caret is past its first letter. A vote in several
  sentences counts at its tally, even where the outcome comes first.
- If someone else changes the file once I've typed, saving stops until Ctrl-O overwrites it. If they
  remove it, it's written again. Minutes that can't be saved at the end are printed.
- A letter, Tab, Enter or a paste on one of the F1 to F3 pages goes into the minutes.
