# Notes

## Open questions
- Should "After Chen spoke, Lee left." and "Lee left during Chen's report." be flagged? Today they
  are, since rule 22 covers any member who is named, and not only one who comes after the verb.
- Should a numbered count, such as "4) Ayes: 3", be flagged as one with a bullet is? Today it's
  read, since rules 9 and 20 come first: a flagged count can part a tally from its outcome.
- Should "Lost 3-1." repeat "Ayes: 1" and "Noes: 3"? Today it doesn't, since it gives the votes in
  favor first. So it's a second vote, which is flagged if 3-1 is enough to carry.

## Rules that must always hold
1. Only an amendment that carried changes any wording, and it changes only the words that it names.
2. The innermost question is settled first.
3. A vote is flagged if its total exceeds the members who are really listed as present, or if too
   few members are there.
4. A tally carries exactly when it meets the committee's own threshold.
5. What I see follows from the minutes as they stand: correcting an earlier departure rechecks every
   later vote.
6. A decision is listed in the wording that it had when it was put to the vote.
7. What I type isn't lost, and doesn't silently replace what someone else saved.
8. One vote settles one question at most, whether I write it in one sentence or several.
9. A tally gets the same result and flags whether its counts are in one sentence or several.
10. What's moved is the same with any of the seconder endings as with none.
11. No words of a motion and no numbers of a vote are dropped from a recognized sentence unflagged.
12. A question that I record as lost or withdrawn, in any of the phrases, changes no wording and
    takes no later vote, unless it's a lost motion that the meeting votes to reconsider. Rule 4
    comes first if its own tally says that it carried, which is flagged.
13. A phrase gives the same results and flags as the phrase that it's read as.
14. A member whom the first lists give again, by their name or a part of it, is counted once.
15. A motion comes back with exactly the wording, and the pending amendments, that it left with.
16. No motion is at once in two of these, or twice in one: pending, set aside, decided.
17. A procedural motion that didn't carry changes nothing, and one that did affects only its target
    and what's on top of that. It's never a decision.
18. A casting vote never changes the result of a tally that isn't tied.
19. A casting vote gives the same result and flags in either form.
20. Numbering the paragraphs, or repeating a tally's numbers in its outcome, never makes one vote
    settle two questions.
21. A result that I write in the opening, closing clause or brackets of a proposal is never passed
    over unflagged.
22. A member whom I name in an arrival or a departure is moved, or that sentence is flagged.

## Other rules
- The members are those listed after "Members:". Until that list, they're those in the first
  "Present:", "Absent:" and "Apologies:" lists, and it's flagged if it leaves one of those out. A
  later "Present:" is a new roll call.
- What's in parentheses in a list is no part of a name. A list that runs into another in one
  sentence, as in "Present: Ruiz; Absent: Lee", is flagged and has no effect.
- Listing someone who is present as absent is flagged, and isn't a departure.
- Any part of a name will do if it fits one member. A name that fits none or several is flagged, and
  changes no count.
- A member can leave or join the meeting, room, chamber, hall, building, call or session. Anything
  that only resembles one, such as "the council chamber" or "a call", is flagged and moves nobody.
- "Lee was excused and left" is a departure. Anywhere else, "Lee was excused" or "Lee exited" is
  flagged, and a vote, a withdrawal or a movement in the same sentence does nothing.
- A suffix is part of the name, in a list or as in "Lee, Jr., left". So "Tom Lee, Jr." and "Tom Lee,
  Sr." are two members. An office isn't, so "Chair left" is flagged after "Present: Ruiz, Chair".
- Before any "Members:" list, "Tom Lee" after "Tom Lee, Jr." is listed twice. The other way round
  they're two members. "Ana Ruiz" after "Ruiz" is listed twice, and so is "John Smith" after "Mrs
  Smith".
- Several offices can follow one name. An office that follows no name counts as a member, as both do
  in "Present: Chair, Secretary".
- Later in a list, an entry that begins with "none" or "nil" is taken to begin with a number.
- A mover who isn't a member in the room is flagged, but the question is still pending. Seconders
  aren't checked. In "Motion: Ruiz moved…", Ruiz is the mover.
- If the committee states no thresholds, a question needs a majority of the votes cast, and the
  quorum is a majority of the members.
- A quorum or a threshold applies to the votes after it. "Motions need…" doesn't cover amendments.
- A rule can follow a bullet, a number or a time. A threshold that follows a clause, as in "Ruiz
  said that motions need…", or is for "amendments and motions", is flagged and sets nothing.
- "A unanimous vote of those present" and "unanimity" are flagged, and set no threshold.
- A motion's kind is the words just before "motion", as in "moved a budget motion", "Budget motion
  moved by" or "Budget motion: Ruiz moved". One that has no threshold is flagged, and held to the
  ordinary one. "Moved staff recommendation" names no kind. "A further budget motion" is a budget
  motion, and "a second reading motion" is a reading motion.
- Abstentions count toward a vote's total, but aren't votes cast. Nothing carries with no vote for
  it.
- A tie isn't a majority. The chair's casting vote breaks one, on any kind of question, but adds
  nothing to the total that's checked against those present. 0-0 is a tie too.
- A casting vote is written as "Carried 2-2 on the chair's casting vote.", where it's on the side of
  the outcome, or as "The chair gave a casting vote for.", in the very next sentence after a tally.
- "Vote: 2-2. Carried on the chair's casting vote." and "Vote: 2-2. Carried. The chair gave a
  casting vote for." are in neither form, so each is flagged and breaks no tie.
- A casting vote that has no tie to break, or names another question, is flagged and counts for
  nothing. It's still one vote with its tally and any outcome, and the flag is on the tally's line.
- An outcome that repeats a tally can bring the casting vote, as "Carried 2-2 on the chair's casting
  vote." does after "Vote: 2-2." If each has one, only the tally's counts.
- If no outcome is written, a casting vote on a tie stands for one. So it's flagged if the threshold
  gives the other. A result that goes against it says "despite the casting vote".
- An otherwise plain sentence that says "casting vote" straight after a tie is flagged, and parts
  the tie from any outcome after it. A tie that has its casting vote is no longer one, so a second
  casting vote is flagged, and such a sentence isn't.
- A flagged vote still settles its question, since minutes record what the meeting did.
- Where the written outcome and the tally disagree, the tally decides, and the vote is flagged.
- In a defeat "by 4 votes to 1", those words can come anywhere after the outcome, even in the second
  sentence of the same vote.
- "Result:" is read as "Vote:" only if a tally seems to follow it. "Result: more buses" is prose.
- Counts that lack a side are flagged in one sentence too, as in "Ayes: 3, Abstentions: 0". Either
  way they pair with no outcome, so a "Carried." beside them is a vote with no tally.
- A vote is flagged, and settles nothing, if its opening seems to hold a part of it that can't be
  read, as in "With 2 abstentions, carried 4-1". "Carried 12:10" gives a time, and no tally.
- An outcome with no tally is flagged, and settles nothing, if it may be said of something else, as
  in "Members agreed to vote" or "Members agreed with the motion". "Members agreed." is a vote.
- A vote with no tally goes as it's declared, unless all those present couldn't have carried it.
- A vote or a withdrawal that names any question but the innermost is flagged, and settles nothing.
  "The amendment" always means an amendment to the motion itself.
- Amendments stack to any depth. An ordinary motion that's moved while others are pending, as one
  to adjourn may be, goes on top of them, and its result doesn't affect them.
- A question that's withdrawn, ruled out of order or not seconded leaves with no decision, and can't
  come back. So does an amendment that "was deferred". A sentence that seems to say so in other
  words, or holds a vote or a departure too, is flagged and does nothing.
- "Withdrawn." and the like can follow a bullet or a number, but "3 withdrawn." is prose. So are
  "Tabled." and "It was tabled.", which may be said of a report.
- An amendment has to quote whole words, in the same case, that occur exactly once. One that
  doesn't, can't be read or is out of turn is flagged. It still takes its vote, but changes nothing.
- `Change "red"` with no second quotation can't be read, and neither can `delete the word 'red'`.
  `To remove the 'Stop' sign` is a motion.
- "Substitute" with one quotation replaces the whole question. With "the word", "the figure" or "at
  the end" it can't be read, and neither can "add … instead".
- An amendment to an amendment changes the words that it would put in, or if it only strikes, the
  words that it would strike.
- Everything inside quotes is wording, even a final full stop. Only the spacing is tidied. Words
  added at the end go before a final full stop, unless they have their own.
- "An amendment to… was moved by Chen", "Amendment by Chen: …" and "Chen made a motion…" are
  flagged, and open nothing.
- Wording begins at "that", "to", a quotation or a word such as "approval". If anything but the
  kind, a number, the mover, the seconder or an aside in parentheses comes between "moved" and that,
  it's kept as wording, and the motion is flagged.
- "We" begins the wording only straight after "moved". `Moved we strike "red"` is an amendment that
  can't be read. "When the depot moved we…" is prose.
- A noun such as "deletion" counts as a form of its verb, when a motion is flagged for looking like
  an amendment. `That we strike 'red'` and "that we amend the motion" need no quotation for that.
- "THE DEPOT MOVED TO LEEDS" is prose, as it is with any "THE …" that has no office or title.
- Wording without quotes runs to the end of its sentence, and is flagged if that end is in doubt.
  A line break always ends a sentence. A full stop inside a closing single quote doesn't.
- A seconder's name can have a title, initials, a suffix or a word such as "van". It's dropped, but
  the motion is flagged, if an initial in it could have ended the wording, as in "routes A and B.
  Lee seconded".
- After a plain ", seconded by" or "(seconded by", there can also be several names, an office such
  as "the treasurer", an aside in parentheses, or a name of one or two words in lower case.
- An ending's brackets can be round or square. Several endings in a row are all dropped.
- A name that may hold a vote, as in "seconded by Mei C. Carried", makes no ending.
- An ending doesn't clear a doubt about where its sentence ends. So "seconded by Max. Carried." is
  flagged, since "Max." may be an abbreviation, though the seconder is dropped.
- A motion that's flagged for holding a result keeps its closing clause as wording. A procedural one
  still acts if the next vote carries it.
- A procedural motion is known by its wording, in quotes or not. "To close the debate" and "to table
  the main motion" will do. "The previous question was moved by Lee" is flagged, and opens nothing.
- In a procedural motion, "that we" can take the place of "to", and "for…" can follow wherever
  "until…" can, even in "The motion was tabled for a week". A bare "to reconsider" means "the
  motion". Other wording is ordinary, such as a bare "to rescind" or "moved we table the motion".
- "To close debate on the amendment" works when that amendment is just beneath it. If an amendment
  to the amendment is there, it has to be called that.
- "Resume" and "take from the table" are one verb, for a threshold or a vote's name, as the three
  ways to close debate are. "Table", "defer", "postpone" and "refer" are four.
- A procedural motion's target is fixed when it's moved. One that has none is flagged there. It's
  flagged at its vote if that target is no longer possible, or its quotation no longer singles it
  out.
- Closed debate stays closed on a question that's set aside and resumed, but not on one that's
  reconsidered.
- Procedural motions that are pending on top of a motion are set aside with it, and come back with
  it.
- "The motion was deferred" repeats a vote only if it's the very next sentence. Line breaks and
  blank lines don't part them.
- "The original motion" and "the substantive motion" are read as "the main motion" is. An amendment
  can name a procedural motion as a vote can.
- A threshold for two verbs at once, as in "Motions to table or defer need…", is flagged and sets
  nothing.
- A decision is marked FLAGGED for each flag that's raised while it, or a motion to resume,
  reconsider or rescind it, is pending, even if that motion is then lost. That includes the
  sentences that bring it on and take it off the floor, and any time before it was reconsidered.
- A sentence counts at the caret once the caret is past its first letter. A vote in several
  sentences counts at its tally, even where the outcome comes first.
- If someone else changes the file once I've typed, saving stops until Ctrl-O overwrites it. If they
  remove it, it's written again. Minutes that can't be saved at the end are printed.
- A letter, Tab, Enter or a paste on one of the F1 to F3 pages goes into the minutes.
