Write ordinary minutes. Sentences like these are recognized, and turn to color.

# Thresholds
  Quorum: 3
  Quorum: one third of members
  Motions need a majority of votes cast.
  Amendments need a majority of those present.
  Budget motions need two thirds of all members.
  Motions to close debate need two thirds of votes cast.
  Procedural motions need a majority of those present.

# Attendance
  Present: Ana Ruiz (chair), Mei Chen, Sam Patel and Ida Berg.
  Absent: Tom Lee, Treasurer.
  Apologies: none received.
  Lee arrived at 7:10.
  Berg and Patel left the room. Patel returned.

Put staff and visitors on a line of their own, such as “In attendance: Pat Day.”

# Motions
  Ruiz moved that we buy a red bus.
  Lee moved a budget motion "That we pay £900. The clerk will sign."

# Amendments, each of which amends the innermost question
  Chen moved to amend by replacing "£900" with "up to £800".
  Lee moved to amend the amendment by inserting "in cash" after "£800".
  Ruiz moved to add "or by card".
  Patel moved to substitute "only if asked".
  Chen moved to strike "if asked".

# Votes, each of which settles the innermost question
  Vote: 3 for, 0 against, 1 abstention.
  Lost 1-3.
  Carried unanimously.
  The amendment to the amendment was withdrawn.
  The amendment was ruled out of order.
  The motion carried 4-0.

# Other ways for a question to end
  Lee moved that we buy a tram. The motion did not carry.
  Lee moved that we buy a boat. There was no seconder.
  Lee moved that we walk. Withdrawn.

# Procedural motions, which are never decisions
  Lee moved that we paint the hall.
  Chen moved to table the motion. The motion to table carried 3-1.
  Chen moved to resume "paint". Carried 4-0.
  Ruiz moved to close debate. Carried 4-0.
  The main motion carried 3-1.
  Lee moved to reconsider the motion. Lost 1-3.
  Lee moved to rescind "the hall". Carried 3-1.
  Lee moved that we build a depot. The motion was deferred.

You can also move the previous question, or to defer, postpone, refer or take from the table.

# A tally and an outcome side by side, which are one vote
  Vote: 3 for, 1 against. Carried.

# A tally in a column, which needs both sides and takes effect at its last count
  Lee moved that we adjourn, and Chen seconded the motion.
  Ayes: 2
  Noes: 1
  Abstentions: none
  Motion carried.

# The chair's casting vote, which breaks a tie
  Lee moved that we meet in May. Carried 2-2 on the chair's casting vote.
  Lee moved that we meet at six. Vote: 2 for, 2 against.
  The chair gave a casting vote against. Lost.

# An outcome that repeats its tally, which is one vote even in numbered paragraphs
  7. Lee moved that we buy a van. Vote: 3 for, 1 against.
  8. Carried 3-1.

# A sentence that was recognized by mistake
  Note: Tea arrived. The rest of a line that says “Note:” is never read.

# Keys
  Arrows, Home, End, PgUp, PgDn, Ctrl-Home and Ctrl-End move the caret.
  Tab types a space.
  Ctrl-Z undoes, and Ctrl-R redoes.
  Ctrl-K and Ctrl-U cut to the end or start of the line. Ctrl-Y puts it back.
  Ctrl-S saves at once. The minutes are also saved every second.
