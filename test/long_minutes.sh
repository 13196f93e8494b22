#!/bin/sh
# One departure at the top of a megabyte of minutes flags all of the 10,000 votes after it.
set -e

write_minutes() {
  echo "Present: Ana Ruiz, Mei Chen, Tom Lee. $1"
  awk 'BEGIN {
    for (n = 1; n <= 5000; n++) {
      print "The officers reported, and members asked about the cost of the scheme."
      print "Ruiz moved that we fund route " n " in May. Lee seconded."
      print "Chen moved to replace \"May\" with \"June\". Carried 2-1. The motion carried 3-0."
    }
  }'
}

write_minutes "" > minutes.txt
"$PROGRAM" --decisions minutes.txt > decisions.txt
grep -q '^5000\. “that we fund route 5000 in June”$' decisions.txt

write_minutes "Lee left." > minutes.txt
status=0
"$PROGRAM" --decisions minutes.txt > decisions.txt || status=$?
test "$status" -eq 1
test "$(grep -c 'Too many votes: 3 counted, but 2 present' decisions.txt)" -eq 10000
test "$(grep -c FLAGGED decisions.txt)" -eq 5000

# An unbroken column of 10,000 counts settles 5,000 motions, and none keeps its seconder.
awk 'BEGIN {
  print "Present: Ana Ruiz, Mei Chen, Tom Lee."
  for (n = 1; n <= 5000; n++) print "Ruiz moved that we fund route " n " and Lee seconded it."
  for (n = 1; n <= 5000; n++) print "Ayes: 2\nNoes: 1"
}' > minutes.txt
"$PROGRAM" --decisions minutes.txt > decisions.txt
test "$(grep -c '“that we fund route [0-9]*”$' decisions.txt)" -eq 5000

# Of 15,000 amendments that fail in three ways, none changes its motion or takes its vote.
awk 'BEGIN {
  print "- Present: Ana Ruiz, Mei Chen, Tom Lee."
  for (n = 1; n <= 5000; n++) {
    print "Ruiz moved we fund route " n " in May."
    print "Chen moved to change \"May\" to \"June\". Result: 1-2. The amendment did not carry."
    print "Lee moved to remove \"in May\". Withdrawn. Lee moved to add \"now\". No seconder."
    print "Ayes 2\nNoes-0\nOne member abstained.\nCarried unanimously."
  }
}' > minutes.txt
"$PROGRAM" --decisions minutes.txt > decisions.txt
test "$(grep -c '“we fund route [0-9]* in May”$' decisions.txt)" -eq 5000

# Each of 2,000 motions is tabled with its amendment, resumed, decided, reconsidered and rescinded.
# Beneath them are 20,000 flagged motions that are never settled.
awk 'BEGIN {
  print "Present: Ana Ruiz, Mei Chen, Tom Lee."
  for (n = 1; n <= 20000; n++) print "Patel moved that we wait."
  for (n = 1; n <= 2000; n++) {
    print "Ruiz moved that we fund route " n " in May. Chen moved to replace \"May\" with \"June\"."
    print "Lee moved to table the motion. Carried 2-1. The motion was tabled."
  }
  for (n = 1; n <= 2000; n++) {
    print "Lee moved to resume \"route " n "\". Carried 3-0."
    print "Lee moved the previous question. Carried 3-0. The amendment carried. The motion was lost."
    print "Chen moved to reconsider the motion. Carried 2-1. The main motion carried 2-1."
    print "Lee moved to rescind the motion. The motion to rescind carried 2-1."
  }
}' > minutes.txt
status=0
"$PROGRAM" --decisions minutes.txt > decisions.txt || status=$?
test "$status" -eq 1
test "$(grep -c '“that we fund route [0-9]* in June”$' decisions.txt)" -eq 2000
test "$(grep -c RESCINDED decisions.txt)" -eq 2000
test "$(grep -c '^Line ' decisions.txt)" -eq 20000
test "$(grep -c -e FLAGGED -e '^Set aside' decisions.txt)" -eq 0

# Each of 5,000 motions is amended and then carried on the casting vote, in one form and the other.
awk 'BEGIN {
  print "Present: Ana Ruiz, Ben Okafor, Mei Chen, Tom Lee."
  for (n = 1; n <= 5000; n++) {
    print "Ruiz moved that we fund route " n " in May. Chen moved to replace \"May\" with \"June\"."
    print "Lee moved that we close debate on the amendment. Carried 3-1."
    print "Ayes: 2\nNoes: 2\nThe chair used her casting vote for the amendment.\nCarried."
    print "The motion carried 2-2 on the chair’s casting vote. Lee disliked the casting vote."
  }
}' > minutes.txt
"$PROGRAM" --decisions minutes.txt > decisions.txt
test "$(grep -c '“that we fund route [0-9]* in June”$' decisions.txt)" -eq 5000
test "$(grep -c 'carried 2–2 on the casting vote' decisions.txt)" -eq 5000

# In 50,000 numbered paragraphs, each vote repeats its tally, and each of five slips is flagged.
awk 'function say(text) { print ++number ". " text }
BEGIN {
  say("Present: Ana Ruiz, Ben Okafor, Mei Chen, Tom Lee.")
  for (n = 1; n <= 5000; n++) {
    say("Ruiz moved that we fund route " n " in May. Chen moved to replace \"May\" with \"June\".")
    say("Ayes: 3")
    say("Noes: 1")
    say("Carried 3-1.")
    say("Lee moved to strike \"June\", seconded by Chen (lost 1-3). Carried 3-1.")
    say("Lee moved to delete the phrase \"in June\". Lost 1-3.")
    say("Lee moved to defer for one year the rise in fares. Lost 1-3.")
    say("After that failed 1-3, the motion carried 3-1.")
    say("Lee left at 8 and Chen at 9. Lee returned.")
    say("The motion carried 4-0.")
  }
}' > minutes.txt
status=0
"$PROGRAM" --decisions minutes.txt > decisions.txt || status=$?
test "$status" -eq 1
test "$(grep -c '“that we fund route [0-9]* in June”$' decisions.txt)" -eq 5000
test "$(grep -c '^Line ' decisions.txt)" -eq 25000
test "$(grep -c -e '^Set aside' -e '^Still pending' decisions.txt)" -eq 0
