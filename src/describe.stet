// The words in which questions, thresholds and results are shown.
import ./archive { Means }
import ./flags
import ./floor { Question }
import ./settlements { Fate, Settlement }
import ./voting { Ballot, Threshold }
import ./wording { Word }

pub fn quoted(words: [Word]) -> Text { "“{wording.join(words)}”" }

pub fn question(pending: Question) -> Text {
  words = quoted(pending.words)
  match pending.kind {
    :motion(_) | :procedural(_) => words
    :amendment(:strike) => "Strike {words}"
    :amendment(:replace(struck)) => "Replace {quoted(struck)} with {words}"
    :amendment(:insert_before(anchor)) => "Insert {words} before {quoted(anchor)}"
    :amendment(:insert_after(anchor)) => "Insert {words} after {quoted(anchor)}"
    :amendment(:add) => "Add {words} at the end"
    :amendment(:substitute) => "Substitute {words} for the whole"
    :void_amendment => "Void, so it can change nothing: {words}"
  }
}

// Returns, for example, "Amendment (Chen)".
pub fn title(moved: Question, degree: Size) -> Text {
  name = flags.question_name(degree)
  capitalized = name[..1].upper_ascii() + name[1..]
  if moved.mover is some(mover) { "{capitalized} ({mover})" } else { capitalized }
}

// The number is given only where it doesn't depend on how many will vote.
pub fn requirement(rule: Threshold, house: voting.House) -> Text {
  if rule.base is :cast { return "Needs {threshold(rule)}" }
  "Needs {rule.ayes_needed(cast: 0, house: house)} in favor: {threshold(rule)}"
}

fn threshold(rule: Threshold) -> Text {
  share = rule.share
  if share == voting.majority { return "a majority of {rule.base.label}" }

  fraction = if share.denominator == 100 {
    "{share.numerator}%"
  } else {
    "{share.numerator}/{share.denominator}"
  }

  "{if share.must_exceed { "more than " } else { "" }}{fraction} of {rule.base.label}"
}

pub fn settlement(settled: Settlement) -> Text {
  "{title(settled.question, settled.degree)} {fate(settled.fate)}"
}

pub fn means(used: Means) -> Text {
  match used {
    :motion(words) => "by {quoted(words)}"
    :declaration(verb) => verb.participle
  }
}

fn fate(ending: Fate) -> Text {
  match ending {
    :dropped(reason) => reason.label
    :set_aside(verb) => verb.participle
    :voted(vote) => "{vote.verdict.outcome.name}{count(vote.ballot, vote.verdict)}"
  }
}

fn count(ballot: Ballot, verdict: voting.Verdict) -> Text {
  match ballot {
    :counted(tally, _, _) => {
      abstentions = tally.abstentions else 0
      abstaining = if abstentions > 0 { ", {abstentions} abstaining" } else { "" }
      comma = if abstentions > 0 { "," } else { "" }
      casting = match verdict.tie_broken_for {
        none => ""
        some(favored) if favored == verdict.outcome => "{comma} on the casting vote"
        some(_) => "{comma} despite the casting vote"
      }

      " {tally.ayes}–{tally.noes}{abstaining}{casting} ({verdict.ayes_needed} needed)"
    }
    :unanimous(_) if not verdict.is_misdeclared => " unanimously"
    :unanimous(_) | :uncounted(_) => " without a count"
  }
}
