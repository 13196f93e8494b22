// The colors of the screen. Nothing is said by color alone.
import extra/tui { Style }
import ./paragraphs { Tone }
import ./review { Entry }

pub const muted = Style { dim: true }
pub const bar = Style { reverse: true }
pub const warning = Style { color: :red, bold: true }
pub const new_words = Style { color: :green, underline: true }

pub table of_tone(tone: Tone) -> Style {
  :heading => Style { color: :cyan, bold: true }
  :wording => Style { bold: true }
  :detail  => Style {}
  :aside   => muted
  :warning => warning
}

// Shows the clerk which sentences were recognized, and as what.
pub fn of_entry(entry: Entry) -> Style {
  color: tui.Color = match entry.statement {
    :list(..) | :movement(..) => :yellow
    :rule(_) => :magenta
    :proposal(_) => :cyan
    :vote(..) | :casting_vote(_) | :joined(_) | :count(..) => :green
    :dropped(..) | :deferral(_) => :green
    :talk_of_casting_vote | :unclear(_) => :usual
  }

  Style { color, underline: entry.is_flagged() }
}
