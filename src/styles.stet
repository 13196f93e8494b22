// The colors of the screen. Nothing is said by color alone.
import extra/tui { Style }
import ./review { Entry }

pub const plain = Style {}
pub const muted = Style { dim: true }
pub const strong = Style { bold: true }
pub const bar = Style { reverse: true }
pub const heading = Style { color: :cyan, bold: true }
pub const warning = Style { color: :red, bold: true }

// Shows the clerk which sentences were recognized, and as what.
pub fn of_entry(entry: Entry) -> Style {
  color: tui.Color = match entry.statement {
    :list(..) | :movement(..) => :yellow
    :rule(_) => :magenta
    :proposal(_) => :cyan
    :vote(..) | :dropped(..) => :green
    :unclear(_) => :usual
  }

  Style { color, underline: not entry.effect.flags.is_empty() }
}
