// Text that's ready to be printed, or drawn at any width.
import diff
import extra/tui { Run, Style }
import ./styles

pub type Tone = heading | wording | detail | aside | warning

// The text hangs to the right of its marker, which is a number or an indent. If it's a new version
// of `earlier`, the screen underlines what's new.
pub data Paragraph { tone: Tone, marker: Text = "", text: Text, earlier: Text? = none }

pub const blank = Paragraph { tone: :detail, text: "" }

pub fn rows_of(shown: [Paragraph], width: Size) -> List<List<Run>> {
  shown.flat_map(paragraph => paragraph.rows(width))
}

fn Paragraph.rows(self, width: Size) -> List<List<Run>> {
  style = styles.of_tone(@tone)
  var rows = tui.wrap(@runs(style), max(width - @marker.size, 1))
  if rows.is_empty() { rows.push([]) }
  for index, edit row in rows {
    tui.trim_row_end(edit row)
    row.insert(0, Run { text: if index == 0 { @marker } else { " ".repeat(@marker.size) }, style })
  }

  rows
}

fn Paragraph.runs(self, style: Style) -> List<Run> {
  earlier = @earlier else return [Run { text: @text, style }]
  diff.words(earlier, @text).filter(segment => segment.kind is not :removed).map(segment => {
    Run { text: segment.text, style: if segment.kind is :added { styles.new_words } else { style } }
  })
}
