// Wraps the lines near the caret into rows, with results and flags under the line that they're
// from.
import unicode
import extra/tui { Run, StyledRange }
import ./describe
import ./document { Document }
import ./paragraphs { Paragraph, Tone }
import ./review { Entry }
import ./styles

// The part of the text that a row shows. The caret can stand anywhere from `start` to `end`.
pub data Extent { start: Size, end: Size }

// A row with no extent is a remark of ours, and no part of the minutes. Only the first row of a
// line has its number.
pub data Row { runs: List<Run>, extent: Extent? = none, line_number: Int? = none }

// The caret's row, and a screenful on each side of it.
pub type Layout { rows: List<Row>, caret_row: Size, pub readonly caret_column: Size }

// `top` is the offset at which the first row starts.
pub data Window { rows: [Row], top: Size, caret_row: Size }

// How many rows to keep in view below the caret, so that what's said of its line can be read.
const rows_below_caret = 4

pub fn Layout.new(minutes: Document, width: Size, height: Size) -> Layout {
  caret_line = minutes.text[..minutes.caret].count("\n")
  var rows = List<Row>(), start: Size = 0
  for index, line in minutes.text.split('\n').list() {
    if (index - caret_line).abs() <= height {
      entries = minutes.review.between(start, start + line.size)
      rows += text_rows(line.trim_suffix("\r"), start, index + 1, entries, width)
      for entry in entries { rows += remarks(entry, flag_tone(entry, minutes), width) }
    }

    start += line.size + 1
  }

  caret_row = row_at(rows, minutes.caret) else panic("the caret's line is always laid out")
  caret_column = tui.display_width(minutes.text[rows[caret_row].start()..minutes.caret])
  Layout { rows, caret_row, caret_column }
}

fn row_at(rows: [Row], offset: Size) -> Size? {
  rows.find_last_where(row => row.extent is some(extent) and extent.start <= offset)
}

fn Row.start(self) -> Size {
  @extent?.start else panic("a remark has no place in the text")
}

fn text_rows(line: Str, line_start: Size, number: Int, entries: [Entry], width: Size) -> List<Row> {
  ranges = entries.map(entry => StyledRange {
    start: entry.start,
    end: entry.end,
    style: styles.of_entry(entry),
  })

  var wrapped = tui.wrap(tui.styled_runs(line, ranges, line_start), width)
  if wrapped.is_empty() { wrapped.push([]) }

  var rows = List<Row>(), start: Size = 0
  for index, runs in wrapped {
    next = start + runs.sum(run => run.text.size)

    // Where a line wraps, the place after a row's last letter belongs to the next row.
    end = if index + 1 < wrapped.size { unicode.grapheme_start(line, next - 1) } else { next }
    extent = Extent { start: line_start + start, end: line_start + end }
    rows.push(Row { runs, extent, line_number: if index == 0 { number } else { none } })
    start = next
  }

  rows
}

// While a sentence is still being typed, its flags are only hints.
fn flag_tone(entry: Entry, minutes: Document) -> Tone {
  is_unfinished = entry.end <= minutes.caret
    and minutes.text[entry.end..minutes.caret] is "" | " "
    and not minutes.text[..entry.end].ends_with(".")
  if is_unfinished and entry.statement is :proposal(_) | :unclear(_) { :aside } else { :warning }
}

fn remarks(entry: Entry, tone: Tone, width: Size) -> List<Row> {
  var said = List<Paragraph>()
  if entry.effect.settlement is some(settlement) {
    said.push(Paragraph { tone: :aside, marker: "= ", text: describe.settlement(settlement) })
  }

  for flag in entry.effect.flags { said.push(Paragraph { tone, marker: "! ", text: "{flag}" }) }

  paragraphs.rows_of(said, width).map(runs => Row { runs })
}

// Scrolls as little as it can from `top`, to keep the caret in view.
pub fn Layout.window(self, top: Size, height: Size) -> Window {
  last_wanted = min(@caret_row + rows_below_caret, @rows.size - 1)
  var first = min(max(row_at(@rows, top) else 0, last_wanted + 1 - height), @caret_row)
  while @rows[first].extent is none { first += 1 }

  Window {
    rows: @rows[first..].first_items(height),
    top: @rows[first].start(),
    caret_row: @caret_row - first,
  }
}

// Returns the offset that's `distance` rows of text below the caret, as near to `column` as may be.
pub fn Layout.offset_at(self, text: Str, distance: Int, column: Size) -> Size {
  extents = @rows.filter_map(row => row.extent)
  current = @rows[..@caret_row].count(row => row.extent is not none)
  target = extents[(current + distance).clamp(0, extents.size - 1)]
  var offset = target.start
  for grapheme in unicode.graphemes(text[target.start..target.end]) {
    if tui.display_width(text[target.start..offset + grapheme.size]) > column { break }
    offset += grapheme.size
  }

  offset
}
