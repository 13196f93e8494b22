// The panel that stays beside the editor.
import extra/term_ui as ui
import extra/tui { Run }
import ./briefing
import ./meeting { Meeting }
import ./paragraphs { rows_of }
import ./styles

// What the panel's border and padding take.
const frame_columns = 4
const frame_rows = 2

// The panel takes more of the screen when the wording wouldn't otherwise fit.
pub fn side_width(current: Meeting, columns: Size, rows: Size) -> Size {
  usual = columns * 9 / 20
  fits = rows_of(briefing.essentials(current), usual - frame_columns).size + frame_rows < rows
  if fits { usual } else { columns * 13 / 20 }
}

// This draws on a canvas because a column of widgets would shorten its tallest one when it's full,
// and that's the wording.
pub fn before_the_meeting(current: Meeting, width: ui.Length, height: ui.Length) {
  ui.panel("Before the meeting", width: width, height: height, padding: (1, 0), () => {
    ui.canvas((edit frame) => {
      var rows = rows_of(briefing.in_full(current), frame.columns)
      if rows.size > frame.rows > 0 {
        rows.truncate(frame.rows - 1)
        rows.push([Run { text: "… F3 shows the rest", style: styles.bar }])
      }

      for at, row in rows { frame.put_row(0, at, row) }
    })
  })
}
