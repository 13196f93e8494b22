// The part of the screen where the minutes are typed, and its keys.
import extra/term_ui as ui
import extra/tui
import ./document { Document, Edit }
import ./layout { Layout, Window }
import ./styles

// `goal_column` is remembered while the caret moves up or down through rows too short to reach it.
pub data Viewport { top: Size = 0, goal_column: Size? = none }

pub fn show(edit minutes: Document, edit viewport: Viewport) {
  ui.with_size((columns, rows) => {
    gutter = max("{minutes.text.count("\n") + 1}".size, 3) + 1

    // The last column is kept for the caret. Keys work even on a screen with no room at all.
    (width, height) = (max(columns - gutter - 1, 1), max(rows, 1))
    layout = Layout(minutes, width, height)
    window = layout.window(viewport.top, height)
    viewport.top = window.top
    ui.canvas((edit frame) => {
      draw(edit frame, window, gutter)
      frame.cursor = (gutter + min(layout.caret_column, width), window.caret_row)
    })

    ui.on_event(event => {
      if rows_moved(event, height) is some(distance) {
        column = viewport.goal_column else layout.caret_column
        viewport.goal_column = column
        return minutes.apply(:move_to(layout.offset_at(minutes.text, distance, column)))
      }

      viewport.goal_column = none
      minutes.apply(edit_for(event, minutes.text.size))
    })
  })
}

fn draw(edit frame: tui.Frame, window: Window, gutter: Size) {
  for at, row in window.rows {
    if row.line_number is some(number) {
      frame.put(0, at, "{number}".pad_start(gutter - 1), styles.muted)
    }

    frame.put_row(gutter, at, row.runs)
  }
}

fn rows_moved(event: tui.Event, height: Size) -> Int? {
  match event {
    :key(:up, :plain) => -1
    :key(:down, :plain) => 1
    :key(:page_up, :plain) => -height
    :key(:page_down, :plain) => height
    else => none
  }
}

// A line feed arrives as Ctrl-J.
pub fn is_typing(event: tui.Event) -> Bool {
  event is :key(:char(_) | :tab, :plain) | :key(:enter, _) | :key(:char('j'), :ctrl) | :paste(_)
}

pub fn edit_for(event: tui.Event, text_size: Size) -> Edit {
  match event {
    :key(:enter, _) => :new_line
    :key(:tab, :plain) => :input(:key(:char(' '), :plain))
    :key(:home, :ctrl) => :move_to(0)
    :key(:end, :ctrl) => :move_to(text_size)
    :key(:char('z'), :ctrl) => :undo
    :key(:char('r'), :ctrl) => :redo
    else => :input(event)
  }
}
