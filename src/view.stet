// The whole screen, and the keys that work everywhere.
import extra/term_ui as ui
import ./app { App }
import ./editor_pane
import ./pages { Page }
import ./panels
import ./styles

const save_interval = 1s
const min_columns_side_by_side = 72

pub fn show(edit app: App) {
  handle_shortcuts(edit app)
  title_bar(app)
  if app.page is some(page) { page_in_place_of_editor(edit app, page) } else { workspace(edit app) }
  if app.save_failure is some(reason) { ui.text("NOT SAVED: {reason}", style: styles.warning) }
  ui.key_help()
}

fn handle_shortcuts(edit app: App) {
  for page in Page.all {
    if ui.is_pressed(:function(page.function_key), help: page.name) {
      app.page = if app.page == page { none } else { page }
    }
  }

  if ui.is_pressed(:function(4), help: "next flag") { app.go_to_next_flag() }

  if ui.every("save", save_interval) { app.save() }
  if ui.is_pressed(:char('s'), mods: :ctrl) { app.save() }
  if app.save_failure is not none and ui.is_pressed(:char('o'), mods: :ctrl, help: "overwrite") {
    app.save(may_overwrite: true)
  }

  if ui.is_pressed(:char('q'), mods: :ctrl, help: "quit") { ui.quit() }
}

fn page_in_place_of_editor(edit app: App, page: Page) {
  pages.show(page, app.document)
  if ui.is_pressed(:escape, help: "back") { app.page = none }

  // A clerk who starts typing without looking up loses nothing.
  ui.on_event(event => {
    if not editor_pane.is_typing(event) { return false }
    app.page = none
    app.document.apply(editor_pane.edit_for(event, app.document.text.size))
  })
}

fn title_bar(app: App) {
  ui.row(gap: 2, padding: (1, 0), style: styles.bar, () => {
    ui.label(app.name, width: :fill)
    ui.label(app.document.review.flag_count().with_noun("flag", "flags"))
    ui.label(if app.is_saved() { "  saved" } else { "unsaved" })
  })
}

fn workspace(edit app: App) {
  ui.with_size((columns, rows) => {
    if columns < min_columns_side_by_side {
      editor_pane.show(edit app.document, edit app.viewport)
      panels.before_the_meeting(app.document.at_caret.value, :fill, :percent(60))
    } else {
      ui.row(() => {
        editor_pane.show(edit app.document, edit app.viewport)
        current = app.document.at_caret.value
        panels.before_the_meeting(current, :fixed(panels.side_width(current, columns, rows)), :fill)
      })
    }
  })
}
