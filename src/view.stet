// What the screen shows, and what each key does.
import extra/term_ui as ui
import extra/tui { Key, Style }
import ./app { App }
import ./geometry { Heading }
import ./map_view
import ./tools { Pen }

table arrow_key(heading: Heading) -> Key {
  :north => :up
  :east  => :right
  :south => :down
  :west  => :left
}

// This runs again after every key or timer, so it changes the sketch only inside a handler.
pub fn show(edit app: App) {
  // A notice stays until the next key, which is passed on.
  ui.intercept_keys(_ => {
    app.notice.clear()
    false
  })

  ui.panel("Sketch", height: :fill, () => ui.with_size((columns, rows) => {
    app.scroll_to_cursor(columns / 2, rows)
    ui.canvas((edit frame) => map_view.draw_sketch(edit frame, app.town, app.center, app.cursor))
  }))

  status_line(app)
  drawing_keys(edit app)
  if ui.is_pressed(:char('q'), help: "quit") { ui.quit() }
  ui.key_help()
}

fn drawing_keys(edit app: App) {
  for heading in Heading.all {
    if ui.is_pressed(arrow_key(heading)) { app.move(heading) }
  }

  for pen in Pen.all {
    if ui.is_pressed(:char(pen.key), help: pen.title) { app.choose_pen(pen) }
  }

  if ui.is_pressed(:char(' ')) or ui.is_pressed(:escape) { app.pen = none }
}

fn status_line(app: App) {
  if not app.notice.is_empty() {
    return ui.label(app.notice, style: Style { color: :yellow, bold: true })
  }

  if app.pen is some(pen) {
    ui.label("Pen down: {pen.title}. Space lifts it.", style: Style { bold: true })
  } else {
    ui.label("Pen up.")
  }
}
