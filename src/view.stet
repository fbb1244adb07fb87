// What the screen shows, and what each key does.
import extra/term_ui as ui
import extra/tui { Key, Style }
import ./app { App }
import ./directions { Directions }
import ./english
import ./geometry { Heading }
import ./map_view
import ./shops { Kind }
import ./tools { Pen }

table arrow_key(heading: Heading) -> Key {
  :north => :up
  :east  => :right
  :south => :down
  :west  => :left
}

// What the view asks its caller to do, since it can't reach files itself.
pub type Request = nothing | handout

// This runs again after every key or timer, so it changes the sketch only inside a handler.
pub fn show(edit app: App) -> Request {
  // A notice stays until the next key, which is passed on.
  ui.intercept_keys(_ => {
    app.notice.clear()
    false
  })

  ui.row(height: :fill, () => {
    sketch_panel(edit app)
    directions_panel(app)
  })

  if app.save_error is some(reason) {
    ui.label("NOT SAVED: {reason}", style: Style { color: :red, bold: true })
  }

  status_line(app)
  drawing_keys(edit app)
  route_keys(edit app)
  wants_handout = ui.is_pressed(:char('p'), help: "handout")
  if ui.is_pressed(:char('?'), help: "help") { app.dialog = :help }
  if ui.is_pressed(:char('q'), help: "quit") { ui.quit() }
  ui.key_help()

  match app.dialog {
    none => {}
    some(:shop_menu) => shop_menu(edit app)
    some(:name(_)) => name_dialog(edit app)
    some(:help) => help_dialog(edit app)
  }

  if wants_handout { :handout } else { :nothing }
}

fn sketch_panel(edit app: App) {
  ui.panel("Sketch", width: :fill, height: :fill, () => ui.with_size((columns, rows) => {
    app.scroll_to_cursor(columns / 2, rows)
    ui.canvas(
      (edit frame) => map_view.draw_sketch(
        edit frame,
        app.walked,
        app.steps(),
        app.center,
        app.cursor,
      )
    )
  }))
}

fn directions_panel(app: App) {
  title: Text = if app.way is some(way) {
    if way.trip.is_home {
      english.heading(way.trip)
    } else {
      "From {english.exit_name(way.trip.exit)}, {app.time.name}"
    }
  } else {
    "Directions"
  }

  ui.panel(title, width: :percent(40), height: :fill, padding: (1, 0), () => {
    way = app.way else return ui.text(
      "Draw some streets, and stamp a station exit and the school beside them. Press ? for help."
    )
    match way.outcome {
      :missing(problem) => {
        advice = way.substitute.map(exit => english.use_instead(exit)) else ""
        ui.text(problem.message + advice, style: Style { color: :yellow })
      }
      :found(steps) => ui.component("{title} {app.language.name}", () => {
        show_directions(directions.write(app.walked, way.trip, steps, app.language))
      })
    }
  })
}

fn show_directions(written: Directions) {
  ui.scroll("directions", takes_focus: false, () => {
    ui.text(written.opening)
    for i, line in written.steps {
      ui.row(gap: 1, () => {
        ui.label("{i + 1}", style: Style { color: :green, bold: true })
        ui.text(line, width: :fill)
      })
    }
  })
}

fn route_keys(edit app: App) {
  if ui.is_pressed(:tab, help: "next exit") { app.show_next_exit() }
  if ui.is_pressed(:char('v'), help: "day/evening") { app.switch_time() }
  if ui.is_pressed(:char('h'), help: "home") { app.switch_direction() }
  if ui.is_pressed(:char('j'), help: "language") { app.switch_language() }
}

fn drawing_keys(edit app: App) {
  for heading in Heading.all {
    if ui.is_pressed(arrow_key(heading)) { app.move(heading) }
  }

  for pen in Pen.all {
    if ui.is_pressed(:char(pen.key), help: pen.title) { app.choose_pen(pen) }
  }

  if ui.is_pressed(:char(' ')) or ui.is_pressed(:escape) { app.pen = none }
  if ui.is_pressed(:char('s'), help: "shop") { app.dialog = :shop_menu }
  if ui.is_pressed(:char('g'), help: "signal") { app.stamp(:signal) }
  if ui.is_pressed(:char('c'), help: "crossing") { app.stamp(:crossing) }
  if ui.is_pressed(:char('b'), help: "underpass") { app.stamp(:underpass) }
  if ui.is_pressed(:char('e'), help: "exit") { app.stamp(:exit) }
  if ui.is_pressed(:char('k'), help: "school") { app.stamp(:school) }
  if ui.is_pressed(:char('u'), help: "undo") { app.undo() }
  if ui.is_pressed(:enter, help: "name") { app.begin_naming() }
}

fn shop_menu(edit app: App) {
  ui.dialog("shop", "Stamp a shop", width: :fixed(32), () => {
    for kind in Kind.all {
      ui.label(" {kind.key}  {kind.icon} {kind.english}")
      if ui.is_pressed(:char(kind.key)) { app.stamp(:shop(kind)) }
    }

    if ui.is_pressed(:escape, help: "cancel") { app.dialog = none }
    ui.key_help()
  })
}

fn name_dialog(edit app: App) {
  ui.dialog("name", "Name, as it's written on the sign", () => {
    if edit app.dialog is some(:name(typed)) and ui.text_input("name", edit typed) {
      app.finish_naming()
    }

    if ui.is_pressed(:escape, help: "cancel") { app.dialog = none }
    ui.key_help()
  })
}

const help_text = """
  The arrows move the cursor. A pen (l, m, n, d, t or x) marks each square that you move over, until Space lifts it.
  A stamp marks one square. Signals (g), crossings (c) and underpasses (b) go on a street. Shops (s), exits (e) and the school (k) go beside one. Press e or k again to turn the door, and Enter to name a shop or an exit.
  Press h to switch between the way to the school and the way home, which is always an evening route. Evening routes keep to lit streets, and cross main roads only at crossings and underpasses. A lane at a main road's end counts as main road, for one square. The sketch is saved as you draw.
  """

fn help_dialog(edit app: App) {
  ui.dialog("help", "Help", width: :fixed(76), gap: 1, () => {
    for paragraph in help_text.lines() { ui.text(paragraph) }
    ui.styled_text(map_view.legend())
    if ui.is_pressed(:escape, help: "close") or ui.is_pressed(:char('?')) { app.dialog = none }
    ui.key_help()
  })
}

fn status_line(app: App) {
  if not app.notice.is_empty() {
    return ui.text(app.notice, style: Style { color: :yellow, bold: true })
  }

  pen: Text = if app.pen is some(down) {
    "Pen down: {down.title} (Space lifts it)"
  } else {
    "Pen up"
  }

  ui.label("{pen} | {map_view.describe(app.walked.at(app.cursor))}", style: Style {
    bold: app.pen is not none,
  })
}
