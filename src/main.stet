// way SKETCH [--handout FILE]
//
// Sketches a neighborhood, to find the way from each station exit to the school. The sketch is
// saved in SKETCH as it changes.
import cli
import io
import markup
import screen_io { ScreenIo }
import terminal
import extra/term_ui as ui
import ./app { App }
import ./handout
import ./handout_page { begins_like_handout }
import ./sketch_file { SketchFile }
import ./view

// No file is written blindly. Each write is an update, which first sees what the file holds.
claim never uses files except [files.read, io.update]

// Sketches the streets between a station and a school, and keeps the sketch in the file SKETCH.
data Options {
  sketch: cli.File,
  handout: cli.File?,  // where p writes the page to print (default: handout.html)
}

Options is cli.Cli { sketch as "SKETCH", handout as "--handout FILE" }

// How long the program has to finish after a signal such as SIGTERM.
const time_to_stop = 5s
const save_interval = 250ms

type State { app: App, file: SketchFile, handout_path: Path }

fn State.is_unsaved(self) -> Bool { @app.town != @file.saved or @app.save_error is not none }

// After a failure the drawing goes on, and the save is tried again.
fn autosave(edit state: State) {
  if not (state.is_unsaved() and ui.every("save", save_interval)) { return }
  state.app.save_error = none
  state.file.save(state.app.town) catch e { state.app.save_error = "{e}" }
}

data NotAHandout {}

// It takes turns with the saves of any other window, so a sketch can't arrive after the check.
fn save_handout(path: Path, page: Html) {
  io.update(path, wait: 2s, contents => {
    if contents is some(held) and not held.is_empty() and not begins_like_handout(held) {
      fail NotAHandout {}
    }

    copy page.text().bytes
  })
}

// Returns what to tell the receptionist.
fn write_handout(edit state: State) -> Text {
  made = handout.make(state.app.town, state.app.language) catch shared {
    return "Two exits would have the heading \"{shared.heading}\". Please rename one."
  }

  if made.card_count == 0 {
    return "There's nothing to print until some exit has a way to the school."
  }

  // The two names can only be compared once the sketch's file exists.
  if io.stat(state.file.path) is none { state.file.save(state.app.town) }
  if io.is_same_file(state.handout_path, state.file.path) {
    return "The handout would overwrite the sketch. Choose another file with --handout."
  }

  save_handout(state.handout_path, made.page) catch NotAHandout {} {
    return "The handout won't replace {state.handout_path.display()}, which holds something else. Choose another file with --handout."
  }

  "Wrote {state.handout_path.display()}: {made.summary()}"
}

// Takes over the terminal, runs the view until it ends, and then puts the terminal back.
fn run_on_screen(edit state: State) -> ui.Ending {
  options = ui.Options { uses_mouse: false, uses_alt: false }
  (ending, received) = terminal.full_screen(time_to_stop, screen => with ScreenIo = screen.io() {
    ui.run(edit state, options, (edit draft, edit provider) => with ui.View = edit provider {
      if view.show(edit draft.app) is :handout {
        draft.app.notice = write_handout(edit draft) catch e { "Can't write the handout: {e}" }
      }

      autosave(edit draft)
    })
  })

  // If a signal stopped the program, it exits by that signal once main has returned.
  if received is some(signal) { Signals.exit_with_signal(signal) }
  ending
}

fn main() -> u8 {
  options = cli.read<Options>("way") catch e { return cli.report(e) }
  file = SketchFile.open(options.sketch.path()) catch e {
    return io.report(1, "way: can't open the sketch: {e}")
  }

  handout_path: Path = if options.handout is some(chosen) { chosen.path() } else { "handout.html" }
  var state = State { app: App.new(file.saved), file, handout_path }
  ending = run_on_screen(edit state) catch e {
    return io.report(1, "way: can't use the terminal: {e}")
  }

  if state.is_unsaved() {
    state.file.save(state.app.town) catch e {
      Console.print(sketch_file.encode(state.app.town))
      return io.report(1, "way: can't save the sketch, so it's printed above: {e}")
    }
  }

  match ending {
    :quit => 0
    :interrupted => 130  // as a shell reports Ctrl-C
  }
}
