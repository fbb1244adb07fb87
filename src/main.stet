// way SKETCH
//
// Sketches a neighborhood, to find the way from each station exit to the school. The sketch is
// saved in SKETCH as it changes.
import cli
import io
import screen_io { ScreenIo }
import terminal
import extra/term_ui as ui
import ./app { App }
import ./sketch_file { SketchFile }
import ./view

// Sketches the streets between a station and a school, and keeps the sketch in the file SKETCH.
data Options { sketch: cli.File }

Options is cli.Cli { sketch as "SKETCH" }

// How long the program has to finish after a signal such as SIGTERM.
const time_to_stop = 5s
const save_interval = 250ms

type State { app: App, file: SketchFile }

fn State.is_unsaved(self) -> Bool { @app.town != @file.saved or @app.save_error is not none }

// After a failure the drawing goes on, and the save is tried again.
fn autosave(edit state: State) {
  if not (state.is_unsaved() and ui.every("save", save_interval)) { return }
  state.app.save_error = none
  state.file.save(state.app.town) catch e { state.app.save_error = "{e}" }
}

// Takes over the terminal, runs the view until it ends, and then puts the terminal back.
fn run_on_screen(edit state: State) -> ui.Ending {
  options = ui.Options { uses_mouse: false, uses_alt: false }
  (ending, received) = terminal.full_screen(time_to_stop, screen => with ScreenIo = screen.io() {
    ui.run(edit state, options, (edit draft, edit provider) => with ui.View = edit provider {
      view.show(edit draft.app)
      autosave(edit draft)
    })
  })

  // If a signal stopped the program, it exits by that signal once main has returned.
  if received is some(signal) { Signals.exit_with_signal(signal) }
  ending
}

fn main() -> u8 {
  options = cli.read<Options>("way") catch e { return cli.report(e) }
  file = SketchFile.open(options.sketch.path()) catch e {
    return io.report(1, "way: can't open the sketch: {e}")
  }

  var state = State { app: App.new(file.saved), file }
  ending = run_on_screen(edit state) catch e {
    return io.report(1, "way: can't use the terminal: {e}")
  }

  if state.is_unsaved() {
    state.file.save(state.app.town) catch e {
      Console.print(sketch_file.encode(state.app.town))
      return io.report(1, "way: can't save the sketch, so it's printed above: {e}")
    }
  }

  match ending {
    :quit => 0
    :interrupted => 130  // as a shell reports Ctrl-C
  }
}
