// These tests run the real main on a fake terminal. Time is simulated, so waiting takes no time.
import file_details
import sockets { FakeSignals }
import system { FakeDisk, FakeEnv, FakeLog, FakeStdin, FakeStdout }
import tasks
import unix { FakeTerminal }
import ./pictures { example_sketch, town_of }
import ./printed { read_page }

with Env = FakeEnv { vars: Map(), arguments: ["way.json"] },
  Fs, Disk, FileInfo, FileControl = FakeDisk.new(),
  Log = FakeLog.new(),
  Signals = FakeSignals.new(),
  Stdin = FakeStdin { input: [], stays_open: true },
  Stdout, Console = FakeStdout.new(),
  Terminal = FakeTerminal.new()

fn saved_squares() -> Int { SketchFile.open("way.json").saved.squares.size }

test "q saves and quits, and the next run carries on" {
  run_as_written()  // If the q were lost, the program would rightly keep running.
  Stdin.after(1s, "m\x1b[Cq")
  expect main() == 0 and Terminal.mode is :normal
  expect saved_squares() == 2

  Stdin.after(1s, "\x1b[Aeq")
  expect main() == 0 and saved_squares() == 3
}

test "the sketch is saved while the program is still running" {
  run_as_written()
  Stdin.after(1s, "l")
  Stdin.after(2s, "x")
  Stdin.after(3s, "q")
  expect main() == 0 and saved_squares() == 0
  expect Fs.files.has("way.json")
}

test "the file keeps a lane that counts as main road as a lane" {
  run_as_written()
  Stdin.after(1s, "m\x1b[C \x1b[Cl\x1b[Cq")
  expect main() == 0 and saved_squares() == 4
  expect SketchFile.open("way.json").saved.squares.count((_, square) => square.is_main_road()) == 2
}

test "Ctrl-C saves, but isn't a success" {
  run_as_written()
  Stdin.after(1s, "l\x03")
  expect main() == 130 and saved_squares() == 1
}

test "SIGTERM saves, and the terminal is put back" {
  run_as_written()
  Stdin.after(1s, "l")
  Signals.after(1100ms, :term)
  _ = main()
  expect Terminal.mode is :normal and Signals.exit_signal == :term
  expect saved_squares() == 1
}

test "a sketch that can't be saved is reported at once, and printed at the end" {
  run_as_written()
  Fs.free_bytes = 0
  Stdin.after(1s, "k")
  Stdin.after(2s, "q")
  expect main() == 1
  expect Stdout.out.contains("NOT SAVED") and Stdout.out.contains(`"school"`)
}

test "a save that failed is tried again, and the warning goes" {
  run_as_written()
  Fs.free_bytes = 0
  Stdin.after(1s, "k")
  Terminal.after(3500ms, 90, 30)  // This has the whole screen drawn again.
  Signals.after(3500ms, :winch)
  Stdin.after(4s, "q")
  _ = tasks.map([true, false], is_program => if is_program {
    expect main() == 0
  } else {
    _ = tasks.sleep(2s)
    expect Stdout.out.contains("NOT SAVED") and not Fs.files.has("way.json")
    Fs.free_bytes = 1_000_000
    _ = tasks.sleep(1s)
    expect saved_squares() == 1
    Stdout.out.clear()
  })

  expect Stdout.out.contains("School") and not Stdout.out.contains("NOT SAVED")
}

test "a file that isn't a sketch is left alone" {
  run_as_written()
  Fs.files["way.json"] = copy "shopping list".bytes
  expect main() == 1 and Fs.files["way.json"] == "shopping list"
  expect Log.lines.any(line => line.contains("it isn't a sketch"))
}

test "the program says so if there's no terminal" {
  Terminal.attached = false
  expect main() == 1 and Log.lines.any(line => line.contains("can't use the terminal"))
}

// Draws an exit, a lit lane and the school.
const short_way = "e\x1b[Cl\x1b[Cn\x1b[D \x1b[C\x1b[Ck"

test "p writes the handout, in the language on the screen" {
  run_as_written()
  Stdin.after(1s, short_way + "jp")
  Stdin.after(2s, "q")
  expect main() == 0 and Stdout.out.contains("Wrote handout.html: 2 cards.")
  expect io.read_text("handout.html").contains("正面に教室があります")
}

test "p writes six cards for the example" {
  run_as_written()
  io.save("way.json", example_sketch)
  Stdin.after(1s, "\tp")
  Stdin.after(2s, "q")
  expect main() == 0 and Stdout.out.contains("Wrote handout.html: 6 cards.")
  expect read_page(io.read_text("handout.html")).map(card => card.heading)
    == ["Exit 1", "Exit 1", "Home by Exit 1", "East Exit", "East Exit", "Home by East Exit"]
}

// Opens the sketch, types the keys and then p, and returns the page.
fn page_after(rows: [Str], keys: Str) -> Text {
  run_as_written()
  io.save("way.json", sketch_file.encode(town_of(rows)))
  Stdin.after(1s, keys + "p")
  Stdin.after(2s, "q")
  expect main() == 0
  io.read_text("handout.html")
}

test "the page is the same whichever way is shown" {
  rows = [":::::S", ":   .", ":   .", ":::::", "    1"]
  page = page_after(rows, "")
  io.remove("handout.html")
  expect page_after(rows, "h") == page
}

test "p says so once an exit has lost its way home" {
  _ = page_after(["    :1", "    :", "=======U==", "    :", "    :S"], "h\x1b[A\x1b[A\x1b[C\x1b[Cb")
  expect Stdout.out.contains("1 card. No evening way from Exit 1. No way home to Exit 1.")
}

test "an earlier handout is kept if there's nothing to print" {
  run_as_written()
  Fs.files["handout.html"] = copy "<!doctype html>earlier".bytes
  Stdin.after(1s, "epq")
  expect main() == 0 and Fs.files["handout.html"] == "<!doctype html>earlier"
}

test "the handout never overwrites the sketch, even a new one" {
  run_as_written()
  Env.arguments = ["way.json", "--handout", each("way.json", "./way.json")]
  Stdin.after(1s, short_way + "p")
  Stdin.after(2s, "q")
  expect main() == 0 and Stdout.out.contains("would overwrite the sketch")
  expect saved_squares() == 4
}

// Presses p on a new sketch, with b.json as the handout's file.
fn print_to_b_json() {
  run_as_written()
  Env.arguments = ["a.json", "--handout", "b.json"]
  Stdin.after(1s, short_way + "p")
  Stdin.after(2s, "q")
  expect main() == 0
}

const other_sketch = `{"squares":[{"x":0,"y":0,"holds":"station"}]}`

test "the handout doesn't replace another sketch, a damaged one or a shopping list" {
  held = each(other_sketch, `{"squares":[{"x":0,`, "eggs\nmilk\n")
  Fs.files["b.json"] = copy held.bytes
  print_to_b_json()
  expect Fs.files["b.json"] == held
  expect Stdout.out.contains("won't replace b.json") and not Stdout.out.contains("Wrote")
}

test "the handout is written where the file is missing, is empty or holds a handout" {
  match each("missing", "empty", "handout") {
    "empty" => Fs.files["b.json"] = []
    "handout" => io.save("b.json", handout.make(town_of(["1:S"]), :japanese).page.text())
    else => {}
  }

  print_to_b_json()
  expect Stdout.out.contains("Wrote b.json") and io.read_text("b.json").contains("<h2>Exit 1</h2>")
}

test "whatever a file holds, it's kept unless it's empty or begins as a handout does" (
  start: u8,
  rest: List<u8>,
) {
  starts = ["", "<", "<!doctype html", "<!doctype html>", "<!DOCTYPE html>", " <!doctype html>"]
  held = concat([starts[start % starts.size], rest])
  Fs.files["b.json"] = held
  print_to_b_json()
  is_kept = not (held.is_empty() or held.starts_with("<!doctype html>"))
  expect (Fs.files["b.json"] == held) == is_kept and Stdout.out.contains("Wrote") != is_kept
}

test "a sketch that a second window saves at the same moment isn't replaced" {
  var town = town_of(["1::S"])
  io.save("a.json", sketch_file.encode(town))
  var state = State { app: App.new(town), file: SketchFile.open("a.json"), handout_path: "b.json" }
  second = SketchFile.open("b.json")
  saves = simulate(() => tasks.map([true, false], is_printing => {
    if is_printing {
      var own = copy state
      _ = write_handout(edit own) catch _ { "" }
      return false
    }

    var own = copy second
    own.save(town) catch _ { return false }
    true
  }))

  if saves.has(true) { expect SketchFile.open("b.json").saved == town }
}

test "p writes nothing while two exits have one heading, and the sketch can still be mended" {
  run_as_written()
  io.save("way.json", sketch_file.encode(town_of(["1:::2", "  S"])))
  Fs.files["handout.html"] = copy "<!doctype html>earlier".bytes

  // The cursor starts on the school.
  (to_first, to_second) = ("\x1b[A\x1b[D\x1b[D", "\x1b[C".repeat(4))
  Stdin.after(1s, "{to_first}\r\x1b[200~East\t\x07Exit\x1b[201~\r{to_second}\rEast Exit\r")
  Stdin.after(2s, "p")
  Stdin.after(3s, "q")
  expect main() == 0 and Fs.files["handout.html"] == "<!doctype html>earlier"
  expect Stdout.out.contains(`"East Exit"`) and Stdout.out.contains("rename one")
  expect SketchFile.open("way.json").saved.exits().all(((_, exit)) => exit.name == "East Exit")

  Stdin.after(1s, "{to_first}{to_second}\r\x15West Exit\rp")
  Stdin.after(2s, "q")
  expect main() == 0
  page = io.read_text("handout.html")
  expect page.contains("<h2>East Exit</h2>") and page.contains("<h2>West Exit</h2>")
}

test "a handout that can't be written is reported" {
  run_as_written()
  Env.arguments = ["way.json", "--handout", "missing/cards.html"]
  Stdin.after(1s, short_way + "p")
  Stdin.after(2s, "q")
  expect main() == 0 and Stdout.out.contains("Can't write the handout")
}

// Opens a saved sketch, and stamps a landmark on it once `spoil` has made saving impossible. Then
// it asks for the handout, and quits.
fn print_while_unsaved(spoil: concurrent fn()) {
  run_as_written()
  Stdin.after(1s, short_way + "q")
  expect main() == 0

  Stdin.after(2s, "\x1b[A\x1b[Dsb")
  Stdin.after(3s, "p")
  Stdin.after(6s, "q")
  _ = tasks.map([true, false], is_program => if is_program {
    expect main() == 1 and Stdout.out.contains("NOT SAVED")
  } else {
    _ = tasks.sleep(1s)
    spoil()
  })
}

test "the handout is written even if a second window has changed the sketch" {
  print_while_unsaved(() => Fs.files["way.json"] = copy `{"squares":[]}`.bytes)
  expect Stdout.out.contains("Wrote handout.html") and saved_squares() == 0
}

test "whatever stops a save, the handout is written, but never over the sketch" {
  (cause, is_over_sketch) = (each("edited", "emptied", "read-only"), each(false, true))
  Env.arguments = [
    "kept/way.json",
    "--handout",
    if is_over_sketch { "kept/way.json" } else { "cards.html" },
  ]
  io.make_folders("kept")
  print_while_unsaved(() => match cause {
    "edited" => Fs.files["kept/way.json"].push(' ')
    "emptied" => Fs.files["kept/way.json"].clear()
    else => file_details.chmod("kept", 0o555) catch _ { panic("she owns the folder") }
  })

  expect not Fs.files["kept/way.json"].contains("html")
  if is_over_sketch {
    expect Stdout.out.contains("would overwrite the sketch")
  } else {
    expect io.read_text("cards.html").contains("bakery")
  }
}
