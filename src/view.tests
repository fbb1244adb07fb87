// A Session runs the view with no terminal.
import ./geometry { Point }
import ./pictures { example_sketch, town_of }
import ./shops { Shop }
import ./sketch_file
import ./town { Refusal, Town, is_on_sheet }
import ./ways { Problem }

// In these tests, the characters ← ↑ → ↓ stand for the arrow keys.
fn keystrokes(keys: Str) -> Text {
  keys.replace("↑", "\x1b[A").replace("↓", "\x1b[B").replace("→", "\x1b[C").replace("←", "\x1b[D")
}

// Types the keys, and returns the text on the screen.
fn press(edit app: App, keys: Str, rows: u8 = 24) -> Text {
  var session = ui.Session.new((80, rows))
  session.send_keys(keystrokes(keys))
  session.render((edit provider) => with ui.View = edit provider { _ = show(edit app) }).text()
}

fn screen_after(keys: Str) -> Text {
  var app = App.new(Town.new())
  press(edit app, keys)
}

// Returns the line under the panels, which has the status or a notice.
fn status_after(keys: Str) -> Text {
  lines = screen_after(keys).lines().map(line => copy line)
  bottom_edge = lines.find_last_where(line => line.contains("─")) else panic("there's no panel")
  lines[bottom_edge + 1].trim()
}

test "a pen draws until it's lifted" {
  expect screen_after("l→→").contains(" ...... ")
  expect screen_after("l→ →→m→").contains(" ....  ==== ")
  expect screen_after("l→l→→").contains(" .... ")
}

test "Esc lifts the pen" {
  var app = App.new(Town.new())
  _ = press(edit app, "l→\x1b")
  screen = press(edit app, "→→")
  expect screen.contains(" .... ") and screen.contains("Pen up | Block")
  expect app.town.squares.size == 2
}

test "streets are lit, darkened and erased" {
  expect screen_after("l→→n←").contains(" ..:::: ")
  expect screen_after("m→→d").contains(" ====-- ")
  expect screen_after("l→→ ←x").contains(" ..  .. ")
}

test "a lane that's drawn across a main road leaves the road whole" {
  expect screen_after("m→→ ←↑l↓↓").contains(" ====== ")
}

test "a lane at a main road's end is shown as main road, with its own lighting and stamps" {
  expect screen_after("m→ →l→→").contains(" ====--.... ")
  expect screen_after("m→ →lgc").contains("Main road, dark, signal, crossing")
  expect screen_after("m →l→").contains(" ==.... ")  // One square alone has no straight on.
}

test "a lane at a main road's end is plain again once the road is erased, unless that's undone" {
  expect screen_after("m→ →l ←x← →→").contains("Lane, dark")
  expect screen_after("m→ →l ←xu→").contains("Main road, dark")
}

test "the screen's directions cross the main road at a gap" {
  var app = App.new(town_of(["1::", "  :", "==:==", "  :", "  S"]))
  expect press(edit app, "").contains("with care")
  expect press(edit app, "v").contains("Every way from this exit")
}

test "a street can't be made two squares wide" {
  var app = App.new(Town.new())
  expect press(edit app, "l→↓←").contains(Refusal.too_wide.message)
  expect app.town.squares.size == 3
  expect not press(edit app, "←").contains(Refusal.too_wide.message)
}

test "the cursor stops at the edge of the sheet, and the screen follows it" {
  var app = App.new(Town.new())
  expect press(edit app, "←".repeat(60) + "↑".repeat(60) + "m").contains("==")
  expect app.cursor == Point { x: 0, y: 0 }
}

test "signals and crossings go on streets, and a second stamp takes them away" {
  expect screen_after("mgc").contains("Main road, lit, signal, crossing")
  expect screen_after("m→c→").contains(" ==||== ")
  expect screen_after("m→cc→").contains(" ====== ")
  expect screen_after("m→g→").contains("==🚦==") and screen_after("m→gc→").contains("==🚥==")
  expect screen_after("m→gg→").contains(" ====== ")
  expect screen_after("g").contains(Refusal.not_a_street.message)
}

test "an underpass goes on a street, and a second stamp takes it away" {
  expect screen_after("m→b→").contains(" ==UU== ") and screen_after("m→gb→").contains(" ==U!== ")
  expect screen_after("m→bb→").contains(" ====== ")
  expect screen_after("b").contains("Underpasses go on a street.")
}

test "a crossing and an underpass replace each other, until that's undone" {
  for (keys, status) in [
    ("mgcb", "Main road, lit, signal, underpass"),
    ("mgbc", "Main road, lit, signal, crossing"),
    ("mcbb", "Main road, lit"),
    ("mcbu", "Main road, lit, crossing"),
    ("mbcu", "Main road, lit, underpass"),
    ("lbmdnl", "Main road, lit, underpass"),
  ] {
    expect screen_after(keys).lines().any(line => line.trim().ends_with("| {status}"))
  }
}

test "the route's marks leave an underpass in view" {
  expect screen_after("el→→b→gb →k").contains(" 1> 1UUU!S< ")
}

test "a lane that becomes a main road keeps its signal" {
  expect screen_after("lgm").contains("Main road, lit, signal")
}

test "a shop is stamped from the menu, and named" {
  var app = App.new(Town.new())
  expect press(edit app, "s").contains("convenience store")
  expect press(edit app, "b\r　キムラヤ \r").contains("🍞 bakery キムラヤ")
  expect app.town.at(app.cursor) == :shop(Shop { kind: :bakery, name: "キムラヤ" })
}

test "a shop that's stamped on another keeps its name, and undo brings the first one back" {
  expect status_after("sb\rAoki\rse") == "Pen up | ☕ cafe Aoki"
  expect status_after("sb\rAoki\rseu") == "Pen up | 🍞 bakery Aoki"
}

test "a shop replaces a square of the station, but the school doesn't" {
  expect status_after("tk")
    == "Something else is here. Erase it, or choose a square beside the street."
  expect status_after("tk ") == "Pen up | Station"
  expect status_after("t sb") == "Pen up | 🍞 bakery"
}

test "a street can't be named" {
  expect status_after("l\r") == "Only a shop or an exit can be named."
}

test "a pasted name loses its tabs and control characters" {
  var app = App.new(Town.new())
  _ = press(edit app, each("e", "sb") + "\r\x1b[200~East\t\x07Exit\x1b[201~\r")
  expect tools.name_at(app.town, app.cursor) == "East Exit"
}

test "typing a name doesn't draw, and Esc drops it" {
  var app = App.new(Town.new())
  _ = press(edit app, "sb\rxlq→\x1b")
  expect app.dialog is none and app.pen is none
  expect app.town.at(app.cursor) == :shop(Shop { kind: :bakery })
}

test "shops and streets don't overwrite each other" {
  expect screen_after("lsb").contains(Refusal.occupied.message)
  expect screen_after("sb←l→→").contains("..🍞..")
}

test "each shop has its own key, and an icon that fills one square" {
  for kind in Kind.all {
    expect tui.display_width(kind.icon) == 2
    expect Kind.all.count(other => other.key == kind.key) == 1
  }
}

test "an exit opens onto a street, and another stamp turns it to the next one" {
  expect screen_after("l ↑e").contains("Exit 1, facing south")
  expect screen_after("l ↑↑l ↓e").contains("Exit 1, facing north")
  expect screen_after("l ↑↑l ↓ee").contains("Exit 1, facing south")
  expect screen_after("l ↑ee").contains("Exit 1, facing south")
}

test "a door that faces no street turns to the first one that's drawn beside it" {
  expect screen_after("el→→→ →k").contains(" 1> > > 1S< ")
  expect screen_after("e→l ←←l").contains(" ..1>.. ")
}

test "exits take the lowest number that's free, and can be named" {
  expect screen_after("t→→ e←e←e→x e").contains(" 3^2^1^ ")
  expect screen_after("e\rNorth Exit\r").contains("Exit 1 North Exit")
}

test "the tenth exit is shown as E, and an empty name leaves it just its number" {
  ten_exits = "e" + "→e".repeat(9)
  expect screen_after(ten_exits).contains("1^2^3^4^5^6^7^8^9^E^")
  expect status_after(ten_exits) == "Pen up | Exit 10, facing north"
  expect status_after(ten_exits + "\rA3\r") == "Pen up | Exit 10 A3, facing north"
  expect status_after(ten_exits + "\rA3\r\r\x7f\x7f\r") == "Pen up | Exit 10, facing north"
}

test "stamping the school again moves it" {
  var app = App.new(Town.new())
  _ = press(edit app, "k→→k")
  expect app.town.squares.size == 1 and app.town.school()?.0 == app.cursor
}

test "undo lifts the pen, and goes back to where the edit was" {
  expect screen_after("l→→u←←").contains(" .... ")
  expect screen_after("k→→ku←←").contains("School")
  expect screen_after("u").contains("nothing to undo")
}

fn problem_after(keys: Str) -> Problem? {
  var app = App.new(Town.new())
  _ = press(edit app, keys)
  if app.way?.outcome is some(:missing(problem)) { problem } else { none }
}

test "the screen says what the way to the school still lacks" {
  expect screen_after("").contains("Draw some streets")
  expect problem_after("e") == :no_school
  expect problem_after("e→→→k") == :school_blocked
  expect problem_after("e→→→l →k") == :exit_blocked
  expect problem_after("e→l →→l →k") == :not_connected
  expect problem_after("e→l →→l →kv") == :not_connected
  expect problem_after("el→→→ →k") is none
  expect problem_after("el→→→ →kv") == :not_safe
  expect problem_after("el→→→ →kv←n←←") is none
}

test "the route and its directions appear as soon as the streets join up" {
  screen = screen_after("el→→→↑↑ ↑k")
  expect screen.contains("1> > > 1") and screen.contains("From Exit 1, day")
  expect screen.contains("1 Go straight to the bend.")
  expect screen_after("el→→→↑↑ ↑kj").contains("1番出口を出て")
}

test "the screen's arrows point the way that she walks" {
  var app = App.new(town_of(["1::::", "    :", " S  :", " :  :", " ::::"]))
  screen = press(edit app, "")
  for row in ["1> > > > 1", "         v", "  Sv     v", "   4     v", "   3 < < 2"] {
    expect screen.contains(row)
  }
}

test "a way that's fit for the evening is shown alike by day and in the evening" {
  (rows, phrase) = each(
    ([" : : ::", " :.:. .", "   : :", "  ::=%*S", "   :  :", " 1::  !"], "Keep to"),
    // In these two, a dark way is just as easy.
    (["", "  :::::", "  :   :", "1::   ::S", "  :   :", "  ::.::"], "Go straight"),
    (["", "  ::.::", "  :   :", "1::   ::S", "  :   :", "  :::::"], "Go straight"),
  )
  var app = App.new(town_of(rows))
  (by_day, by_night) = (press(edit app, ""), press(edit app, "v"))
  expect by_day.contains("From Exit 1, day") and by_night.contains("From Exit 1, evening")
  expect by_day.contains(phrase) and by_day.lines()[1..] == by_night.lines()[1..]
}

test "Tab goes round the exits" {
  var app = App.new(town_of(["1:::::2", "   S"]))
  expect press(edit app, "\t").contains("From Exit 2") and app.steps()[0].leg.turn is :left
  expect press(edit app, "\t").contains("From Exit 1") and app.steps()[0].leg.turn is :right
}

test "the example opens on Exit 1, and Tab shows East Exit" {
  var app = App.new(sketch_file.decode(example_sketch))
  expect press(edit app, "").contains("From Exit 1, day")
  expect press(edit app, "\t").contains("From East Exit, day")
}

// Types the keys on a screen that's too tall to scroll, and returns the directions as one line.
fn panel_after(edit app: App, keys: Str) -> Text {
  cells = press(edit app, keys, rows: 40)
    .lines()
    .filter_map(line => line.split_text("│").get(3).map(cell => copy cell))
  cells.join(" ").words().list().join(" ")
}

test "h shows the way home, where v changes nothing" {
  var app = App.new(town_of([":::::S", ":   .", ":   .", ":::::", "    1"]))
  at_first = press(edit app, "")
  home = "Leave the school, and stand with its door behind you. 1 Go straight to the bend. Then turn left. 2 Go straight to the bend. Then turn left. 3 Walk on until Exit 1 is on your right."
  expect panel_after(edit app, "h") == home and press(edit app, "").contains("Home by Exit 1")
  expect panel_after(edit app, "v") == home
  expect press(edit app, "").contains("The way home is always an evening route.")
  expect press(edit app, "h") == at_first and at_first.contains("From Exit 1, day")
  expect press(edit app, "vhh").contains("From Exit 1, evening")
}

test "Tab and j work on the way home, whose arrows run from the school" {
  var app = App.new(town_of(["  1 2", "S:::::", "    3"]))
  screen = press(edit app, "\th")
  expect screen.contains("Home by Exit 2") and screen.contains("S> > > > 1::")
  expect press(edit app, "\tj").contains("教室を出て")
    and press(edit app, "").contains("Home by Exit 3")
}

test "drawing and undo update the way home" {
  var app = App.new(town_of(["    :1", "    :", "=======U==", "    :", "    :S"]))
  home = panel_after(edit app, "h")
  expect home.ends_with("5 Walk on until Exit 1 is on your right.")
  expect panel_after(edit app, "↑↑→→b")
    == "There's no safe way home. Every way to this exit takes a dark street, or crosses a main road where no crossing is marked."
  expect panel_after(edit app, "u") == home
}

test "the way home points out a police box for as long as it's there" {
  var app = App.new(town_of(["    k", "S:::::::1"]))
  expect panel_after(edit app, "").ends_with("1 Walk on until the school is ahead of you.")

  opening = "Leave the school, and stand with its door behind you."
  help = "If you need help on this stretch, the police box is on your left."
  arrival = "Walk on until Exit 1 is ahead of you."
  expect panel_after(edit app, "h") == "{opening} 1 {help} {arrival}"
  expect panel_after(edit app, "↑→→→→x ") == "{opening} 1 {arrival}"
  expect panel_after(edit app, "u") == "{opening} 1 {help} {arrival}"
  expect panel_after(edit app, "sc") == "{opening} 1 {arrival}"
}

test "the screen says what the way home still lacks" {
  expect screen_after("h").contains("Draw some streets")
  expect problem_after("he") == :no_school
  expect problem_after("he→→→k") == :school_blocked
  expect problem_after("he→→→l →k") == :exit_blocked
  expect problem_after("he→l →→l →k") == :not_connected_home
  expect problem_after("hel→→→ →k") == :not_safe_home
  expect problem_after("hel→→→ →k←n←←") is none
}

test "she's told which exit to use where a way is missing for safety's sake" {
  var app = App.new(town_of(["1    2  3  4", ":....:..:  :", ":       :", ":::::::::", "       S"]))
  expect not panel_after(edit app, "\t").contains("instead")
  expect panel_after(edit app, each("v", "h", "hj")).ends_with("is marked. Use Exit 3 instead.")
  expect panel_after(edit app, "→↑↑↑d ").ends_with("is marked. Use Exit 1 instead.")
  expect not panel_after(edit app, "\t\t").contains("instead")  // No streets lead to Exit 4.
}

test "in the menu of shops, h is still the clinic" {
  screen = screen_after("e→sh")
  expect screen.contains("🏥 clinic") and screen.contains("From Exit 1, day")
}

test "long directions scroll with Page Down, and the arrows still move the cursor" {
  keys = "el" + "→→↑↑".repeat(12) + " ↑k"
  expect not screen_after(keys).contains("Walk on until")
  expect screen_after(keys + "\x1b[6~".repeat(3)).contains("Walk on until")
  expect screen_after(keys + "↓").contains("Lane, dark")
}

test "the help fits on the screen, and keys don't draw behind it" {
  screen = screen_after("?l")
  expect screen.contains("The arrows move")
    and screen.contains("underpasses (b)")
    and screen.contains("Press h to switch")
    and screen.contains("UU underpass")
    and screen.contains("S^ school")
    and screen.contains("close")
  expect screen_after("?l?").contains("Pen up | Block")
}

test "any keys can be pressed, on a screen of any size" (choices: List<u8>, columns: u8, rows: u8) {
  var app = App.new(town_of(["1:::::2", " b S"])), session = ui.Session.new((columns, rows))
  for choice in choices.first_items(60) {
    _ = session.render((edit provider) => with ui.View = edit provider { _ = show(edit app) })
    events = session.active_events()
    session.send_event(events[choice % events.size])
    expect is_on_sheet(app.cursor)
  }
}

test "the screen says what not to count, as the card does" {
  var app = App.new(town_of(["     S", " : : :", ":::::::", " 1"]))
  expect panel_after(edit app, "")
    .contains("2 Don't count the corner just outside. Go straight to the second corner")
}
