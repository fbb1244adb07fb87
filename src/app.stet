// The state of the interface, and what the receptionist can do to it. It knows nothing about the
// screen or about files.
import ./geometry { Heading, Point }
import ./legs { Time }
import ./route { Step }
import ./rules
import ./tools { Pen, Stamp }
import ./town { Refusal, Square, Town, is_on_sheet, sheet_size }
import ./ways { Way }
import ./wording { Language }

// The sheet scrolls when the cursor comes this close to the edge of the screen.
const scroll_margin = 3

// `name` holds what has been typed so far.
pub type Dialog = shop_menu | name(Text) | help

// Where the cursor was for one edit, and what the squares that it changed held before.
pub data Undo { cursor: Point, squares: List<(Point, Square)> }

pub data App {
  // What she drew, which the tools change and the file keeps.
  town: Town,
  // The same as a walker finds it, which is what's shown.
  walked: Town = Town.new(),
  cursor: Point,
  // The square in the middle of the screen.
  center: Point,
  pen: Pen? = none,
  dialog: Dialog? = none,
  history: List<Undo> = [],
  // The time of the way to the school. It's kept while the way home is shown.
  time: Time = :day,
  shows_way_home: Bool = false,
  language: Language = :english,
  // Which of the town's exits is shown, and its way. There's none without an exit.
  exit_index: Size = 0,
  way: Way? = none,
  // Why the last key did nothing, or news of what it did.
  notice: Text = "",
  // Why the last save failed, if it did.
  save_error: Text? = none,
}

pub fn App.new(take town: Town) -> App {
  start = town.school()?.0
    else town.squares.keys().first()
    else Point { x: sheet_size / 2, y: sheet_size / 2 }
  var app = App { town, cursor: start, center: start }
  app.find_way()
  app
}

// This has to follow each change to the sketch, the time, the direction or the exit.
fn App.find_way(edit self) {
  claim before ways.from_exit(walked, _, _, _) { rules.is_as_walked(old @town, walked) }
  claim before ways.home_by(walked, _, _) { rules.is_as_walked(old @town, walked) }

  @walked = @town.as_walked()
  exits = @town.exits()
  if @exit_index >= exits.size { @exit_index = 0 }
  @way = exits.get(@exit_index).map(((at, exit)) => if @shows_way_home {
    ways.home_by(@walked, at, exit)
  } else {
    ways.from_exit(@walked, @time, at, exit)
  })
}

pub fn App.steps(self) -> [Step] {
  if @way is some(Way { outcome: :found(steps), .. }) { steps } else { [] }
}

pub fn App.show_next_exit(edit self) {
  @exit_index += 1
  @find_way()
}

pub fn App.switch_direction(edit self) {
  @shows_way_home = not @shows_way_home
  @find_way()
}

pub fn App.switch_time(edit self) {
  if @shows_way_home {
    @notice = "The way home is always an evening route."
    return
  }

  @time = if @time is :day { :evening } else { :day }
  @find_way()
}

pub fn App.switch_language(edit self) {
  @language = if @language is :english { :japanese } else { :english }
}

// Scrolls no further than it takes to show the cursor, in a window of this many squares.
pub fn App.scroll_to_cursor(edit self, width: Size, height: Size) {
  @center = Point {
    x: follow(@center.x, @cursor.x, width),
    y: follow(@center.y, @cursor.y, height),
  }
}

fn follow(center: Int, cursor: Int, window: Size) -> Int {
  reach = max(window / 2 - scroll_margin, 0)
  center.clamp(cursor - reach, cursor + reach)
}

pub fn App.move(edit self, heading: Heading) {
  next = @cursor.step(heading)
  if not is_on_sheet(next) { return }
  @cursor = next
  @draw()
}

// Puts the pen down at the cursor, or lifts it if it's down already.
pub fn App.choose_pen(edit self, pen: Pen) {
  @pen = if @pen == pen { none } else { pen }
  @draw()
}

fn App.draw(edit self) {
  pen = @pen else return
  @change((edit town, cursor) => tools.draw(edit town, cursor, pen))
}

pub fn App.stamp(edit self, stamp: Stamp) {
  @dialog = none
  @change((edit town, cursor) => tools.stamp(edit town, cursor, stamp))
}

pub fn App.begin_naming(edit self) {
  if tools.name_at(@town, @cursor) is some(name) {
    @dialog = :name(name)
  } else {
    @notice = "Only a shop or an exit can be named."
  }
}

pub fn App.finish_naming(edit self) {
  some(:name(typed)) = @dialog.take() else return
  @change((edit town, cursor) => tools.rename(edit town, cursor, typed))
}

// Uses a tool at the cursor, in a way that can be undone.
fn App.change(edit self, use_tool: fn(edit Town, Point) fails Refusal) {
  var changed = copy @town
  use_tool(edit changed, @cursor) catch refusal {
    @notice = refusal.message
    return
  }

  squares = changed.changes_back_to(@town)
  if squares.is_empty() { return }
  @history.push(Undo { cursor: @cursor, squares })
  @town = changed

  // An exit that was just stamped, turned or named is the one that she wants to see.
  if @town.exits().find_where(((at, _)) => at == @cursor) is some(index) { @exit_index = index }
  @find_way()
}

pub fn App.undo(edit self) {
  @pen = none
  last = @history.pop() else {
    @notice = "There's nothing to undo."
    return
  }

  @cursor = last.cursor
  for (point, square) in last.squares {
    @town.put(point, square) catch _ { panic("the sketch held this square before") }
  }

  @find_way()
}
