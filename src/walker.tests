// A model of a pupil who has only the English directions and her own eyes. It uses none of the code
// that finds routes or words them.
//
// She stands in one of a square's four quarters, and can step to the next quarter unless that takes
// her over a main road. The directions don't say everything, so the model tracks all the quarters
// that she could be in.
import ./directions { Directions }
import ./english
import ./geometry { Point }
import ./handout
import ./legs { Time }
import ./pictures { town_of }
import ./printed { read_cards }
import ./random_towns { random_high_street, random_town }
import ./route
import ./town { Exit, Square, Street, Town }
import ./trips { Trip }
import ./ways

type Pair = (Int, Int)

fn plus(a: Pair, b: Pair) -> Pair { (a.0 + b.0, a.1 + b.1) }
fn reversed(a: Pair) -> Pair { (-a.0, -a.1) }

const compass: [Pair; 4] = [(0, -1), (1, 0), (0, 1), (-1, 0)]

// Facing north, her left is west.
fn toward(facing: Pair, side: Str) -> Pair {
  index = compass.find(facing) else panic("she faces along the grid")
  compass[(index + if side == "left" { 3 } else { 1 }) % 4]
}

fn square(town: Town, at: Pair) -> Square {
  town.squares.get(Point { x: at.0, y: at.1 }) else :block
}

fn is_street(town: Town, at: Pair) -> Bool { square(town, at) is :street(_) }
fn is_main(town: Town, at: Pair) -> Bool { square(town, at) is :street(street) and street.is_main }

fn has_crossing(town: Town, at: Pair) -> Bool {
  square(town, at) is :street(street) and street.has_crossing
}

fn has_underpass(town: Town, at: Pair) -> Bool {
  square(town, at) is :street(street) and street.has_underpass
}

fn is_marked(town: Town, at: Pair) -> Bool { has_crossing(town, at) or has_underpass(town, at) }

fn is_lit(town: Town, at: Pair) -> Bool { square(town, at) is :street(street) and street.is_lit }

// Returns what a building with a door is called, and the way that the door faces.
fn door_at(town: Town, at: Pair) -> (Text, Pair)? {
  match square(town, at) {
    :school(faces) => ("the school", compass[Int(faces)])
    :exit(exit) => ("Exit {exit.number}", compass[Int(exit.faces)])
    else => none
  }
}

// The town that she meets, given the one that was drawn: each main road runs on from its last
// square, into a lane if that's what comes next.
fn on_the_ground(sketch: Town) -> Town {
  var town = copy sketch
  for point in sketch.squares.keys() {
    at = (point.x, point.y)
    [arm] = compass.filter(way => is_main(sketch, plus(at, way))) else continue
    next = plus(at, reversed(arm))
    if is_main(sketch, at) and square(sketch, next) is :street(lane) {
      town.put(Point { x: next.0, y: next.1 }, :street(Street { ..lane, is_main: true }))
    }
  }

  town
}

// Quarters have coordinates of their own, at twice the scale of squares.
fn square_of(quarter: Pair) -> Pair { (quarter.0.floor_div(2), quarter.1.floor_div(2)) }

fn quarters_of(at: Pair) -> List<Pair> {
  [(0, 0), (0, 1), (1, 0), (1, 1)].map(offset => plus(plus(at, at), offset))
}

// Returns the side of its square that a quarter lies on, across this direction of travel.
fn flank(quarter: Pair, direction: Pair) -> Pair {
  if direction.0 == 0 {
    (quarter.0.floor_mod(2) * 2 - 1, 0)
  } else {
    (0, quarter.1.floor_mod(2) * 2 - 1)
  }
}

fn steps_over_road(town: Town, quarter: Pair, direction: Pair) -> Bool {
  at = square_of(quarter)
  if square_of(plus(quarter, direction)) != at or not is_main(town, at) { return false }
  arm = flank(quarter, direction)
  joined = compass.filter(way => is_main(town, plus(at, way)))
  joined.has(arm) or joined.is_empty() or joined == [reversed(arm)]
}

// Returns all the quarters that can be reached by the steps that `may_step` allows.
fn spread(take quarters: List<Pair>, may_step: fn(Pair, Pair) -> Bool) -> List<Pair> {
  var done = 0
  while done < quarters.size {
    for direction in compass {
      if may_step(quarters[done], direction) {
        quarters.push_unique(plus(quarters[done], direction))
      }
    }

    done += 1
  }

  quarters
}

// Returns whether a walk straight on from here stays in lanes until it meets a main road end on.
fn leads_to_road_end(town: Town, from: Pair, direction: Pair) -> Bool {
  var at = from
  while is_street(town, at) and not is_main(town, at) { at = plus(at, direction) }
  is_main(town, at)
    and ["left", "right"].all(side => not is_main(town, plus(at, toward(direction, side))))
}

// Returns all of the pavement that these quarters are on, as far as it may be used at this time. It
// goes on along a lane that runs straight from the end of one main road to the end of another.
fn pavement_at(town: Town, time: Time, take quarters: List<Pair>) -> List<Pair> {
  spread(quarters, (quarter, direction) => {
    squares = [square_of(quarter), square_of(plus(quarter, direction))]
    is_usable(town, time, squares[1])
      and not steps_over_road(town, quarter, direction)
      and squares.all(at => {
        is_main(town, at)
          or leads_to_road_end(town, at, direction)
            and leads_to_road_end(town, at, reversed(direction))
      })
  })
}

type Walker {
  town: Town,
  time: Time,
  is_going_home: Bool,
  at: Pair,
  facing: Pair,
  quarters: List<Pair>,
  side: Text? = none,
  // Whether her last direction began "As soon as you're outside".
  is_just_outside: Bool = false,
  // What this direction has told her not to count.
  not_to_count: Text? = none,
  // The shops that she has seen since the last direction.
  shops_seen: List<Pair> = [],
  // The police boxes that she has passed since then, each with its side, and all that she has been
  // told of.
  police_boxes_passed: List<(Pair, Text)> = [],
  police_boxes_known: List<Pair> = [],
  // Whether she has taken a dark street, or crossed a main road where no crossing is marked.
  has_met_hazard: Bool = false,
  // The pavements that she has crossed from, and whether she has crossed back to one of them.
  pavements_left: List<Pair> = [],
  has_crossed_back: Bool = false,
  // Her steps along lanes, and whether she has retraced one since she crossed back.
  lanes_walked: List<(Pair, Pair)> = [],
  has_turned_round: Bool = false,
}

fn Walker.meet_hazard(edit self, hazard: Str) {
  if @time is :evening { panic("in the evening, {hazard}") }
  @has_met_hazard = true
}

fn Walker.beside(self, side: Str) -> Pair { plus(@at, toward(@facing, side)) }

fn Walker.look_around(edit self) {
  @quarters = within_square(@town, @quarters)
  for side in ["left", "right"] { @shops_seen.push_unique(@beside(side)) }
}

// Returns the quarters that she can get to without leaving her square or crossing a main road.
fn within_square(town: Town, take quarters: List<Pair>) -> List<Pair> {
  spread(quarters, (quarter, direction) => {
    square_of(plus(quarter, direction)) == square_of(quarter)
      and not steps_over_road(town, quarter, direction)
  })
}

// Returns whether a straight run from this quarter gets to `goal`, on lit streets and over no road.
fn can_run_to(town: Town, from: Pair, direction: Pair, goal: Pair) -> Bool {
  var quarter = from
  while square_of(quarter) != goal {
    if not is_lit(town, square_of(quarter)) or steps_over_road(town, quarter, direction) {
      return false
    }

    quarter = plus(quarter, direction)
  }

  true
}

// She has just come into a square, and looks two squares to each side. A police box is a help only
// if she can run to it, whichever way the directions have let her come in.
fn Walker.look_for_police_boxes(edit self) {
  entries = @quarters.filter(quarter => {
    @side.map(side => flank(quarter, @facing) == toward(@facing, side)) else true
  })

  for (side, is_set_back) in [("left", false), ("right", false), ("left", true), ("right", true)] {
    way = toward(@facing, side)
    place = if is_set_back { plus(@beside(side), way) } else { @beside(side) }
    if square(@town, place) is :shop(shop) and shop.kind is :police_box and entries.all(entry => {
      within_square(@town, [entry]).any(quarter => can_run_to(@town, quarter, way, place))
    }) {
      @police_boxes_passed.push((place, side))
    }
  }
}

fn Walker.step(edit self) {
  next = plus(@at, @facing)
  if is_main(@town, @at) and is_main(@town, next) {
    pavement = toward(@facing, @side else panic("she wasn't told which side of the road to take"))
    @quarters = @quarters.filter(quarter => flank(quarter, @facing) == pavement)
  }

  if not is_main(@town, @at) { @lanes_walked.push((@at, next)) }
  if @has_crossed_back and @lanes_walked.has((next, @at)) { @has_turned_round = true }

  @quarters =
    @quarters.map(quarter => plus(quarter, @facing)).filter(quarter => square_of(quarter) == next)
  @at = next
  if @quarters.is_empty() {
    panic("she would have to cross a main road without being told")
  }
}

fn Walker.cross_to(edit self, take far_side: List<Pair>) {
  if far_side.all(quarter => @pavements_left.has(quarter)) { @has_crossed_back = true }
  @pavements_left.append(pavement_at(@town, @time, @quarters))
  @quarters = far_side
}

fn Walker.cross(edit self) {
  if not is_marked(@town, @at) { @meet_hazard("there's no crossing here") }
  curb = @quarters.filter(quarter => steps_over_road(@town, quarter, @facing))
  if curb.is_empty() { panic("there's no road in front of her") }
  @cross_to(curb.map(quarter => plus(quarter, @facing)))
  @look_around()
}

fn Walker.is_at_bend_of_main_road(self) -> Bool {
  arms = compass.filter(way => way != reversed(@facing) and is_main(@town, plus(@at, way)))
  is_main(@town, @at) and arms is [arm] and arm != @facing
}

fn Walker.sees(self, thing: Str) -> Bool {
  behind = plus(@at, reversed(@facing))
  is_open_ahead = is_street(@town, plus(@at, @facing))
  match thing {
    "outside" => true
    "main road" => [@beside("left"), @at, @beside("right")].any(at => is_main(@town, at))
    "place where the lane becomes a main road" => {
      is_main(@town, @at) and is_street(@town, behind) and not is_main(@town, behind)
    }
    "marked crossing" => has_crossing(@town, @at)
    "underpass" => has_underpass(@town, @at)
    "signal" => square(@town, @at) is :street(street) and street.has_signal
    "bend" => not is_open_ahead or @is_at_bend_of_main_road()
    "end of the street" => not is_open_ahead
    "corner on your left" => is_street(@town, @beside("left"))
    "corner on your right" => is_street(@town, @beside("right"))
    else => compass.any(way => {
      door_at(@town, plus(@at, way)) is some((name, faces))
        and thing == "door of {name}"
        and faces == reversed(way)
    })
  }
}

const ordinals: [Str; 9] = [
  "next", "second", "third", "fourth", "fifth", "sixth", "seventh", "eighth", "ninth",
]

const countable: [Str; 4] = ["corner", "signal", "marked crossing", "underpass"]

// Walks to a place such as "second corner on your left". She begins by standing outside a door,
// so she can't know whether to count what's there, unless she's told that it's `first_outside`.
fn Walker.walk_to(edit self, place: Str, first_outside: Str? = none) {
  (first, rest) = place.cut(' ')
  var (count, thing) = if ordinals.find(first) is some(i) {
    (i + 1, rest else "")
  } else if first[..first.size - 2].to_int() is some(figures) {
    (figures, rest else "")
  } else {
    (1, place)
  }

  @shops_seen.clear()
  @look_around()
  if first_outside is some(named) { expect named == thing and door_at(@town, @at) is not none }

  // If she has only just turned there, she'd count what she sees unless she's told not to.
  kind = thing.cut_text(" on your ").0
  could_miscount = @is_just_outside and count >= 2 and countable.has(kind) and @sees(thing)
  expect @not_to_count == if could_miscount { kind } else { none }
  @is_just_outside = thing == "outside"

  while count > 0 {
    is_leaving_door = door_at(@town, @at) is not none
    @step()
    if not is_street(@town, @at) { panic("she walked off the street") }
    if not is_lit(@town, @at) { @meet_hazard("it's dark here") }
    @look_for_police_boxes()
    @look_around()
    if is_leaving_door and thing != "outside" and not thing.starts_with("door of ") {
      expect @sees(thing) == (first_outside is not none)
    }

    if @sees(thing) { count -= 1 }
  }
}

// Checks a phrase such as "just after the bakery". `turn_side` is the side that's meant if it names
// none.
fn Walker.find_shop(self, phrase: Str, turn_side: Str) {
  (start, named_side) = phrase.trim_suffix(" in front of you").cut_text(" on your ")
  (relation, some(kind)) = start.cut_text(" the ") else panic("it names no shop")
  beside = @beside(named_side else turn_side)
  place = match relation {
    "just after" => plus(beside, reversed(@facing))
    "just before" => plus(beside, @facing)
    else => if named_side is none { plus(@at, @facing) } else { beside }
  }

  // It has to have a front on her square, or on a street that opens off it.
  fronts = compass.map(way => plus(place, way)).filter(front => is_street(@town, front))
  expect fronts.any(front => (front.0 - @at.0).abs() + (front.1 - @at.1).abs() <= 1)

  var candidates = copy @shops_seen
  candidates.push_unique(place)
  expect candidates.filter(at => square(@town, at) is :shop(shop) and shop.kind.english == kind)
    == [place]
}

// What she's told to cross by is what's there.
fn Walker.expect_to_find(self, phrase: Str) {
  expect phrase.ends_with("with care") != is_marked(@town, @at)
  expect phrase.ends_with("by the underpass") == has_underpass(@town, @at)
  expect (phrase.ends_with("at the marked crossing") or phrase.ends_with("there"))
    == has_crossing(@town, @at)
}

fn Walker.take_actions(edit self, phrase: Str) {
  for action in phrase.replace(", and ", ", ").split_text(", ") {
    if action.strip_prefix("turn ") is some(side) {
      @facing = toward(@facing, side)
    } else if action.starts_with("cross ") {
      if action.starts_with("cross the main") { @expect_to_find(action) }
      @cross()
    } else {
      expect action == "go straight on"
    }
  }
}

fn Walker.enter(edit self, name: Str, place: Str, crosses: Bool) {
  if place != "ahead of you" { @facing = toward(@facing, place.trim_prefix("on your ")) }
  if crosses {
    if not is_marked(@town, @at) { @meet_hazard("there's no crossing to the door") }
    @cross_to(quarters_of(@at).filter(quarter => square_of(plus(quarter, @facing)) != @at))
  }

  @step()
  expect door_at(@town, @at) is some((sign, faces)) and sign == name and faces == reversed(@facing)
}

fn Walker.obey(edit self, whole_line: Str) {
  warning = whole_line.strip_prefix("Don't count the ")?.cut_text(" just outside. ")
  @not_to_count = warning.map(((kind, _)) => copy kind)
  line = if warning is some((_, some(rest))) { rest } else { whole_line }

  (start, after_start) = line.cut_text(" is just outside. ")
  first_outside = after_start.map(_ => start.trim_prefix("The first "))
  (told, next_side) = (after_start else line).cut_text(" Keep to the ")
  (first, second) = told.trim_suffix(".").cut_text(". ")
  (goal, landmark) = first.cut_text(", ")
  if goal == "As soon as you're outside" {
    @walk_to("outside")
    @take_actions(landmark else panic("it has no action"))
  } else if goal.strip_prefix("Go straight to the ") is some(place) {
    @walk_to(place, first_outside)
    action = (second else panic("it has no action")).trim_prefix("Then ")
    if landmark is some(phrase) {
      @find_shop(phrase, if action.contains("left") { "left" } else { "right" })
    }

    @take_actions(action)
  } else if goal.strip_prefix("Walk on until ")?.cut_text(" is ") is some((name, some(place))) {
    @walk_to("door of {name}")
    if landmark is some(phrase) { @find_shop(phrase, place.trim_prefix("on your ")) }
    if second is some(crossing) { @expect_to_find(crossing.trim_suffix(" to reach it")) }
    @enter(name, place, crosses: second is not none)
  } else {
    (name, _) = door_at(@town, @at) else panic("she begins indoors")
    expect goal == if name == "the school" { "Leave {name}" } else { "Leave by {name}" }
  }

  @side = next_side.map(rest => copy rest.cut(' ').0)
}

// On her way home, a line has to begin with the first police box on it that's new to her.
fn Walker.follow(edit self, line: Str) {
  help = line.strip_prefix("If you need help on this stretch, the police box is on your ")
    ?.cut_text(". ")
  @police_boxes_passed.clear()
  @obey(if help is some((_, some(rest))) { rest } else { line })

  if @is_going_home
      and @police_boxes_passed.first_where(((at, _)) => not @police_boxes_known.has(at))
        is some((place, side)) {
    expect help?.0 == side
    @police_boxes_known.push(place)
  } else {
    expect help is none
  }
}

// Follows the directions from one building to another, and returns the walker as she arrives.
fn walk(town: Town, time: Time, from: Point, to: Point, written: Directions) -> Walker {
  at = (from.x, from.y)
  (building, facing) = door_at(town, at) else panic("she begins indoors")
  is_going_home = building == "the school"
  var walker = Walker { town, time, is_going_home, at, facing, quarters: quarters_of(at) }
  for line in [written.opening] + written.steps { walker.follow(line) }
  expect walker.at == (to.x, to.y)

  // She's never told to turn round on the spot, so her own pavement won't do for that.
  expect not walker.has_crossed_back or walker.has_turned_round
  walker
}

fn school_in(town: Town) -> Point { town.school()?.0 else panic("a route needs a school") }

// Follows the directions from each exit that has some, and returns all of their lines.
fn walk_from_each_exit(town: Town, time: Time) -> List<Text> {
  var all_lines = List<Text>()
  for (point, exit) in town.exits() {
    steps = route.find(town, time, :school, point, exit.faces) else continue
    written = directions.write(town, Trip { exit }, steps, :english)
    _ = walk(town, time, point, school_in(town), written)
    all_lines.append([written.opening] + written.steps)
  }

  all_lines
}

// The same for the way home to each exit.
fn walk_home_to_each_exit(town: Town) -> List<Text> {
  var all_lines = List<Text>()
  for (point, exit) in town.exits() {
    steps = ways.route_home(town, exit) else continue
    written = directions.write(town, Trip { exit, is_home: true }, steps, :english)
    _ = walk(town, :evening, school_in(town), point, written)
    all_lines.append([written.opening] + written.steps)
  }

  all_lines
}

fn is_usable(town: Town, time: Time, at: Pair) -> Bool {
  if time is :day { is_street(town, at) } else { is_lit(town, at) }
}

// Returns whether there's any walk at all from the exit to the school, quarter by quarter.
fn can_reach_school(town: Town, time: Time, point: Point, exit: Exit) -> Bool {
  (school, faces) = town.school() else return false
  doorstep = plus((point.x, point.y), compass[Int(exit.faces)])
  if not is_usable(town, time, doorstep) { return false }

  start = quarters_of(doorstep)
    .filter(quarter => square_of(plus(quarter, reversed(compass[Int(exit.faces)]))) != doorstep)
  reached = spread(start, (quarter, direction) => {
    at = square_of(plus(quarter, direction))
    is_usable(town, time, at)
      and (time is :day or is_marked(town, at) or not steps_over_road(town, quarter, direction))
  })

  reached.any(
    quarter => square_of(plus(quarter, reversed(compass[Int(faces)]))) == (school.x, school.y)
  )
}

// The same in the evening, for a walker who doesn't go around the end of a main road by way of the
// lane beyond it. So she turns back, or changes sides as she goes straight on, only by crossing.
fn can_reach_without_doubling_back(town: Town, from: Point, to: Point) -> Bool {
  door = (from.x, from.y)
  (_, outward) = door_at(town, door) else panic("she begins indoors")

  // Each of these is a quarter by which she comes into a square, and the way that she's facing.
  var entries = quarters_of(door)
    .map(quarter => (plus(quarter, outward), outward))
    .filter(((quarter, _)) => square_of(quarter) != door)
  var tried = Set<(Pair, Pair)>()
  while entries.pop() is some((entry, facing)) {
    at = square_of(entry)
    if at == (to.x, to.y) and door_at(town, at)?.1 == reversed(facing) { return true }
    if tried.has((entry, facing)) or not is_lit(town, at) { continue }
    tried.add((entry, facing))

    near = within_square(town, [entry])
    for quarter in if is_marked(town, at) { quarters_of(at) } else { near } {
      for way in compass.filter(way => square_of(plus(quarter, way)) != at) {
        changes_sides = way == facing and flank(quarter, way) != flank(entry, way)
        if not (near.has(quarter) and (changes_sides or way == reversed(facing))) {
          entries.push((plus(quarter, way), way))
        }
      }
    }
  }

  false
}

test "whoever follows the directions gets to the school safely" (seed: u64, time: Time) {
  _ = walk_from_each_exit(random_town(seed), time)
}

test "whoever follows the way home gets safely to the very exit that it names" (seed: u64) {
  _ = walk_home_to_each_exit(random_town(seed))
}

test "the random towns call for every kind of direction" {
  // A way home seldom counts something that's just outside the school, or says not to.
  var lines_home = walk_home_to_each_exit(town_of([" :  :1", " :  :", "S::::::"]))
  lines_home.append(walk_home_to_each_exit(town_of(["     1", " : : :", ":::::::", " S"])))

  var lines = List<Text>()
  for seed in 0..300 {
    lines_home.append(walk_home_to_each_exit(random_town(u64(seed))))
    for time in Time.all {
      lines.append(walk_from_each_exit(random_town(u64(seed)), time))
    }
  }

  for phrase in [
    "second corner on your left",
    "second corner on your right",
    "second signal",
    "second marked crossing",
    "second underpass",
    "by the underpass to reach it",
    "is just outside",
    "Don't count the",
    "the bend",
    "end of the street",
    "just after",
    "just before",
    "in front of you",
    "with care",
    "cross the other one",
    "Keep to the left",
    "Keep to the right",
    "to reach it",
  ] {
    expect lines.any(line => line.contains(phrase))
    expect lines_home.any(line => line.contains(phrase)) == (phrase != "with care")
  }

  for side in ["left", "right"] {
    expect lines_home.any(line => line.contains("the police box is on your {side}"))
  }
}

test "she stops at the right place, however many corners or signals she counts" {
  count = each(2..50)
  (north, street, word) = each((" :", "::", "corner"), ("  ", ":!", "signal"))
  town = town_of([
    " ".repeat(2 * count) + "S",
    " " + north.repeat(count - 1) + " :",
    "1" + street.repeat(count) + ":",
  ])
  expect walk_from_each_exit(town, :day)[1].contains(word)
}

test "she stops at the right place, however often a main road starts again" {
  town = town_of(["1==" + "::==".repeat(each(0..4)) + "::=::S"])
  expect walk_from_each_exit(town, :day)[1].contains("becomes a main road")
}

test "she stops at the right place, whatever is just outside the exit" {
  (north, doorstep, south) = (each(" ", ":", "="), each(":", "!", "=", "%"), each(" ", ":", "="))
  corner = each(":", "!", "=", "#")
  town = town_of([" {north} S", " {north} :", "1{doorstep}:{corner}:", " {south}"])
  expect not walk_from_each_exit(town, :day).is_empty()
}

test "she stops at the right place, whatever is just outside the school" {
  (north, doorstep, south) = (each(" ", ":", "="), each(":", "!", "U", "%"), each(" ", ":", "="))
  corner = each(":", "!", "U", "#")
  town = town_of([" {north} 1", " {north} :", "S{doorstep}:{corner}:", " {south}"])
  expect not walk_home_to_each_exit(town).is_empty()
}

test "she stops at the right place if she turns just outside the door, and then counts" {
  (start, goal) = each(("1", "S"), ("S", "1"))
  (opposite, doorstep) = (each(" ", ":", "="), each(":", "!", "=", "#", "U", "%"))
  counted = each(":::", "!:!", "#=#", "U=U")
  street = if counted.contains("=") { "=" } else { ":" }
  var rows = [
    "     {goal}",
    " {opposite} {if street == ":" { ":" } else { " " }} :",
    " {doorstep}{street}{counted}{street}",
    " {start}",
  ]
  if each(false, true) { rows.reverse() }
  _ = follow_each_card(town_of(rows.map(row => row[..])))
}

test "she's pointed to just the police boxes that she can run to, at every kind of junction" {
  (behind, here, ahead) = (each(":", "="), each(":", "=", "#"), each(":", "="))
  (between, opposite) = (each("k", ":", ".", "=", "-"), each(" ", ":", "="))
  (above, below) = each(("S     1", ""), ("", "S     1"), ("S", "      1"), ("      1", "S"))
  _ = walk_home_to_each_exit(town_of([
    "   k",
    above.pad_end(7)[..3] + between + above.pad_end(7)[4..],
    behind.repeat(3) + here + ahead.repeat(3),
    below.pad_end(7)[..3] + opposite + below.pad_end(7)[4..],
  ]))
}

test "a way is found whenever there is one" (seed: u64, time: Time) {
  // Where a main road ends in a lane, a real walker could also change sides by doubling back in the
  // lane, which the directions never ask for. The next test has those towns in the evening.
  town = random_town(seed, has_road_ends: time is :day)
  for (point, exit) in town.exits() {
    expect (route.find(town, time, :school, point, exit.faces) is not none)
      == can_reach_school(town, time, point, exit)
  }
}

test "an evening way is found whenever there is one, where main roads end too" (seed: u64) {
  town = random_town(seed)
  for (point, exit) in town.exits() {
    expect (route.find(town, :evening, :school, point, exit.faces) is not none)
      == (town.school() is some((school, _))
        and can_reach_without_doubling_back(town, point, school))
  }
}

test "a way home is found whenever there is one, where main roads end too" (seed: u64) {
  town = random_town(seed)
  for (point, exit) in town.exits() {
    expect (ways.route_home(town, exit) is not none)
      == (town.school() is some((school, _))
        and can_reach_without_doubling_back(town, school, point))
  }
}

// Returns the walker of each printed card, as she arrives.
fn follow_each_card(sketch: Town) -> List<Walker> {
  town = on_the_ground(sketch)
  cards = read_cards(handout.make(sketch, :english))
  var walkers = List<Walker>()
  for (point, exit) in town.exits() {
    for card in cards.filter(card => card.heading == english.exit_name(exit)) {
      time: Time = if card.hours == "Evening" { :evening } else { :day }
      walker = walk(town, time, point, school_in(town), card.directions)
      expect card.hours.starts_with("Daytime only") == walker.has_met_hazard
      walkers.push(walker)
    }

    for card in cards.filter(card => card.heading == "Home by Exit {exit.number}") {
      walkers.push(walk(town, :evening, school_in(town), point, card.directions))
      expect card.hours == "Day and evening"
    }
  }

  walkers
}

test "a card says Daytime only just when whoever follows it meets a hazard" (seed: u64) {
  _ = follow_each_card(random_town(seed))
}

test "a card for a main road's short gap or end says Daytime only just when she meets a hazard" {
  gap = each(":", ".", "+", "!") + each("", ":", "+")
  (beyond, exit) = (each("", "=", "===", "=#="), each(" 1  :", "    :1"))
  _ = follow_each_card(town_of([exit, "===={gap}{beyond}", "    :", "    :S"]))
}

test "along a high street, no card takes her over a main road and back" (seed: u64) {
  _ = follow_each_card(random_high_street(seed))
}

test "a card may cross a main road and back, if that's how she turns round" {
  town = town_of(
    each(
      [
        " 1       =",
        "===::::::#",
        " S       =",
        "         #",
      ],
      [
        " #",
        ":#",
        ":    ::",
        ":    :S",
        "=1= ::",
        ":==::",
      ],
    )
  )
  expect follow_each_card(town).any(walker => walker.has_crossed_back)
}
