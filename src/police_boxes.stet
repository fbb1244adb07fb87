// Chooses the police boxes where a child can get help on her way home.
import ./geometry { Point, Side, Turn, turned }
import ./legs { Leg, Stance, crossing_at, look }
import ./maneuvers { side_to_keep }
import ./route { Step }
import ./rules
import ./shops { Shop }
import ./town { Town }

// It stands at `at`, which is straight to her `side` when she's in the square `seen_from`.
pub data PoliceBox { shop: Shop, at: Point, side: Side, seen_from: Point }

pub fn PoliceBox.is_set_back(self) -> Bool { @at.distance(@seen_from) > 1 }

// Returns whether she can turn to this side after `ahead` squares, and walk straight to what's
// `away` squares off, on lit street and without crossing a main road.
fn can_run_to(town: Town, from: Stance, ahead: Int, side: Side, away: Int) -> Bool {
  turn: Turn = if side is :left { :left } else { :right }
  Side.all.any(pavement => {
    run = Stance { at: from.point(ahead, 0), heading: turned(from.heading, turn), side: pavement }
    crossing_at(town, from, ahead, turn, pavement) is :nothing
      and (away == 1
        or look(town, run, 1, 0) is :street(between)
          and between.is_lit
          and crossing_at(town, run, 1, :straight, pavement) is :nothing)
  })
}

// If she isn't given a side to keep to, she may be on either.
fn is_within_reach(town: Town, leg: Leg, ahead: Int, side: Side, away: Int) -> Bool {
  require 1 <= away <= 2
  claim result == rules.is_within_reach(town, leg, ahead, side.rightward * away)

  if side_to_keep(town, leg) is not none { return can_run_to(town, leg.start, ahead, side, away) }
  Side.all.all(own => can_run_to(town, Stance { ..leg.start, side: own }, ahead, side, away))
}

// Returns the one that's `away` squares to this side of her, once she has gone `ahead` squares.
fn police_box_at(town: Town, leg: Leg, ahead: Int, side: Side, away: Int) -> PoliceBox? {
  right = side.rightward * away
  :shop(shop) = look(town, leg.start, ahead, right) else return none
  if shop.kind is not :police_box or not is_within_reach(town, leg, ahead, side, away) {
    return none
  }

  PoliceBox { shop, at: leg.start.point(ahead, right), side, seen_from: leg.start.point(ahead, 0) }
}

// Where she looks from each square, and how far. The nearer comes first, and then her left.
const glances: [(Side, Int); 4] = [(:left, 1), (:right, 1), (:left, 2), (:right, 2)]

fn first_along(town: Town, leg: Leg, pointed_out: Set<Point>) -> PoliceBox? {
  claim if result is some(found) {
    rules.is_along(town, leg, found) and not pointed_out.has(found.at)
  }

  claim every at: Point {
    if rules.passes_police_box(town, leg, at) {
      pointed_out.has(at) or rules.accounts_for(leg, result, at)
    }
  }

  for ahead in 1..leg.length + 1 {
    invariant every at: Point {
      if rules.passes_police_box(town, leg, at) and rules.offset_from(leg.start, at).0 < ahead {
        pointed_out.has(at)
      }
    }

    for (side, away) in glances {
      found = police_box_at(town, leg, ahead, side, away) else continue
      if not pointed_out.has(found.at) { return found }
    }
  }

  none
}

// Gives each step the first police box along it that no earlier step has. It takes a finished
// route, so that it has no say in which route is chosen.
pub fn point_out(town: Town, steps: [Step]) -> List<Step> {
  claim rules.points_out_police_boxes(town, result)

  // Nothing else about the route changes.
  claim result.size == steps.size
  claim every i, step in steps {
    result[i] == Step { ..step, police_box: result[i].police_box }
  }

  var told = List<Step>(), pointed_out = Set<Point>()
  for step in steps {
    invariant every at: Point { pointed_out.has(at) == rules.is_pointed_out(told, at) }

    police_box = first_along(town, step.leg, pointed_out)
    if police_box is some(found) { pointed_out.add(found.at) }
    told.push(Step { ..step, police_box })
  }

  told
}
