// A walker who acts out her directions in the square where a step ends, for claims. It's written
// apart from the code that chooses a way around the square.
//
// A square has four quarters. A main road that runs out through one of its edges parts the two
// quarters on that edge. Everything here is as she sees it, so it all turns when she does.
import ./geometry { Side, Turn }
import ./legs { Crossing, Leg }
import ./maneuvers { Action }

// The edges through which a main road runs.
pub spec data Roads { back: Bool, left: Bool, ahead: Bool, right: Bool }

// The quarters that she can be in.
spec data Footing {
  roads: Roads,
  back_left: Bool,
  front_left: Bool,
  front_right: Bool,
  back_right: Bool,
}

// She takes one more step, or none, without crossing a road.
spec fn stepped(at: Footing) -> Footing {
  roads = at.roads
  Footing {
    roads,
    back_left: at.back_left or at.front_left and not roads.left or at.back_right and not roads.back,
    front_left: at.front_left
      or at.back_left and not roads.left
      or at.front_right and not roads.ahead,
    front_right: at.front_right
      or at.front_left and not roads.ahead
      or at.back_right and not roads.right,
    back_right: at.back_right
      or at.front_right and not roads.right
      or at.back_left and not roads.back,
  }
}

// No quarter is more than three steps away.
spec fn wandered(at: Footing) -> Footing { stepped(stepped(stepped(at))) }

spec fn entering(roads: Roads, side: Side) -> Footing {
  wandered(Footing {
    roads,
    back_left: side is :left,
    front_left: false,
    front_right: false,
    back_right: side is :right,
  })
}

spec fn turned_right(at: Footing) -> Footing {
  Footing {
    roads: Roads {
      back: at.roads.left,
      left: at.roads.ahead,
      ahead: at.roads.right,
      right: at.roads.back,
    },
    back_left: at.front_left,
    front_left: at.front_right,
    front_right: at.back_right,
    back_right: at.back_left,
  }
}

spec fn turned(at: Footing, turn: Turn) -> Footing {
  match turn {
    :straight => at
    :right => turned_right(at)
    :back => turned_right(turned_right(at))
    :left => turned_right(turned_right(turned_right(at)))
  }
}

// She steps forward over a road. If there's none in front of her, she's lost, and is in no quarter.
spec fn crossed(at: Footing) -> Footing {
  wandered(Footing {
    roads: at.roads,
    back_left: false,
    front_left: at.back_left and at.roads.left,
    front_right: at.back_right and at.roads.right,
    back_right: false,
  })
}

spec fn can_leave_on(at: Footing, side: Side) -> Bool {
  if side is :left { at.front_left } else { at.front_right }
}

spec fn acted_out(at: Footing, actions: [Action]) -> Footing {
  action = actions.first() else return at
  next = match action {
    :turn(:left) => turned(at, :left)
    :turn(:right) => turned(at, :right)
    :cross => crossed(at)
    :go_straight => at
  }

  acted_out(next, actions[1..])
}

// She has a road in front of her each time that she's told to cross, and crosses at no other time.
// Then she can walk on ahead, on the side where the next leg begins.
pub spec fn get_her_across(actions: [Action], roads: Roads, leg: Leg) -> Bool {
  can_leave_on(acted_out(entering(roads, leg.start.side), actions), leg.side_after)
}

// She crosses the road that she has been walking along, and faces as she did before.
spec fn crossed_sideways(at: Footing, side: Side) -> Footing {
  if side is :left {
    turned(crossed(turned(at, :right)), :left)
  } else {
    turned(crossed(turned(at, :left)), :right)
  }
}

// This kind of crossing takes her from one side to the other, and no fewer roads would.
pub spec fn is_way_over(
  crossing: Crossing,
  roads: Roads,
  side: Side,
  turn: Turn,
  side_after: Side,
) -> Bool {
  start = entering(roads, side)
  by_nothing = can_leave_on(turned(start, turn), side_after)
  by_ahead = can_leave_on(turned(crossed(start), turn), side_after)
  by_sideways = can_leave_on(turned(crossed_sideways(start, side), turn), side_after)
  by_both = can_leave_on(turned(crossed_sideways(crossed(start), side), turn), side_after)
  match crossing {
    :nothing => by_nothing
    :ahead => by_ahead and not by_nothing
    :sideways => by_sideways and not by_nothing
    :both => by_both and not (by_nothing or by_ahead or by_sideways)
  }
}
