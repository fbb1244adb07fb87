// What a walker has to be told to do at the end of a leg, in any language.
import ./footing
import ./geometry { Side }
import ./legs { Leg, look }
import ./rules
import ./town { Town }

// Each turn is from the way she's facing by then. She crosses the road that's in front of her.
pub type Action = turn(Side) | cross | go_straight

table opposite(side: Side) -> Side {
  :left  => :right
  :right => :left
}

// Someone who crosses the road she's walking along has turned to do it. So a left turn across the
// road is told as "turn left and cross", and never as "cross and turn left".
pub fn actions(leg: Leg) -> List<Action> {
  claim rules.turn_as_far(result, leg.turn)
  claim result.count(action => action == :cross) == leg.crossing.roads
  claim every town: Town {
    if rules.names_its_crossing(town, leg) {
      footing.get_her_across(result, rules.roads_through(town, leg.start, leg.length), leg)
    }
  }

  far = opposite(leg.start.side)
  match leg.crossing {
    :nothing => finish(leg, none)
    :ahead => [Action.cross] + finish(leg, none)
    :sideways => [Action.turn(far), Action.cross] + finish(leg, far)
    :both => [Action.cross, Action.turn(far), Action.cross] + finish(leg, far)
  }
}

// Returns the rest of the leg's turn, for a walker who has already turned to this side.
fn finish(leg: Leg, turned_to: Side?) -> List<Action> {
  match (leg.turn, turned_to) {
    (:straight, none) | (:left, some(:left)) | (:right, some(:right)) => [:go_straight]
    (:left, none) => [:turn(:left)]
    (:right, none) => [:turn(:right)]
    (:straight, some(side)) => [:turn(opposite(side))]
    (:back, some(side)) => [:turn(side)]
    else => panic("she turns back only by crossing sideways, and never crosses to her own side")
  }
}

// Returns the side of the main road that she has to keep to, or none if it makes no difference.
pub fn side_to_keep(town: Town, leg: Leg) -> Side? {
  claim result == rules.side_to_tell(town, leg)

  if leg.crossing is :sideways | :both { return leg.start.side }
  for n in 0..leg.length {
    if look(town, leg.start, n, 0).is_main_road()
        and look(town, leg.start, n + 1, 0).is_main_road() {
      return leg.start.side
    }
  }

  none
}

// Returns the side on which to say that a shop stands, or none if it's the side she turns to.
pub fn side_to_mention(leg: Leg, side: Side) -> Side? {
  if (leg.turn, side) is (:left, :left) | (:right, :right) { none } else { side }
}
