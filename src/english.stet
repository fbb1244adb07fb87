// Words the directions in English.
import ./cards { Hours }
import ./cues { Feature, JustOutside }
import ./geometry { Side }
import ./landmarks { Landmark }
import ./legs { Leg, Marking }
import ./maneuvers { Action, actions, side_to_mention }
import ./police_boxes { PoliceBox }
import ./route { Step }
import ./shops { Shop }
import ./town { Exit }
import ./trips { Trip }
import ./wording { Caption }

pub fn exit_name(exit: Exit) -> Text {
  if exit.name.is_empty() { "Exit {exit.number}" } else { exit.name }
}

pub fn shop_name(shop: Shop) -> Text {
  if shop.name.is_empty() { shop.kind.english } else { "{shop.name} {shop.kind.english}" }
}

pub fn heading(trip: Trip) -> Text {
  if trip.is_home { "Home by {exit_name(trip.exit)}" } else { exit_name(trip.exit) }
}

table when_to_use(hours: Hours) -> Str {
  :any_time  => "Day and evening"
  :day       => "Daytime only. In the evening, use the evening card."
  :day_alone => "Daytime only. Please don't use this exit in the evening."
  :evening   => "Evening"
}

pub fn use_instead(exit: Exit) -> Text { " Use {exit_name(exit)} instead." }

pub fn hours_line(hours: Hours, substitute: Exit?) -> Text {
  when_to_use(hours) + (substitute.map(exit => use_instead(exit)) else "")
}

pub table caption(which: Caption) -> Str {
  :title        => "The way from the station"
  :school       => "School"
  :underpass    => "underpass"
  :dark_streets => "Gray streets are dark at night"
}

pub fn opening(trip: Trip) -> Text {
  if trip.is_home {
    return "Leave the school, and stand with its door behind you."
  }

  "Leave by {exit_name(trip.exit)}, and stand with it behind you."
}

pub fn keep_to(side: Side) -> Text { " Keep to the {side.name} side of the main road." }

fn where_to_get_help(police_box: PoliceBox) -> Text {
  name = shop_name(police_box.shop)
  "If you need help on this stretch, the {name} is on your {police_box.side.name}. "
}

const small_ordinals: [Str; 9] = [
  "next", "second", "third", "fourth", "fifth", "sixth", "seventh", "eighth", "ninth",
]

fn ordinal(count: Int) -> Text {
  if count <= small_ordinals.size { return small_ordinals[count - 1] }
  suffix = match (count % 100, count % 10) {
    (11..=13, _) => "th"
    (_, 1) => "st"
    (_, 2) => "nd"
    (_, 3) => "rd"
    else => "th"
  }

  "{count}{suffix}"
}

fn landmark_phrase(leg: Leg, landmark: Landmark) -> Text {
  shop = shop_name(landmark.shop)
  match landmark.bearing {
    :passed(side) => ", just after the {shop}{on_your(side_to_mention(leg, side))}"
    :beyond(side) => ", just before the {shop}{on_your(side_to_mention(leg, side))}"
    :beside(side) => ", with the {shop}{on_your(side)}"
    :ahead => ", with the {shop} in front of you"
  }
}

fn on_your(side: Side?) -> Text {
  if side is some(known) { " on your {known.name}" } else { "" }
}

// Joins the actions, as in "turn left, cross the main road there, and go straight on".
fn action_phrase(steps: [Action], manner: Str) -> Text {
  var phrase = "", has_crossed = false
  for i, action in steps {
    if i > 0 {
      phrase.add(if i == steps.size - 1 { ", and " } else { ", " })
    }

    phrase.add(match action {
      :turn(side) => "turn {side.name}"
      :go_straight => "go straight on"
      :cross => if has_crossed { "cross the other one too" } else { "cross the main road {manner}" }
    })

    if action is :cross { has_crossed = true }
  }

  phrase
}

fn arrival(trip: Trip, leg: Leg, landmark: Str, manner: Str) -> Text {
  place = match leg.turn {
    :left => "on your left"
    :right => "on your right"
    :straight => "ahead of you"
    :back => panic("she has just come from that square")
  }

  crossing: Text = match leg.crossing {
    :nothing => ""
    :ahead | :sideways => " Cross the main road {manner} to reach it."
    :both => " Cross both main roads {manner} to reach it."
  }

  goal: Text = if trip.is_home { exit_name(trip.exit) } else { "the school" }
  "Walk on until {goal} is {place}{landmark}.{crossing}"
}

pub fn crossing_manner(step: Step, marking: Marking) -> Str {
  match marking {
    :crossing => if step.cue.feature is :crossing { "there" } else { "at the marked crossing" }
    :underpass => "by the underpass"
    :unmarked => "with care"
  }
}

// Names a place, as in "second signal". `nth` is left out where there's nothing to count.
fn place(feature: Feature, nth: Str) -> Text {
  match feature {
    :start_door | :goal_door => panic("a door has a sentence of its own")
    :main_road => "main road"
    :crossing => "{nth} marked crossing"
    :underpass => "{nth} underpass"
    :bend => "bend"
    :street_end => "end of the street"
    :signal => "{nth} signal"
    :corner(side) => "{nth} corner{on_your(side)}"
    :road_start => "{nth} place where the lane becomes a main road"
  }
}

fn what_not_to_count(feature: Feature) -> Text {
  thing = match feature {
    :corner(_) => "corner"
    :signal => "signal"
    :crossing => "marked crossing"
    :underpass => "underpass"
    else => panic("she's warned of nothing else")
  }

  "Don't count the {thing} just outside. "
}

fn what_is_outside(feature: Feature, outside: JustOutside) -> Text {
  match outside {
    :nothing => ""
    :counted => "The {place(feature, "first")} is just outside. "
    :not_counted => what_not_to_count(feature)
  }
}

fn instruction(trip: Trip, step: Step, marking: Marking) -> Text {
  landmark: Text = if step.landmark is some(shop) { landmark_phrase(step.leg, shop) } else { "" }
  manner = crossing_manner(step, marking)
  cue = step.cue
  if cue.feature is :goal_door { return arrival(trip, step.leg, landmark, manner) }
  then = action_phrase(actions(step.leg), manner)
  if cue.feature is :start_door { return "As soon as you're outside, {then}." }

  "Go straight to the {place(cue.feature, ordinal(cue.count))}{landmark}. Then {then}."
}

// `marking` is that of the square where the step ends.
pub fn sentence(trip: Trip, step: Step, marking: Marking, outside: JustOutside) -> Text {
  help = step.police_box.map(police_box => where_to_get_help(police_box)) else ""
  help + what_is_outside(step.cue.feature, outside) + instruction(trip, step, marking)
}
