// Words the directions in Japanese, sentence for sentence with the English.
import ./cards { Hours }
import ./cues { Feature, JustOutside }
import ./geometry { Side }
import ./landmarks { Landmark }
import ./legs { Leg, Marking }
import ./maneuvers { Action, actions, side_to_mention }
import ./police_boxes { PoliceBox }
import ./route { Step }
import ./shops { Shop }
import ./town { Exit }
import ./trips { Trip }
import ./wording { Caption }

table word_for(side: Side) -> Str {
  :left  => "左"
  :right => "右"
}

pub fn exit_name(exit: Exit) -> Text {
  if exit.name.is_empty() { "{exit.number}番出口" } else { exit.name }
}

pub fn shop_name(shop: Shop) -> Text {
  if shop.name.is_empty() { shop.kind.japanese } else { "{shop.kind.japanese}「{shop.name}」" }
}

pub fn heading(trip: Trip) -> Text {
  if trip.is_home { "帰り道（{exit_name(trip.exit)}へ）" } else { exit_name(trip.exit) }
}

table when_to_use(hours: Hours) -> Str {
  :any_time  => "昼・夜共通"
  :day       => "昼間専用（夜は夜用の地図をご覧ください）"
  :day_alone => "昼間専用（夜はこの出口を使わないでください）"
  :evening   => "夜用"
}

fn use_instead(exit: Exit) -> Text { "代わりに{exit_name(exit)}をご利用ください。" }

pub fn hours_line(hours: Hours, substitute: Exit?) -> Text {
  when_to_use(hours) + (substitute.map(exit => use_instead(exit)) else "")
}

pub table caption(which: Caption) -> Str {
  :title        => "駅からの道順"
  :school       => "教室"
  :underpass    => "地下道"
  :dark_streets => "灰色の道は夜間暗い道です"
}

pub fn opening(trip: Trip) -> Text {
  if trip.is_home { return "教室を出て、入口を背にして立ちます。" }
  "{exit_name(trip.exit)}を出て、出口を背にして立ちます。"
}

pub fn keep_to(side: Side) -> Text { "大通りの{word_for(side)}側を歩きます。" }

fn where_to_get_help(police_box: PoliceBox) -> Text {
  name = shop_name(police_box.shop)
  "困ったときは、この区間の{word_for(police_box.side)}手に{name}があります。"
}

// Only the counts up to nine take つ.
fn ordinal(count: Int) -> Text {
  if count == 1 { "次の" } else if count <= 9 { "{count}つ目の" } else { "{count}番目の" }
}

fn landmark_sentence(leg: Leg, landmark: Landmark) -> Text {
  shop = shop_name(landmark.shop)
  match landmark.bearing {
    :passed(side) => "{on_hand(side_to_mention(leg, side))}{shop}を過ぎてすぐです。"
    :beyond(side) => "{on_hand(side_to_mention(leg, side))}{shop}のすぐ手前です。"
    :beside(side) => "{word_for(side)}手に{shop}があります。"
    :ahead => "正面に{shop}があります。"
  }
}

fn on_hand(side: Side?) -> Text {
  if side is some(known) { "{word_for(known)}手の" } else { "" }
}

// Each verb but the last is left in its joining form.
fn action_phrase(steps: [Action], crossing: Str) -> Text {
  var clauses = List<Text>(), has_crossed = false
  for action in steps {
    clauses.push(match action {
      :turn(side) => "{word_for(side)}に曲がり"
      :go_straight => "そのまままっすぐ進み"
      :cross => if has_crossed { "もう一方の大通りも渡り" } else { "{crossing}大通りを渡り" }
    })

    if action is :cross { has_crossed = true }
  }

  clauses.join("、") + "ます。"
}

fn arrival(trip: Trip, leg: Leg, landmark: Str, manner: Str) -> Text {
  place = match leg.turn {
    :left => "左手"
    :right => "右手"
    :straight => "正面"
    :back => panic("she has just come from that square")
  }

  crossing: Text = match leg.crossing {
    :nothing => ""
    :ahead | :sideways => "{manner}大通りを渡ってください。"
    :both => "{manner}大通りを2本とも渡ってください。"
  }

  goal: Text = if trip.is_home { exit_name(trip.exit) } else { "教室" }
  "まっすぐ進むと、{place}に{goal}があります。{landmark}{crossing}"
}

pub table crossing_manner(marking: Marking) -> Str {
  :crossing  => "横断歩道で"
  :underpass => "地下道で"
  :unmarked  => "車に気をつけて"
}

fn place(feature: Feature, nth: Str) -> Text {
  match feature {
    :start_door | :goal_door => panic("a door has a sentence of its own")
    :main_road => "大通り"
    :crossing => "{nth}横断歩道"
    :underpass => "{nth}地下道"
    :bend => "道なりの曲がり角"
    :street_end => "突き当たり"
    :signal => "{nth}信号"
    :corner(side) => "{word_for(side)}側の{nth}角"
    :road_start => "{nth}、路地が大通りに変わる所"
  }
}

fn what_not_to_count(feature: Feature) -> Text {
  thing = match feature {
    :corner(_) => "角"
    :signal => "信号"
    :crossing => "横断歩道"
    :underpass => "地下道"
    else => panic("she's warned of nothing else")
  }

  "出てすぐの{thing}は数えません。"
}

fn what_is_outside(feature: Feature, outside: JustOutside) -> Text {
  match outside {
    :nothing => ""
    :counted => "出てすぐの所が、{place(feature, "1つ目の")}です。"
    :not_counted => what_not_to_count(feature)
  }
}

fn instruction(trip: Trip, step: Step, marking: Marking) -> Text {
  landmark: Text = if step.landmark is some(shop) { landmark_sentence(step.leg, shop) } else { "" }
  manner = crossing_manner(marking)
  cue = step.cue
  if cue.feature is :goal_door { return arrival(trip, step.leg, landmark, manner) }
  then = action_phrase(actions(step.leg), manner)
  if cue.feature is :start_door { return "出てすぐ、{then}" }

  "{place(cue.feature, ordinal(cue.count))}までまっすぐ進みます。{landmark}そこで、{then}"
}

// `marking` is that of the square where the step ends.
pub fn sentence(trip: Trip, step: Step, marking: Marking, outside: JustOutside) -> Text {
  help = step.police_box.map(police_box => where_to_get_help(police_box)) else ""
  help + what_is_outside(step.cue.feature, outside) + instruction(trip, step, marking)
}
