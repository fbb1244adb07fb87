// Makes the handout from a sketch: every exit's cards on one page, and an account of what's
// missing.
import markup
import ./cards {
  Card, cards_for, has_cards_both_ways, has_right_hours, home_card_for, refuse_shared_heading,
}
import ./english
import ./handout_page { page_html }
import ./rules
import ./town { Exit, Town }
import ./wording { Language }

spec fn is_safe_exit(town: Town, exit: Exit) -> Bool {
  any point, square in town.squares {
    square == :exit(exit) and rules.serves_in_the_evening(town, point, exit)
  }
}

pub data Handout {
  page: Html,
  card_count: Size,
  // The exits that have no card at all, and the others that have none for the evening or for home.
  without_way: List<Exit>,
  without_evening: List<Exit>,
  without_home: List<Exit>,
}

pub fn make(sketch: Town, language: Language) -> Handout {
  claim before handout_page.card_html(walked, _, _) { rules.is_as_walked(sketch, walked) }

  town = sketch.as_walked()
  var cards = List<Card>(), without_way = List<Exit>(), without_evening = List<Exit>()
  var without_home = List<Exit>()
  exits = town.exits()
  for i, (at, exit) in exits {
    invariant every card in cards { has_right_hours(town, card) }
    invariant every card in cards {
      if card.substitute is some(other) { is_safe_exit(town, other) }
    }

    invariant every (done_at, done) in exits[..i] {
      if rules.serves_in_the_evening(town, done_at, done) { has_cards_both_ways(cards, done) }
    }

    var own = cards_for(town, at, exit)
    if home_card_for(town, exit) is some(card) {
      own.push(card)
    } else if not own.is_empty() {
      without_home.push(exit)
    }

    if own.is_empty() { without_way.push(exit) }
    if own.any(card => card.hours is :day_alone) { without_evening.push(exit) }
    cards.append(own)
  }

  refuse_shared_heading(cards, language)
  page = page_html(town, cards, language)
  Handout { page, card_count: cards.size, without_way, without_evening, without_home }
}

// Says what the handout has and what it lacks.
pub fn Handout.summary(self) -> Text {
  var summary = @card_count.with_noun("card", "cards") + "."
  for (lack, exits) in [
    ("No way from", @without_way),
    ("No evening way from", @without_evening),
    ("No way home to", @without_home),
  ] {
    if not exits.is_empty() {
      summary.add(" {lack} {exits.map(exit => english.exit_name(exit)).join(", ")}.")
    }
  }

  summary
}
