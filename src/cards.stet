// Chooses the cards that each exit gets, and checks that they can be told apart.
import unicode
import ./geometry { Point }
import ./route { Step }
import ./rules
import ./tools { tidy_name }
import ./town { Exit, Town }
import ./trips { Trip }
import ./ways
import ./wording { Language }

// When a card may be used. One that's for the `day` has another for the evening, and one that's for
// the `day_alone` has none.
pub type Hours = any_time | day | day_alone | evening

// `substitute` is the exit to use in the evening, if its own isn't safe then.
pub data Card { trip: Trip, hours: Hours, steps: List<Step>, substitute: Exit? = none }

// A home card leads from the school's door in at the very exit that it names.
spec fn leads_where_it_says(town: Town, card: Card) -> Bool {
  if card.trip.is_home {
    rules.is_way_home(town, card.trip.exit, card.steps)
      and rules.goes_in_at(town, card.trip.exit, card.steps)
  } else {
    rules.is_way_to_goal(town, :day, :school, card.steps)
  }
}

// A card is for the daytime only if, and only if, its route isn't fit for the evening.
pub spec fn has_right_hours(town: Town, card: Card) -> Bool {
  leads_where_it_says(town, card)
    and (card.hours is :day | :day_alone) != rules.is_fit_for_evening(town, card.steps)
}

pub fn cards_for(town: Town, at: Point, exit: Exit) -> List<Card> {
  claim every card in result {
    card.trip == Trip { exit }
      and rules.is_route(town, :day, :school, at, exit.faces, card.steps)
      and has_right_hours(town, card)
  }

  claim every card in result {
    match card.substitute {
      some(other) => card.hours is :day_alone and rules.is_substitute(town, at, other)
      none => card.hours is not :day_alone or rules.has_no_substitute(town, at)
    }
  }

  // At each time of day, there's a card to use unless there's no way.
  claim result.any(card => card.hours is not :evening)
    or rules.has_no_way(town, :day, :school, at, exit.faces)
  claim result.any(card => card.hours is :evening | :any_time)
    or rules.has_no_way(town, :evening, :school, at, exit.faces)

  trip = Trip { exit }
  match ways.routes_from(town, at, exit.faces) {
    :any_time(steps) => [Card { trip, hours: :any_time, steps }]
    :day_alone(steps) => [
      Card { trip, hours: :day_alone, steps, substitute: ways.substitute_for(town, at) },
    ]
    :separate(by_day, by_night) => [
      Card { trip, hours: :day, steps: by_day },
      Card { trip, hours: :evening, steps: by_night },
    ]
    :missing(_) => []
  }
}

pub fn home_card_for(town: Town, exit: Exit) -> Card? {
  proved require any _, square in town.squares { square == :exit(exit) }
  claim match result {
    some(card) => card.trip == Trip { exit, is_home: true } and has_right_hours(town, card)
    none => rules.has_no_way_home(town, exit)
  }

  steps = try ways.route_home(town, exit)
  Card { trip: Trip { exit, is_home: true }, hours: :any_time, steps }
}

spec fn has_evening_card(cards: [Card], exit: Exit, is_home: Bool) -> Bool {
  any card in cards {
    card.trip == Trip { exit, is_home } and card.hours is :evening | :any_time
  }
}

pub spec fn has_cards_both_ways(cards: [Card], exit: Exit) -> Bool {
  has_evening_card(cards, exit, false) and has_evening_card(cards, exit, true)
}

// Cards from different exits never share a heading.
pub spec fn have_own_headings(cards: [Card], language: Language) -> Bool {
  every card in cards {
    every other in cards {
      card.trip.exit == other.trip.exit
        or language.heading(card.trip) != language.heading(other.trip)
    }
  }
}

// Headings read alike if they differ only in case, in their runs of spaces, in characters that
// can't be seen, or in the width of their letters.
fn as_read(text: Str) -> Text {
  seen = unicode.split_where(text, c => unicode.is_default_ignorable(c)).join("")
  unicode.name_key(tidy_name(unicode.nfkc(seen)))
}

pub data SharedHeading { heading: Text }

pub fn refuse_shared_heading(cards: [Card], language: Language) {
  claim if succeeds { have_own_headings(cards, language) }

  var owners = Map<Text, Exit>()
  for i, card in cards {
    invariant every earlier in cards[..i] {
      owners.get(as_read(language.heading(earlier.trip))) == earlier.trip.exit
    }

    text = language.heading(card.trip)
    if owners.get_or_insert(as_read(text), card.trip.exit) != card.trip.exit {
      fail SharedHeading { heading: tidy_name(text) }
    }
  }
}
