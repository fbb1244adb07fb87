// The page to print. It has cards to cut out, each with a pocket map and its directions.
import markup
import unicode
import ./directions
import ./english
import ./geometry { Point }
import ./pocket_svg { PocketMap }
import ./route { Step }
import ./rules
import ./symbols { draw_exit, school_mark, underpass_mark }
import ./tools { tidy_name }
import ./town { Exit, Town }
import ./trips { Trip }
import ./ways
import ./wording { Language }

const style: Html = embed "handout.html"

// When a card may be used. One that's for the `day` has another for the evening, and one that's for
// the `day_alone` has none.
pub type Hours = any_time | day | day_alone | evening

// `substitute` is the exit to use in the evening, if its own isn't safe then.
data Card { trip: Trip, hours: Hours, steps: List<Step>, substitute: Exit? = none }

// A home card leads from the school's door in at the very exit that it names.
spec fn leads_where_it_says(town: Town, card: Card) -> Bool {
  if card.trip.is_home {
    rules.is_way_home(town, card.trip.exit, card.steps)
      and rules.goes_in_at(town, card.trip.exit, card.steps)
  } else {
    rules.is_way_to_goal(town, :day, :school, card.steps)
  }
}

// A card is for the daytime only if, and only if, its route isn't fit for the evening.
spec fn has_right_hours(town: Town, card: Card) -> Bool {
  leads_where_it_says(town, card)
    and (card.hours is :day | :day_alone) != rules.is_fit_for_evening(town, card.steps)
}

fn cards_for(town: Town, at: Point, exit: Exit) -> List<Card> {
  claim every card in result {
    card.trip == Trip { exit }
      and rules.is_route(town, :day, :school, at, exit.faces, card.steps)
      and has_right_hours(town, card)
  }

  claim every card in result {
    match card.substitute {
      some(other) => card.hours is :day_alone and rules.is_substitute(town, at, other)
      none => card.hours is not :day_alone or rules.has_no_substitute(town, at)
    }
  }

  // At each time of day, there's a card to use unless there's no way.
  claim result.any(card => card.hours is not :evening)
    or rules.has_no_way(town, :day, :school, at, exit.faces)
  claim result.any(card => card.hours is :evening | :any_time)
    or rules.has_no_way(town, :evening, :school, at, exit.faces)

  trip = Trip { exit }
  match ways.routes_from(town, at, exit.faces) {
    :any_time(steps) => [Card { trip, hours: :any_time, steps }]
    :day_alone(steps) => [
      Card { trip, hours: :day_alone, steps, substitute: ways.substitute_for(town, at) },
    ]
    :separate(by_day, by_night) => [
      Card { trip, hours: :day, steps: by_day },
      Card { trip, hours: :evening, steps: by_night },
    ]
    :missing(_) => []
  }
}

fn home_card_for(town: Town, exit: Exit) -> Card? {
  proved require any _, square in town.squares { square == :exit(exit) }
  claim match result {
    some(card) => card.trip == Trip { exit, is_home: true } and has_right_hours(town, card)
    none => rules.has_no_way_home(town, exit)
  }

  steps = try ways.route_home(town, exit)
  Card { trip: Trip { exit, is_home: true }, hours: :any_time, steps }
}

spec fn has_evening_card(cards: [Card], exit: Exit, is_home: Bool) -> Bool {
  any card in cards {
    card.trip == Trip { exit, is_home } and card.hours is :evening | :any_time
  }
}

spec fn has_cards_both_ways(cards: [Card], exit: Exit) -> Bool {
  has_evening_card(cards, exit, false) and has_evening_card(cards, exit, true)
}

spec fn is_safe_exit(town: Town, exit: Exit) -> Bool {
  any point, square in town.squares {
    square == :exit(exit) and rules.serves_in_the_evening(town, point, exit)
  }
}

// Cards from different exits never share a heading.
spec fn have_own_headings(cards: [Card], language: Language) -> Bool {
  every card in cards {
    every other in cards {
      card.trip.exit == other.trip.exit
        or language.heading(card.trip) != language.heading(other.trip)
    }
  }
}

// Headings read alike if they differ only in case, in their runs of spaces, in characters that
// can't be seen, or in the width of their letters.
fn as_read(text: Str) -> Text {
  seen = unicode.split_where(text, c => unicode.is_default_ignorable(c)).join("")
  unicode.name_key(tidy_name(unicode.nfkc(seen)))
}

pub data SharedHeading { heading: Text }

fn refuse_shared_heading(cards: [Card], language: Language) {
  claim if succeeds { have_own_headings(cards, language) }

  var owners = Map<Text, Exit>()
  for i, card in cards {
    invariant every earlier in cards[..i] {
      owners.get(as_read(language.heading(earlier.trip))) == earlier.trip.exit
    }

    text = language.heading(card.trip)
    if owners.get_or_insert(as_read(text), card.trip.exit) != card.trip.exit {
      fail SharedHeading { heading: tidy_name(text) }
    }
  }
}

pub data Handout {
  page: Html,
  card_count: Size,
  // The exits that have no card at all, and the others that have none for the evening or for home.
  without_way: List<Exit>,
  without_evening: List<Exit>,
  without_home: List<Exit>,
}

pub fn make(sketch: Town, language: Language) -> Handout {
  claim before card_html(walked, _, _) { rules.is_as_walked(sketch, walked) }

  town = sketch.as_walked()
  var cards = List<Card>(), without_way = List<Exit>(), without_evening = List<Exit>()
  var without_home = List<Exit>()
  exits = town.exits()
  for i, (at, exit) in exits {
    invariant every card in cards { has_right_hours(town, card) }
    invariant every card in cards {
      if card.substitute is some(other) { is_safe_exit(town, other) }
    }

    invariant every (done_at, done) in exits[..i] {
      if rules.serves_in_the_evening(town, done_at, done) { has_cards_both_ways(cards, done) }
    }

    var own = cards_for(town, at, exit)
    if home_card_for(town, exit) is some(card) {
      own.push(card)
    } else if not own.is_empty() {
      without_home.push(exit)
    }

    if own.is_empty() { without_way.push(exit) }
    if own.any(card => card.hours is :day_alone) { without_evening.push(exit) }
    cards.append(own)
  }

  refuse_shared_heading(cards, language)
  page = page_html(town, cards, language)
  Handout { page, card_count: cards.size, without_way, without_evening, without_home }
}

fn page_html(town: Town, cards: [Card], language: Language) -> Html {
  proved require every card in cards { has_right_hours(town, card) }
  proved require have_own_headings(cards, language)

  // Nobody is sent to another exit without evening cards for it, both there and home.
  proved require every card in cards {
    if card.substitute is some(other) { has_cards_both_ways(cards, other) }
  }

  sections = cards.map(card => card_html(town, card, language))
  """
    <!doctype html>
    <html lang='{language.code}'>
    <meta charset='utf-8'>
    <title>{language.caption(:title)}</title>
    {style}
    {sections}
    </html>

    """
}

fn legend(card: Card, map: PocketMap, is_evening: Bool, language: Language) -> List<Html> {
  var entries: List<Text> = ["{school_mark} {language.caption(:school)}"]
  landmarks = card.steps.filter_map(step => step.landmark?.shop)
  police_boxes = card.steps.filter_map(step => step.police_box?.shop)
  for shop in landmarks + police_boxes {
    entries.push_unique("{shop.kind.icon} {language.shop_name(shop)}")
  }

  if map.shows_underpass {
    entries.push("{underpass_mark} {language.caption(:underpass)}")
  }

  if is_evening { entries.push(language.caption(:dark_streets)) }
  var items = entries.map(entry => list_item(entry))
  if card.trip.is_home { items.insert(1, exit_entry(card.trip.exit, language)) }
  items
}

fn exit_entry(exit: Exit, language: Language) -> Html {
  "<li>{draw_exit(exit)} {language.exit_name(exit)}</li>\n"
}

fn list_item(text: Str) -> Html { "<li>{text}</li>\n" }

fn card_html(town: Town, card: Card, language: Language) -> Html {
  proved require has_right_hours(town, card)

  is_evening = card.hours is :evening | :any_time
  map = pocket_svg.draw(town, card.trip, card.steps, is_evening)
  written = directions.write(town, card.trip, card.steps, language)
  """
    <section>
    <h2>{language.heading(card.trip)}</h2>
    <p class='hours'>{language.hours_line(card.hours, card.substitute)}</p>
    {map.svg}
    <ul>{legend(card, map, is_evening, language)}</ul>
    <p>{written.opening}</p>
    <ol>{written.steps.map(line => list_item(line))}</ol>
    </section>

    """
}

// Says what the handout has and what it lacks.
pub fn Handout.summary(self) -> Text {
  var summary = @card_count.with_noun("card", "cards") + "."
  for (lack, exits) in [
    ("No way from", @without_way),
    ("No evening way from", @without_evening),
    ("No way home to", @without_home),
  ] {
    if not exits.is_empty() {
      summary.add(" {lack} {exits.map(exit => english.exit_name(exit)).join(", ")}.")
    }
  }

  summary
}
