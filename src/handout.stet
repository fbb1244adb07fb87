// The page to print. It has cards to cut out, each with a pocket map and its directions.
import markup
import unicode
import ./directions { Language }
import ./english
import ./geometry { Point }
import ./japanese
import ./pocket_svg { PocketMap, underpass_mark }
import ./route { Step }
import ./rules
import ./tools { tidy_name }
import ./town { Exit, Town }
import ./trips { Trip }
import ./ways

const style: Html = embed "handout.html"

table Phrase    | english: Str                     | japanese: Str {
  language_code | "en"                             | "ja"
  title         | "The way from the station"       | "駅からの道順"
  school        | "School"                         | "教室"
  underpass     | "underpass"                      | "地下道"
  dark_streets  | "Gray streets are dark at night" | "灰色の道は夜間暗い道です"
  any_time      | "Day and evening"                | "昼・夜共通"
  day           | "Daytime only. In the evening, use the evening card." | "昼間専用（夜は夜用の地図をご覧ください）"
  day_alone     | "Daytime only. Please don't use this exit in the evening." | "昼間専用（夜はこの出口を使わないでください）"
  evening       | "Evening"                        | "夜用"
}

fn Phrase.text(self, language: Language) -> Str {
  if language is :english { @english } else { @japanese }
}

// `hours` says when the card may be used.
data Card { exit: Exit, hours: Phrase, steps: List<Step> }

// A card is for the daytime only if, and only if, its route isn't fit for the evening.
spec fn has_right_hours(town: Town, card: Card) -> Bool {
  rules.is_way_to_goal(town, :day, :school, card.steps)
    and (card.hours is :day | :day_alone) != rules.is_fit_for_evening(town, card.steps)
}

fn cards_for(town: Town, at: Point, exit: Exit) -> List<Card> {
  claim every card in result {
    card.exit == exit
      and rules.is_route(town, :day, :school, at, exit.faces, card.steps)
      and has_right_hours(town, card)
  }

  // At each time of day, there's a card to use unless there's no way.
  claim result.any(card => card.hours is not :evening)
    or rules.has_no_way(town, :day, :school, at, exit.faces)
  claim result.any(card => card.hours is :evening | :any_time)
    or rules.has_no_way(town, :evening, :school, at, exit.faces)

  match ways.routes_from(town, at, exit.faces) {
    :any_time(steps) => [Card { exit, hours: :any_time, steps }]
    :day_alone(steps) => [Card { exit, hours: :day_alone, steps }]
    :separate(by_day, by_night) => [
      Card { exit, hours: :day, steps: by_day },
      Card { exit, hours: :evening, steps: by_night },
    ]
    :missing(_) => []
  }
}

fn heading(exit: Exit, language: Language) -> Text {
  if language is :english { english.exit_name(exit) } else { japanese.exit_name(exit) }
}

// Cards from different exits never share a heading.
spec fn have_own_headings(cards: [Card], language: Language) -> Bool {
  every card in cards {
    every other in cards {
      card.exit == other.exit or heading(card.exit, language) != heading(other.exit, language)
    }
  }
}

// Headings read alike if they differ only in case, in their runs of spaces, in characters that
// can't be seen, or in the width of their letters.
fn as_read(text: Str) -> Text {
  seen = unicode.split_where(text, c => unicode.is_default_ignorable(c)).join("")
  unicode.name_key(tidy_name(unicode.nfkc(seen)))
}

pub data SharedHeading { heading: Text }

fn refuse_shared_heading(cards: [Card], language: Language) {
  claim if succeeds { have_own_headings(cards, language) }

  var owners = Map<Text, Exit>()
  for i, card in cards {
    invariant every earlier in cards[..i] {
      owners.get(as_read(heading(earlier.exit, language))) == earlier.exit
    }

    text = heading(card.exit, language)
    if owners.get_or_insert(as_read(text), card.exit) != card.exit {
      fail SharedHeading { heading: tidy_name(text) }
    }
  }
}

pub data Handout {
  page: Html,
  card_count: Size,
  // The exits that have no card at all, and those that have none for the evening.
  without_way: List<Exit>,
  without_evening: List<Exit>,
}

pub fn make(sketch: Town, language: Language) -> Handout {
  claim before card_html(walked, _, _) { rules.is_as_walked(sketch, walked) }

  town = sketch.as_walked()
  var cards = List<Card>(), without_way = List<Exit>(), without_evening = List<Exit>()
  for (at, exit) in town.exits() {
    invariant every card in cards { has_right_hours(town, card) }

    own = cards_for(town, at, exit)
    if own.is_empty() { without_way.push(exit) }
    if own.any(card => card.hours is :day_alone) { without_evening.push(exit) }
    cards.append(own)
  }

  refuse_shared_heading(cards, language)
  page = page_html(town, cards, language)
  Handout { page, card_count: cards.size, without_way, without_evening }
}

fn page_html(town: Town, cards: [Card], language: Language) -> Html {
  proved require every card in cards { has_right_hours(town, card) }
  proved require have_own_headings(cards, language)

  sections = cards.map(card => card_html(town, card, language))
  """
    <!doctype html>
    <html lang='{Phrase.language_code.text(language)}'>
    <meta charset='utf-8'>
    <title>{Phrase.title.text(language)}</title>
    {style}
    {sections}
    </html>

    """
}

fn legend(card: Card, map: PocketMap, is_evening: Bool, language: Language) -> List<Html> {
  var entries: List<Text> = ["★ {Phrase.school.text(language)}"]
  for landmark in card.steps.filter_map(step => step.landmark) {
    name = if language is :english {
      english.shop_name(landmark.shop)
    } else {
      japanese.shop_name(landmark.shop)
    }

    entries.push_unique("{landmark.shop.kind.icon} {name}")
  }

  if map.shows_underpass {
    entries.push("{underpass_mark} {Phrase.underpass.text(language)}")
  }

  if is_evening { entries.push(Phrase.dark_streets.text(language)) }
  entries.map(entry => list_item(entry))
}

fn list_item(text: Str) -> Html { "<li>{text}</li>\n" }

fn card_html(town: Town, card: Card, language: Language) -> Html {
  proved require has_right_hours(town, card)

  is_evening = card.hours is :evening | :any_time
  map = pocket_svg.draw(town, Trip { exit: card.exit }, card.steps, is_evening)
  written = directions.write(town, Trip { exit: card.exit }, card.steps, language)
  """
    <section>
    <h2>{heading(card.exit, language)}</h2>
    <p class='hours'>{card.hours.text(language)}</p>
    {map.svg}
    <ul>{legend(card, map, is_evening, language)}</ul>
    <p>{written.opening}</p>
    <ol>{written.steps.map(line => list_item(line))}</ol>
    </section>

    """
}

// Says what the handout has and what it lacks.
pub fn Handout.summary(self) -> Text {
  var summary = @card_count.with_noun("card", "cards") + "."
  for (lack, exits) in [("No way", @without_way), ("No evening way", @without_evening)] {
    if not exits.is_empty() {
      summary.add(" {lack} from {exits.map(exit => english.exit_name(exit)).join(", ")}.")
    }
  }

  summary
}
