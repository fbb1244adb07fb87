// Writes the page to print. It has cards to cut out, each with a pocket map and its directions.
import markup
import ./cards { Card, has_cards_both_ways, has_right_hours, have_own_headings }
import ./directions
import ./pocket_svg { PocketMap }
import ./symbols { draw_exit, school_mark, underpass_mark }
import ./town { Exit, Town }
import ./wording { Language }

const doctype: Html = "<!doctype html>"
const style: Html = embed "handout.html"

// Returns whether a file begins as a handout does. So do many other web pages.
pub fn begins_like_handout(contents: [u8]) -> Bool { contents.starts_with(doctype.text()) }

pub fn page_html(town: Town, cards: [Card], language: Language) -> Html {
  proved require every card in cards { has_right_hours(town, card) }
  proved require have_own_headings(cards, language)

  // Nobody is sent to another exit without evening cards for it, both there and home.
  proved require every card in cards {
    if card.substitute is some(other) { has_cards_both_ways(cards, other) }
  }

  sections = cards.map(card => card_html(town, card, language))
  """
    {doctype}
    <html lang='{language.code}'>
    <meta charset='utf-8'>
    <title>{language.caption(:title)}</title>
    {style}
    {sections}
    </html>

    """
}

fn legend(card: Card, map: PocketMap, is_evening: Bool, language: Language) -> List<Html> {
  var entries: List<Text> = ["{school_mark} {language.caption(:school)}"]
  landmarks = card.steps.filter_map(step => step.landmark?.shop)
  police_boxes = card.steps.filter_map(step => step.police_box?.shop)
  for shop in landmarks + police_boxes {
    entries.push_unique("{shop.kind.icon} {language.shop_name(shop)}")
  }

  if map.shows_underpass {
    entries.push("{underpass_mark} {language.caption(:underpass)}")
  }

  if is_evening { entries.push(language.caption(:dark_streets)) }
  var items = entries.map(entry => list_item(entry))
  if card.trip.is_home { items.insert(1, exit_entry(card.trip.exit, language)) }
  items
}

fn exit_entry(exit: Exit, language: Language) -> Html {
  "<li>{draw_exit(exit)} {language.exit_name(exit)}</li>\n"
}

fn list_item(text: Str) -> Html { "<li>{text}</li>\n" }

pub fn card_html(town: Town, card: Card, language: Language) -> Html {
  proved require has_right_hours(town, card)

  is_evening = card.hours is :evening | :any_time
  map = pocket_svg.draw(town, card.trip, card.steps, is_evening)
  written = directions.write(town, card.trip, card.steps, language)
  """
    <section>
    <h2>{language.heading(card.trip)}</h2>
    <p class='hours'>{language.hours_line(card.hours, card.substitute)}</p>
    {map.svg}
    <ul>{legend(card, map, is_evening, language)}</ul>
    <p>{written.opening}</p>
    <ol>{written.steps.map(line => list_item(line))}</ol>
    </section>

    """
}
