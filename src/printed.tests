// Reads the cards back from a handout's page, as a parent would see them.
import ./directions { Directions }
import ./handout { Handout }

pub data PrintedCard { heading: Text, hours: Text, directions: Directions, html: Text }

fn between(html: Str, start: Str, end: Str) -> Text {
  (_, some(rest)) = html.cut_text(start) else panic("the card lacks a part")
  rest.cut_text(end).0.replace("&#39;", "'")
}

pub fn read_cards(handout: Handout) -> List<PrintedCard> { read_page(handout.page.text()) }

pub fn read_page(page: Str) -> List<PrintedCard> {
  page.split_text("<section>").list()[1..].map(html => PrintedCard {
    heading: between(html, "<h2>", "</h2>"),
    hours: between(html, "<p class='hours'>", "</p>"),
    directions: Directions {
      opening: between(html, "<p>", "</p>"),
      steps: between(html, "<ol>", "</ol>").lines().map(item => between(item, "<li>", "</li>")),
    },
    html,
  })
}

pub fn PrintedCard.is_home(self) -> Bool {
  ["Leave the school", "教室を出て"].any(start => @directions.opening.starts_with(start))
}

pub fn cards_to_school(handout: Handout) -> List<PrintedCard> {
  read_cards(handout).filter(card => not card.is_home())
}
