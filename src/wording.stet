// The one place that chooses between English and Japanese. The words are in each language's module.
import ./cards { Hours }
import ./cues { JustOutside }
import ./english
import ./geometry { Side }
import ./japanese
import ./legs { Marking }
import ./route { Step }
import ./shops { Shop }
import ./town { Exit }
import ./trips { Trip }

pub table Language | code: Str {
  english          | "en"
  japanese         | "ja"
}

// The page's title, and the entries of a legend that never vary.
pub type Caption = title | school | underpass | dark_streets

pub fn Language.opening(self, trip: Trip) -> Text {
  match self {
    :english => english.opening(trip)
    :japanese => japanese.opening(trip)
  }
}

pub fn Language.sentence(
  self,
  trip: Trip,
  step: Step,
  marking: Marking,
  outside: JustOutside,
) -> Text {
  match self {
    :english => english.sentence(trip, step, marking, outside)
    :japanese => japanese.sentence(trip, step, marking, outside)
  }
}

// Ends a line with the side of the main road to keep to next, if there is one.
pub fn Language.with_side(self, line: Str, side: Side?) -> Text {
  known = side else return line
  match self {
    :english => line + english.keep_to(known)
    :japanese => line + japanese.keep_to(known)
  }
}

pub fn Language.exit_name(self, exit: Exit) -> Text {
  match self {
    :english => english.exit_name(exit)
    :japanese => japanese.exit_name(exit)
  }
}

pub fn Language.shop_name(self, shop: Shop) -> Text {
  match self {
    :english => english.shop_name(shop)
    :japanese => japanese.shop_name(shop)
  }
}

pub fn Language.heading(self, trip: Trip) -> Text {
  match self {
    :english => english.heading(trip)
    :japanese => japanese.heading(trip)
  }
}

// Says when a card may be used, and names any exit to use in its place.
pub fn Language.hours_line(self, hours: Hours, substitute: Exit?) -> Text {
  match self {
    :english => english.hours_line(hours, substitute)
    :japanese => japanese.hours_line(hours, substitute)
  }
}

pub fn Language.caption(self, caption: Caption) -> Str {
  match self {
    :english => english.caption(caption)
    :japanese => japanese.caption(caption)
  }
}
