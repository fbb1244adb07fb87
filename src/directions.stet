// Writes a route out, to be read over the phone or printed.
import ./english
import ./geometry { Side }
import ./japanese
import ./maneuvers { side_to_keep }
import ./route { Step }
import ./town { Exit, Town }

pub type Language = english | japanese

// There's one line in `steps` for each step of the route.
pub data Directions { opening: Text, steps: List<Text> }

fn Language.opening(self, exit: Exit) -> Text {
  match self {
    :english => english.opening(exit)
    :japanese => japanese.opening(exit)
  }
}

fn Language.sentence(self, step: Step, is_marked: Bool) -> Text {
  match self {
    :english => english.sentence(step, is_marked)
    :japanese => japanese.sentence(step, is_marked)
  }
}

fn Language.keep_to(self, side: Side) -> Text {
  match self {
    :english => english.keep_to(side)
    :japanese => japanese.keep_to(side)
  }
}

pub fn write(town: Town, exit: Exit, steps: [Step], language: Language) -> Directions {
  var lines: List<Text> = [language.opening(exit)]
  for i, step in steps {
    // She needs to know her side of the road before she sets off along it.
    if side_to_keep(town, step.leg) is some(side) { lines[i].add(language.keep_to(side)) }
    lines.push(language.sentence(step, step.leg.is_at_crossing(town)))
  }

  Directions { opening: lines[0], steps: copy lines[1..] }
}
