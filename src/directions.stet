// Writes a route out, to be read over the phone or printed.
import ./english
import ./maneuvers { side_to_keep }
import ./route { Step }
import ./town { Exit, Town }

// There's one line in `steps` for each step of the route.
pub data Directions { opening: Text, steps: List<Text> }

pub fn write(town: Town, exit: Exit, steps: [Step]) -> Directions {
  var lines = [english.opening(exit)]
    + steps.map(step => english.sentence(step, step.leg.is_at_crossing(town)))

  // She needs to know her side of the road before she sets off along it.
  for i, step in steps {
    if side_to_keep(town, step.leg) is some(side) { lines[i].add(english.keep_to(side)) }
  }

  Directions { opening: lines[0], steps: copy lines[1..] }
}
