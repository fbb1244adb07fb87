// Writes a route out, to be read over the phone or printed.
import ./cues { just_outside }
import ./english
import ./geometry { Side }
import ./japanese
import ./legs { Goal }
import ./maneuvers { side_to_keep }
import ./route { Step }
import ./rules
import ./town { Town }
import ./trips { Trip }
import ./wording { Language }

// There's one line in `steps` for each step of the route.
pub data Directions { opening: Text, steps: List<Text> }

spec fn side_for(town: Town, steps: [Step], i: Int) -> Side? {
  rules.side_to_tell(town, (try steps.get(i)).leg)
}

// She needs to know her side of the road before she sets off along it, so each step's side ends the
// line before it.
pub fn write(town: Town, trip: Trip, steps: [Step], language: Language) -> Directions {
  claim result.opening == language.with_side(language.opening(trip), side_for(town, steps, 0))
  claim result.steps.size == steps.size
  claim every i, step in steps {
    result.steps[i] == language.with_side(
      language.sentence(
        trip,
        step,
        rules.marking_at_end(town, step.leg),
        rules.what_is_outside(town, trip.goal(), step.leg, step.cue, steps.get(i - 1)?.cue.feature),
      ),
      side_for(town, steps, i + 1),
    )
  }

  sides = steps.map(step => side_to_keep(town, step.leg))
  var lines = List<Text>()
  for i, step in steps {
    previous = steps.get(i - 1)?.cue.feature
    outside = just_outside(town, trip.goal(), step.leg, step.cue, previous)
    sentence = language.sentence(trip, step, step.leg.marking(town), outside)
    lines.push(language.with_side(sentence, sides.get(i + 1) else none))
  }

  Directions {
    opening: language.with_side(language.opening(trip), sides.first() else none),
    steps: lines,
  }
}

// In both languages, she's sent to a crossing just where one is marked, and to an underpass just
// where there is one. She's warned wherever there's neither, so an evening walker is never asked to
// cross with care.
pub proof fn walkers_are_told_what_is_there(town: Town, goal: Goal, step: Step) {
  require rules.is_true(town, goal, step)

  spec end = rules.seen(town, step.leg.start, step.leg.length, 0)
  spec has_crossing = end is :street(street) and street.has_crossing
  spec has_underpass = end is :street(street) and street.has_underpass
  spec in_english = english.crossing_manner(step, rules.marking_at_end(town, step.leg))
  spec in_japanese = japanese.crossing_manner(rules.marking_at_end(town, step.leg))
  claim if has_crossing {
    (in_english == "at the marked crossing"
        or in_english == "there" and step.cue.feature is :crossing)
      and in_japanese == "横断歩道で"
      and step.cue.feature is not :underpass
  }

  claim if has_underpass {
    in_english == "by the underpass"
      and in_japanese == "地下道で"
      and step.cue.feature is not :crossing
  }

  claim has_crossing
    or has_underpass
    or in_english == "with care" and in_japanese == "車に気をつけて"
  claim if rules.is_safe(town, :evening, step.leg) and step.leg.crossing is not :nothing {
    in_english != "with care" and in_japanese != "車に気をつけて"
  }
}
