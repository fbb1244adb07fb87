import ./drawn_cards { draw_cards }
import ./legs { Time }
import ./random_towns { random_town }

test "each long leg has an arrowhead on the line, pointing on toward the goal" (
  seed: u64,
  time: Time,
) {
  for card in draw_cards(random_town(seed), time, is_home: each(false, true)) {
    arrows = card.map.all(:arrowhead).filter_map(shape => shape.arrow())
    expect arrows.size == card.steps.count(step => step.leg.length >= 3)
    expect arrows.all(arrow => card.ways_through(arrow.tip).has(arrow.way))
  }
}
