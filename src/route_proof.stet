// Why the search in route.stet finds only sound routes, and finds one whenever there is one.
part of route

spec fn are_sound(town: Town, time: Time, goal: Goal, best: Map<Stance, Approach>) -> Bool {
  every stance, approach in best {
    rules.is_allowed(town, time, goal, approach.step.leg)
      and rules.is_true(town, goal, approach.step)
      and rules.leads_to(approach.step.leg, stance)
  }
}

spec fn has_end_of(best: Map<Stance, Approach>, leg: Leg) -> Bool {
  any stance, _ in best { rules.leads_to(leg, stance) }
}

// Wherever a leg may take her from `from`, some way there is known.
spec fn is_explored(
  town: Town,
  time: Time,
  goal: Goal,
  best: Map<Stance, Approach>,
  from: Stance,
) -> Bool {
  opaque
  every leg: Leg {
    if leg.start == from and rules.is_allowed(town, time, goal, leg) { has_end_of(best, leg) }
  }
}

spec fn is_waiting(queue: Heap<Waiting>, stance: Stance, approach: Approach) -> Bool {
  queue.items().has(Waiting { effort: approach.effort, stance })
}

// No stance is forgotten, and each one that has a new approach is queued.
spec fn has_grown(
  earlier_best: Map<Stance, Approach>,
  earlier_queue: Heap<Waiting>,
  best: Map<Stance, Approach>,
  queue: Heap<Waiting>,
) -> Bool {
  every stance, _ in earlier_best { best.has(stance) }
    and every waiting in earlier_queue.items() { queue.items().has(waiting) }
    and every stance, approach in best {
      earlier_best.get(stance) == approach or is_waiting(queue, stance, approach)
    }
}

// Each stance that has been reached is still in the queue, or else it has been explored and wasn't
// the goal's door.
spec fn misses_nothing(
  town: Town,
  time: Time,
  goal: Goal,
  best: Map<Stance, Approach>,
  queue: Heap<Waiting>,
) -> Bool {
  every stance, approach in best {
    is_waiting(queue, stance, approach)
      or is_explored(town, time, goal, best, stance) and not rules.faces_goal(town, goal, stance)
  }
}

// No leg leads out of these stances, and none of them is the goal's door.
spec fn lead_nowhere(town: Town, time: Time, goal: Goal, best: Map<Stance, Approach>) -> Bool {
  are_sound(town, time, goal, best) and every stance, _ in best {
    is_explored(town, time, goal, best, stance) and not rules.faces_goal(town, goal, stance)
  }
}

pub spec fn DeadEnds.hold_for(self, town: Town, time: Time, goal: Goal) -> Bool {
  lead_nowhere(town, time, goal, @reached)
}

spec fn has_set_off(
  town: Town,
  time: Time,
  goal: Goal,
  best: Map<Stance, Approach>,
  start: Point,
  faces: Heading,
) -> Bool {
  is_explored(town, time, goal, best, Stance { at: start, heading: faces, side: :left })
    and is_explored(town, time, goal, best, Stance { at: start, heading: faces, side: :right })
}

// This is how the search stands once the queue is empty.
spec fn is_exhausted(
  town: Town,
  time: Time,
  goal: Goal,
  best: Map<Stance, Approach>,
  start: Point,
  faces: Heading,
) -> Bool {
  has_set_off(town, time, goal, best, start, faces) and every stance, _ in best {
    is_explored(town, time, goal, best, stance) and not rules.faces_goal(town, goal, stance)
  }
}

// A walk never leaves the stances that were reached, and none of those is at the goal.
proof fn walks_stay_within(
  town: Town,
  time: Time,
  goal: Goal,
  best: Map<Stance, Approach>,
  start: Point,
  faces: Heading,
  legs: [Leg],
  i: Int,
) {
  require is_exhausted(town, time, goal, best, start, faces)
  require rules.is_walk(town, time, goal, start, faces, legs), 0 <= i < legs.size
  decreases i
  claim has_end_of(best, legs[i])
  claim not rules.ends_at_goal(town, goal, legs[i])

  if i > 0 {
    walks_stay_within(town, time, goal, best, start, faces, legs, i - 1)
  }

  prove is_explored(town, time, goal, best, legs[i].start)
}
