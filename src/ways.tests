import ./legs
import ./random_towns { random_town }

test "an exit has separate routes only where the evening's is harder, or crosses back" (seed: u64) {
  town = random_town(seed)
  for (at, exit) in town.exits() {
    routes = routes_from(town, at, exit.faces)
    match (
      route.find(town, :day, :school, at, exit.faces),
      route.find(town, :evening, :school, at, exit.faces),
    ) {
      (none, _) => expect routes is :missing(_)
      (some(by_day), none) => expect routes == :day_alone(by_day)
      (some(by_day), some(by_night)) => {
        least_effort = total_effort(town, by_day)
        is_day_route_fit = by_day.all(step => {
          legs.legs_from(town, :evening, :school, step.leg.start).has(step.leg)
        })

        if is_day_route_fit {
          expect routes == :any_time(by_day)
        } else if total_effort(town, by_night) > least_effort
            or route.crosses_back(town, :day, by_night) {
          expect routes == :separate(by_day, by_night)
        } else {
          expect routes == :any_time(by_night)
        }
      }
    }
  }
}
