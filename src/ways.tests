import ./random_towns { random_town }

test "an exit has separate routes only where the evening's is harder than the day's" (seed: u64) {
  town = random_town(seed)
  for (at, exit) in town.exits() {
    routes = routes_from(town, at, exit.faces)
    match (
      route.find(town, :day, :school, at, exit.faces),
      route.find(town, :evening, :school, at, exit.faces),
    ) {
      (none, _) => expect routes is :missing(_)
      (some(by_day), none) => expect routes == :day_alone(by_day)
      (some(by_day), some(by_night)) => {
        least_effort = route.total_effort(town, by_day)
        if route.total_effort(town, by_night) > least_effort {
          expect routes == :separate(by_day, by_night)
        } else {
          expect routes is :any_time(steps) and route.total_effort(town, steps) == least_effort
        }
      }
    }
  }
}
