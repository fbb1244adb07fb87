// Finds the ways for a town's first exit, which is the only one in most tests' pictures.
import ./legs { Time }
import ./route { Step }
import ./town { Exit, Town }
import ./ways

pub fn of(town: Town) -> Exit { town.exits()[0].1 }

pub fn find_route_to_school(town: Town, time: Time) -> List<Step>? {
  (at, exit) = town.exits()[0]
  route.find(town, time, :school, at, exit.faces)
}

pub fn route_to_school(town: Town, time: Time) -> List<Step> {
  find_route_to_school(town, time) else panic("there's no way to the school")
}

pub fn route_home(town: Town) -> List<Step> {
  ways.route_home(town, of(town)) else panic("there's no way home")
}
