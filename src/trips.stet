// What a card or the screen gives directions for.
import ./legs { Goal }
import ./town { Exit }

// A trip is from the exit to the school, or else home from the school to the exit.
pub data Trip { exit: Exit, is_home: Bool = false }

pub fn Trip.goal(self) -> Goal {
  if @is_home { :exit(@exit.number) } else { :school }
}
