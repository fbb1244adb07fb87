// Places and directions on the sketch. North is up, so x grows eastward and y southward.
import json { Json }

pub data Point { x: Int, y: Int }

pub type Heading = north | east | south | west

pub Heading is Json

pub fn Point.step(self, heading: Heading, squares: Int = 1) -> Point {
  match heading {
    :north => Point { x: @x, y: @y - squares }
    :east => Point { x: @x + squares, y: @y }
    :south => Point { x: @x, y: @y + squares }
    :west => Point { x: @x - squares, y: @y }
  }
}

// Returns the squares across plus the squares down.
pub fn Point.distance(self, other: Point) -> Int { (@x - other.x).abs() + (@y - other.y).abs() }

pub type Turn = straight | left | right | back

pub table turned(heading: Heading, turn: Turn) -> Heading {
  :north | :straight => :north
  :north | :left     => :west
  :north | :right    => :east
  :north | :back     => :south
  :east  | :straight => :east
  :east  | :left     => :north
  :east  | :right    => :south
  :east  | :back     => :west
  :south | :straight => :south
  :south | :left     => :east
  :south | :right    => :west
  :south | :back     => :north
  :west  | :straight => :west
  :west  | :left     => :south
  :west  | :right    => :north
  :west  | :back     => :east
}

// A side as the walker sees it.
pub table Side | rightward: Int {
  left         | -1
  right        | 1
}

// A quarter of a square, as it's seen by someone who's coming into the square. They're in clockwise
// order, and the columns say which way each lies from the middle.
pub table Quarter | ahead: Int | rightward: Int {
  back_left       | -1         | -1
  front_left      | 1          | -1
  front_right     | 1          | 1
  back_right      | -1         | 1
}

pub fn Quarter.clockwise(self, quarters: Int) -> Quarter {
  Quarter.all[(Int(self) + quarters).floor_mod(4)]
}

// Returns how many quarters clockwise the other one is, from 0 to 3. The search calls this for
// every leg that it tries, and the mask is quicker than `floor_mod(4)`.
pub fn Quarter.clockwise_to(self, other: Quarter) -> Int { (Int(other) - Int(self)) & 3 }
