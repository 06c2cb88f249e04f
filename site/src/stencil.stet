// A stencil, which can be moved and turned but can never leave the wall.
import json { Json }
import ./picture { Door, Picture, Square, door_count, side, square_of }

pub type Span = Int where 1 <= it <= side

// Quarter turns, clockwise.
pub type Turns = Int where 0 <= it <= 3

// A stencil's squares as it was cut, measured from the corner of the box around them.
pub type Shape {
  pub readonly width: Span,
  pub readonly height: Span,
  pub readonly squares: List<Square>,
}
  claim not @squares.is_empty()
  claim every square in @squares { 0 <= square.column < @width and 0 <= square.row < @height }
  // Its box has no empty margin, which would keep it from reaching an edge of the wall.
  claim fills_its_box(self)

// How a stencil is turned, and where the top left corner of its box then is.
pub data Pose { turns: Turns = 0, column: Int = 0, row: Int = 0 }
Pose is Json

pub fn Pose.shifted(self, across: Int, down: Int) -> Pose {
  Pose { ..self, column: @column + across, row: @row + down }
}

pub fn Shape.width_after(self, turns: Turns) -> Span {
  if turns % 2 == 0 { @width } else { @height }
}

pub fn Shape.height_after(self, turns: Turns) -> Span {
  if turns % 2 == 0 { @height } else { @width }
}

pub spec fn fits(shape: Shape, pose: Pose) -> Bool {
  0 <= pose.column <= side - shape.width_after(pose.turns)
    and 0 <= pose.row <= side - shape.height_after(pose.turns)
}

pub type Stencil { pub readonly shape: Shape, pub readonly pose: Pose }
  claim fits(@shape, @pose)

// The stencil that covers just these doors, or none if there aren't any.
pub fn Stencil.covering(doors: Picture) -> Stencil? {
  claim (result is none) == doors.is_blank()
  claim if result is some(stencil) {
    every door in 0..door_count { stencil.covers(door) == doors.has(door) }
  }

  claim if result is some(stencil) { stencil.pose.turns == 0 }

  squares = doors.squares()
  columns = squares.map(square => square.column)
  rows = squares.map(square => square.row)
  (left, right) = (try columns.min(), try columns.max())
  (top, bottom) = (try rows.min(), try rows.max())
  shape = Shape {
    width: right - left + 1,
    height: bottom - top + 1,
    squares: squares.map(square => Square { column: square.column - left, row: square.row - top }),
  }

  Stencil { shape, pose: Pose { column: left, row: top } }
}

spec fn fills_its_box(shape: Shape) -> Bool {
  shape.squares.any(square => square.column == 0)
    and shape.squares.any(square => square.column == shape.width - 1)
    and shape.squares.any(square => square.row == 0)
    and shape.squares.any(square => square.row == shape.height - 1)
}

pub fn Stencil.width(self) -> Span { @shape.width_after(@pose.turns) }
pub fn Stencil.height(self) -> Span { @shape.height_after(@pose.turns) }

// A pose that would hang over an edge is pushed back onto the wall.
pub fn Stencil.posed(self, pose: Pose) -> Stencil {
  claim result.shape == @shape and result.pose.turns == pose.turns
  claim if fits(@shape, pose) { result.pose == pose }

  // It's pushed no further than it has to be.
  claim every other: Pose {
    if other.turns == pose.turns and fits(@shape, other) {
      (result.pose.column - pose.column).abs() <= (other.column - pose.column).abs()
        and (result.pose.row - pose.row).abs() <= (other.row - pose.row).abs()
    }
  }

  column = pose.column.clamp(0, side - @shape.width_after(pose.turns))
  row = pose.row.clamp(0, side - @shape.height_after(pose.turns))
  Stencil { shape: copy @shape, pose: Pose { turns: pose.turns, column, row } }
}

// Whether it can go that far without being pushed back from an edge.
pub fn Stencil.has_room(self, across: Int, down: Int) -> Bool {
  claim result == stays_on_wall(self, across, down)

  pose = @pose.shifted(across, down)
  @posed(pose).pose == pose
}

pub spec fn stays_on_wall(stencil: Stencil, across: Int, down: Int) -> Bool {
  every square in stencil.squares() {
    0 <= square.column + across < side and 0 <= square.row + down < side
  }
}

// Turns it about its middle. Halves round toward zero, so that repeated turns don't drift.
pub fn Stencil.turned(self) -> Stencil {
  claim result.shape == @shape and result.pose.turns == (@pose.turns + 1) % 4

  shift = (@width() - @height()) / 2
  @posed(Pose {
    turns: (@pose.turns + 1) % 4,
    column: @pose.column + shift,
    row: @pose.row - shift,
  })
}

// Where one of the shape's squares lands.
fn Stencil.landing(self, square: Square) -> Square {
  (from_right, from_bottom) = (@shape.width - 1 - square.column, @shape.height - 1 - square.row)
  (across, down) = match @pose.turns {
    0 => (square.column, square.row)
    1 => (from_bottom, square.column)
    2 => (from_right, from_bottom)
    else => (square.row, from_right)
  }

  Square { column: @pose.column + across, row: @pose.row + down }
}

// A stencil is rigid: any two of its squares land as far apart as they were cut.
pub proof fn keeps_its_shape(stencil: Stencil, a: Square, b: Square) {
  require stencil.shape.squares.has(a) and stencil.shape.squares.has(b)
  claim (stencil.landing(a) == stencil.landing(b)) == (a == b)
  claim steps_between(stencil.landing(a), stencil.landing(b)) == steps_between(a, b)
}

// A turn is a quarter clockwise, and never a mirror image: what was to the right of a square is
// then below it, and what was below it is then to its left.
pub proof fn turns_clockwise(stencil: Stencil, a: Size, b: Size) {
  require a < stencil.shape.squares.size and b < stencil.shape.squares.size

  spec before = stencil.squares()
  spec after = stencil.turned().squares()
  claim after[b].row - after[a].row == before[b].column - before[a].column
  claim after[a].column - after[b].column == before[b].row - before[a].row
}

spec fn steps_between(a: Square, b: Square) -> Int {
  (a.column - b.column).abs() + (a.row - b.row).abs()
}

pub fn Stencil.squares(self) -> List<Square> {
  // The whole stencil is there, and all of it is on the wall.
  claim result.size == @shape.squares.size
  claim every square in result { 0 <= square.column < 10 and 0 <= square.row < 10 }

  @shape.squares.map(square => @landing(square))
}

pub fn Stencil.covers(self, door: Door) -> Bool { @squares().has(square_of(door)) }

// The doors that it covers.
pub fn Stencil.footprint(self) -> Picture {
  claim every door in 0..door_count { result.has(door) == @covers(door) }

  squares = @squares()
  Picture.of(door => squares.has(square_of(door)))
}
