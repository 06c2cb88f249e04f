// Where a pointer is, in relation to the wall.
import ./picture { Square, side }

// It's measured in doors, from the wall's top left corner.
pub data Point { x: F64 = 0.0, y: F64 = 0.0 }

pub fn Point.minus(self, other: Point) -> Point { Point { x: @x - other.x, y: @y - other.y } }

// The square that it's in.
pub fn Point.square(self) -> Square { Square { column: whole(@x.floor()), row: whole(@y.floor()) } }

// The square whose top left corner is nearest to it.
pub fn Point.nearest_corner(self) -> Square {
  Square { column: whole(@x.round()), row: whole(@y.round()) }
}

fn whole(number: F64) -> Int { number.to_int_clamped(-side, 2 * side) }
