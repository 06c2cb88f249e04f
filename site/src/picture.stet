// The wall of lockers, and which of its doors are open.

pub const side = 10
pub const door_count = side * side

// A square of the grid, which may be off the wall. Rows count downward.
pub data Square { column: Int, row: Int }

// Doors are numbered in reading order.
pub type Door = Int where 0 <= it < door_count

pub fn square_of(door: Door) -> Square { Square { column: door % side, row: door / side } }

pub fn Square.is_on_wall(self) -> Bool { 0 <= @column < side and 0 <= @row < side }

pub fn Square.door(self) -> Door? {
  claim (result is none) == not @is_on_wall()
  claim if result is some(door) { square_of(door) == self }

  if @is_on_wall() { @row * side + @column } else { none }
}

// A set of doors: the open ones, or those that a stencil covers.
pub type Picture { doors: List<Bool> }
  claim @doors.size == door_count

pub fn Picture.of(has: pure fn(Door) -> Bool) -> Picture {
  // With `List.filled_by`, the prover loses the list's size when it proves `next_hint`.
  var doors = List.filled(door_count, false)
  for door in 0..door_count { doors[door] = has(door) }

  Picture { doors }
}

pub fn Picture.blank() -> Picture { Picture.of(_ => false) }

// Reads rows of text from the wall's top left corner. Anything but a dot is an open door.
pub fn Picture.drawn(rows: [Str]) -> Picture {
  var picture = Picture.blank()
  for door in 0..door_count {
    line = rows.get(door / side) else break
    if line.bytes.get(door % side) is some(mark) and mark != '.' { picture.flip(door) }
  }

  picture
}

pub fn Picture.has(self, door: Door) -> Bool { @doors[door] }

pub fn Picture.has_square(self, square: Square) -> Bool {
  square.door() is some(door) and @has(door)
}

pub fn Picture.size(self) -> Int { @doors.count(is_open => is_open) }

pub fn Picture.is_blank(self) -> Bool {
  claim result == every door in 0..door_count { not @has(door) }

  not @doors.has(true)
}

pub fn Picture.squares(self) -> List<Square> {
  claim every square in result { square.is_on_wall() }
  claim every door in 0..door_count { result.has(square_of(door)) == @has(door) }

  var squares = List<Square>()
  for door in 0..door_count {
    if @has(door) { squares.push(square_of(door)) }
  }

  squares
}

pub fn Picture.flip(edit self, door: Door) { @doors[door] = not @doors[door] }

// Flips each door that's in `other`. The result is also where the two pictures differ.
pub fn Picture.flipped_by(self, other: Picture) -> Picture {
  claim every door in 0..door_count { result.has(door) == (@has(door) != other.has(door)) }

  Picture.of(door => @has(door) != other.has(door))
}
