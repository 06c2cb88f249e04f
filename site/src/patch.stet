// A stencil while it's being cut. Each row is a word of bits, since the cutter tries thousands.
import ./picture { Picture, Square, side }

pub type Patch { rows: [u16; side] }

pub fn Patch.empty() -> Patch { Patch { rows: [0; side] } }

// Any part of the block that's past the wall's right or bottom edge is left out.
pub fn Patch.block(corner: Square, width: Int, height: Int) -> Patch {
  var patch = Patch.empty()
  for row in corner.row..min(corner.row + height, side) {
    for column in corner.column..min(corner.column + width, side) {
      patch.rows[row] |= u16(1) << column
    }
  }

  patch
}

pub fn Patch.picture(self) -> Picture {
  Picture.of(door => ((@rows[door / side] >> (door % side)) & 1) == 1)
}

pub fn Patch.flip(edit self, other: Patch) {
  for row in 0..side { @rows[row] ^= other.rows[row] }
}

fn ones(bits: u16) -> Int { bits.count_ones() }

pub fn Patch.size(self) -> Int { @rows.sum(ones) }

pub fn Patch.overlap(self, other: Patch) -> Int {
  var shared = 0
  for row in 0..side { shared += ones(@rows[row] & other.rows[row]) }

  shared
}

// The number of rows that it touches, or of columns if that's more.
pub fn Patch.span(self) -> Int {
  var columns: u16 = 0
  for bits in @rows { columns |= bits }

  max(ones(columns), @rows.count(bits => bits != 0))
}

// The rows above and below the wall are empty.
fn Patch.row(self, row: Int) -> u16 { @rows.get(row) else 0 }

// The corners of its outline. A point where two squares only touch diagonally counts as four.
pub fn Patch.corners(self) -> Int {
  var count = 0
  for row in 0..=side {
    bits = @row(row)
    edges = bits ^ @row(row - 1)
    pinches = edges & (edges << 1) & (bits ^ (bits << 1))
    count += ones(edges ^ (edges << 1)) + 4 * ones(pinches)
  }

  count
}

// How many parts it would fall into.
pub fn Patch.parts(self) -> Int {
  var rest = copy self, count = 0
  for row in 0..side {
    while rest.rows[row] != 0 {
      part = rest.part_starting_in(row)
      rest.flip(part)
      count += 1
    }
  }

  count
}

// Floods outward from the row's first square.
fn Patch.part_starting_in(self, top: Int) -> Patch {
  var part = Patch.empty(), has_grown = true
  part.rows[top] = @rows[top] & ~(@rows[top] - 1)
  while has_grown {
    has_grown = false
    for row in top..side {
      bits = part.rows[row]
      reached = bits | (bits << 1) | (bits >> 1) | part.row(row - 1) | part.row(row + 1)
      part.rows[row] = reached & @rows[row]
      if part.rows[row] != bits { has_grown = true }
    }
  }

  part
}
