// SVG paths for sets of squares. A square is `unit` wide.
import ./edges { Edge }
import ./picture { Square }

pub const unit = 100

pub fn fill(squares: [Square]) -> Text {
  squares.map(it => "M{it.column * unit} {it.row * unit}h{unit}v{unit}h-{unit}z").join("")
}

// A line along each of the edges, between the doors.
pub fn lines(sides: [Edge]) -> Text {
  sides
    .map(edge => {
      direction = if edge.before.row == edge.after.row { "v" } else { "h" }
      "M{edge.after.column * unit} {edge.after.row * unit}{direction}{unit}"
    })
    .join("")
}

// A line that runs `inset` inside the edge of the squares, with a segment for each exposed side.
pub fn outline(squares: [Square], inset: Int) -> Text {
  var path = ""
  for square in squares {
    for outward in directions {
      if squares.has(step(square, outward)) { continue }
      start = line_end(squares, square, outward, (outward.1, -outward.0), inset)
      end = line_end(squares, square, outward, (-outward.1, outward.0), inset)
      path.add("M{start}L{end}")
    }
  }

  path
}

type Direction = (Int, Int)

const directions: List<Direction> = [(0, -1), (1, 0), (0, 1), (-1, 0)]

fn step(square: Square, direction: Direction) -> Square {
  Square { column: square.column + direction.0, row: square.row + direction.1 }
}

// A side's line stops short at an outer corner, and runs on at an inner one.
fn line_end(
  squares: [Square],
  square: Square,
  outward: Direction,
  along: Direction,
  inset: Int,
) -> Text {
  half = unit / 2
  next = step(square, along)
  reach = match (squares.has(next), squares.has(step(next, outward))) {
    (false, _) => half - inset
    (true, false) => half
    (true, true) => half + inset
  }

  x = square.column * unit + half + outward.0 * (half - inset) + along.0 * reach
  y = square.row * unit + half + outward.1 * (half - inset) + along.1 * reach
  "{x} {y}"
}
