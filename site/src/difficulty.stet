// A puzzle is graded by how much of its stencils' outlines cancels in the known solution.
import ./picture { Picture, Square, side }
import ./stencil { Stencil }
import ./wall { open_doors }

// The side of a door, named by the squares that it separates.
data Edge { before: Square, after: Square }

const edges = all_edges()

// These include the rim of the wall, where one of the squares is off it.
fn all_edges() -> List<Edge> {
  var found = List<Edge>()
  for along in 0..side {
    for across in 0..=side {
      right = Square { column: across, row: along }
      found.push(Edge { before: Square { ..right, column: across - 1 }, after: right })
      below = Square { column: along, row: across }
      found.push(Edge { before: Square { ..below, row: across - 1 }, after: below })
    }
  }

  found
}

fn Edge.borders(self, picture: Picture) -> Bool {
  picture.has_square(@before) != picture.has_square(@after)
}

fn outline_length(picture: Picture) -> Size { edges.count(edge => edge.borders(picture)) }

// Outlines cancel in pairs, just as doors do. So the picture's outline is exactly what's left of
// the stencils' outlines, and the rest of their length has cancelled.
pub proof fn outlines_cancel_in_pairs(a: Picture, b: Picture, before: Square, after: Square) {
  spec edge = Edge { before, after }
  claim edge.borders(a.flipped_by(b)) == (edge.borders(a) != edge.borders(b))
}

// Both are counted in sides of a door.
pub data Outlines { total: Int, cancelled: Int }

pub fn Outlines.of(solution: [Stencil]) -> Outlines {
  total = solution.sum(stencil => outline_length(stencil.footprint()))
  Outlines { total, cancelled: total - outline_length(open_doors(solution)) }
}

// It's rounded down.
pub fn Outlines.percent_cancelled(self) -> Int {
  if @total == 0 { 0 } else { @cancelled * 100 / @total }
}

pub table Grade | title: Str  | least_percent: Int {
  freshman      | "Freshman"  | 0
  sophomore     | "Sophomore" | 30
  junior        | "Junior"    | 45
  senior        | "Senior"    | 60
}

pub fn Outlines.grade(self) -> Grade {
  // A puzzle is at least of a grade exactly when that grade's share has cancelled.
  claim if @total > 0 and @cancelled >= 0 {
    every grade: Grade {
      (Int(result) >= Int(grade)) == (@cancelled * 100 >= grade.least_percent * @total)
    }
  }

  match @percent_cancelled() {
    percent if percent >= Grade.senior.least_percent => :senior
    percent if percent >= Grade.junior.least_percent => :junior
    percent if percent >= Grade.sophomore.least_percent => :sophomore
    else => :freshman
  }
}
