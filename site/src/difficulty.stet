// A puzzle is graded by how much of its stencils' outlines cancels in the known solution.
import ./edges { Edge, edges, outline_length, runs_along }
import ./picture { Picture, Square, door_count }
import ./stencil { Stencil }
import ./wall { layers_over, open_doors }

// Outlines cancel in pairs, just as doors do. So the picture's outline is exactly what's left of
// the stencils' outlines, and the rest of their length has cancelled.
pub proof fn outlines_cancel_in_pairs(a: Picture, b: Picture, before: Square, after: Square) {
  spec edge = Edge { before, after }
  claim edge.borders(a.flipped_by(b)) == (edge.borders(a) != edge.borders(b))
}

spec fn outlines_along(edge: Edge, stencils: [Stencil]) -> Int {
  stencils.count(stencil => runs_along(stencil, edge))
}

// Both are counted in sides of a door.
pub data Outlines { total: Int, cancelled: Int }

pub fn Outlines.of(solution: [Stencil]) -> Outlines {
  // Along each edge, the outlines cancel two at a time, and only an odd one is left.
  claim result.total == edges.sum(edge => outlines_along(edge, solution))
  claim result.cancelled == edges.sum(edge => 2 * (outlines_along(edge, solution) / 2))
  claim 0 <= result.cancelled <= result.total

  total = solution.sum(stencil => outline_length(stencil.footprint()))
  picture = open_doors(solution)
  proof lengths_add_up(solution)
  proof odd_outlines_are_left(solution, picture)
  Outlines { total, cancelled: total - outline_length(picture) }
}

// Adding up stencil by stencil gives the same length as adding up edge by edge.
proof fn lengths_add_up(stencils: [Stencil]) {
  claim stencils.sum(stencil => edges.count(edge => runs_along(stencil, edge)))
    == edges.sum(edge => outlines_along(edge, stencils))

  sum_by_rows_or_columns(
    stencils,
    edges,
    (stencil, edge) => Int(runs_along(stencil, edge)),
    stencil => edges.count(edge => runs_along(stencil, edge)),
    edge => outlines_along(edge, stencils),
  )
}

// The picture has an outline just where the stencils have an odd number.
proof fn odd_outlines_are_left(stencils: [Stencil], picture: Picture) {
  require every door in 0..door_count {
    picture.has(door) == (layers_over(stencils, door) % 2 == 1)
  }

  claim every edge in edges {
    edge.borders(picture) == (outlines_along(edge, stencils) % 2 == 1)
  } by {
    parity_along(edge, stencils)
  }
}

proof fn parity_along(edge: Edge, stencils: [Stencil]) {
  claim outlines_along(edge, stencils) % 2
    == (
      stencils.count(stencil => stencil.squares().has(edge.before))
        + stencils.count(stencil => stencil.squares().has(edge.after))
    ) % 2

  if stencils.size > 0 { parity_along(edge, stencils[..stencils.size - 1]) }
}

// It's rounded down.
pub fn Outlines.percent_cancelled(self) -> Int {
  claim if @total > 0 and @cancelled >= 0 {
    result * @total <= @cancelled * 100 < (result + 1) * @total
  }

  if @total == 0 { 0 } else { @cancelled * 100 / @total }
}

pub table Grade | title: Str  | least_percent: Int {
  freshman      | "Freshman"  | 0
  sophomore     | "Sophomore" | 30
  junior        | "Junior"    | 45
  senior        | "Senior"    | 60
}

pub fn Outlines.grade(self) -> Grade {
  // A puzzle is at least of a grade exactly when that grade's share has cancelled.
  claim if @total > 0 and @cancelled >= 0 {
    every grade: Grade {
      (Int(result) >= Int(grade)) == (@cancelled * 100 >= grade.least_percent * @total)
    }
  }

  match @percent_cancelled() {
    percent if percent >= Grade.senior.least_percent => :senior
    percent if percent >= Grade.junior.least_percent => :junior
    percent if percent >= Grade.sophomore.least_percent => :sophomore
    else => :freshman
  }
}

// The rule from end to end, with README.md's shares and not the table's.
pub proof fn grade_follows_the_outlines(solution: [Stencil]) {
  spec total = edges.sum(edge => outlines_along(edge, solution))
  spec cancelled = edges.sum(edge => 2 * (outlines_along(edge, solution) / 2))

  require total > 0

  claim Outlines.of(solution).grade()
    == if cancelled * 100 >= 60 * total {
      Grade.senior
    } else if cancelled * 100 >= 45 * total {
      :junior
    } else if cancelled * 100 >= 30 * total {
      :sophomore
    } else {
      :freshman
    }
}
