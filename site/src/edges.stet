// The sides of the doors, along which outlines run.
import ./picture { Picture, Square, side }
import ./stencil { Stencil }

// The side of a door, named by the squares that it separates.
pub data Edge { before: Square, after: Square }

pub const edges = all_edges()

// These include the rim of the wall, where one of the squares is off it.
fn all_edges() -> List<Edge> {
  var found = List<Edge>()
  for along in 0..side {
    for across in 0..=side {
      right = Square { column: across, row: along }
      found.push(Edge { before: Square { ..right, column: across - 1 }, after: right })
      below = Square { column: along, row: across }
      found.push(Edge { before: Square { ..below, row: across - 1 }, after: below })
    }
  }

  found
}

pub fn Edge.borders(self, picture: Picture) -> Bool {
  picture.has_square(@before) != picture.has_square(@after)
}

pub fn outline_length(picture: Picture) -> Size { edges.count(edge => edge.borders(picture)) }

// The stencil covers the square on one side of the edge, and not the one on the other.
pub spec fn runs_along(stencil: Stencil, edge: Edge) -> Bool {
  stencil.squares().has(edge.before) != stencil.squares().has(edge.after)
}

// Every side of every door is among the edges just once, and there's nothing else.
pub proof fn edges_are_the_sides_of_doors(edge: Edge) {
  spec is_side = (edge.before.is_on_wall() or edge.after.is_on_wall())
    and ((edge.after.column == edge.before.column + 1 and edge.after.row == edge.before.row)
      or (edge.after.row == edge.before.row + 1 and edge.after.column == edge.before.column))
  claim edges.count_of(edge) == Int(is_side)
}
