// The trace is the outline of what's left for the stencils that aren't pinned.
import ./edges { Edge, edges, outline_length, runs_along }
import ./game { Game, Piece }
import ./picture { Square }
import ./wall { layers_over, open_doors }

pub fn trace_of(game: Game) -> List<Edge> {
  claim result == edges.filter(edge => is_left(game, edge.before) != is_left(game, edge.after))

  left = game.target().flipped_by(open_doors(game.pinned()))
  edges.filter(edge => edge.borders(left))
}

// There's a door here, and it would be wrong if only the pinned stencils were laid.
spec fn is_left(game: Game, square: Square) -> Bool {
  square.door() is some(door)
    and game.target().has(door) != (layers_over(game.pinned(), door) % 2 == 1)
}

// The trace gives nothing away: it's the same whatever the known solution is, and wherever the
// unpinned stencils are.
pub proof fn trace_needs_only_picture_and_pins(one: Game, other: Game) {
  require one.target() == other.target() and one.pinned() == other.pinned()
  claim trace_of(one) == trace_of(other)
}

// How many sides a stencil has, and those of them that lie on the trace.
pub data Fit { sides: Size, on_trace: List<Edge> }

pub fn fit_of(piece: Piece, traced: [Edge]) -> Fit? {
  claim (result is none) == (piece.is_pinned or not piece.is_laid)
  claim if result is some(fit) {
    fit.sides == edges.count(edge => runs_along(piece.stencil, edge))
      and fit.on_trace == traced.filter(edge => runs_along(piece.stencil, edge))
  }

  if not piece.is_laid_and_unpinned() { return none }
  doors = piece.stencil.footprint()
  Fit { sides: outline_length(doors), on_trace: traced.filter(edge => edge.borders(doors)) }
}
