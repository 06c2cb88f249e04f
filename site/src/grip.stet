// Which stencil a press takes hold of, how it's held, and where it lands when it's let go.
import ./game { Game, Piece, changes_only }
import ./picture { Square, side }
import ./point { Point }
import ./stencil { Pose, Stencil }

// A press that strays less than this is a tap.
const tap_reach = 0.25

// A stencil that's let go this near the wall still lands on it.
const wall_reach = 0.6

fn is_near_wall(point: Point) -> Bool {
  min(point.x, point.y) >= -wall_reach and max(point.x, point.y) <= F64(side) + wall_reach
}

fn half_size(stencil: Stencil) -> Point {
  Point { x: F64(stencil.width()) / 2.0, y: F64(stencil.height()) / 2.0 }
}

// The pose that puts a stencil's middle nearest to a point.
fn centered(stencil: Stencil, middle: Point) -> Pose {
  corner = middle.minus(half_size(stencil)).nearest_corner()
  Pose { ..stencil.pose, column: corner.column, row: corner.row }
}

// Where several stencils overlap, a press takes the chosen one. But it takes one that's wholly
// inside the chosen one first, since there'd be nowhere else to press that. It passes through
// any that are pinned.
pub fn stencil_under(game: Game, chosen: Size, point: Point) -> Size? {
  claim if result is some(index) {
    index < game.pieces.size and can_be_taken(game.pieces[index], point.square())
  } else {
    every piece in game.pieces { not can_be_taken(piece, point.square()) }
  }

  var found = List<Size>()
  for index, piece in game.pieces {
    if piece.is_laid_and_unpinned() and piece.stencil.squares().has(point.square()) {
      found.push(index)
    }
  }

  smallest = try found.min_by(index => game.pieces[index].stencil.squares().size)
  if not found.has(chosen) { return smallest }
  (inner, outer) = (game.pieces[smallest].stencil.squares(), game.pieces[chosen].stencil.squares())
  if inner.size < outer.size and inner.all(square => outer.has(square)) { smallest } else { chosen }
}

spec fn can_be_taken(piece: Piece, square: Square) -> Bool {
  piece.is_laid and not piece.is_pinned and piece.stencil.squares().has(square)
}

pub type Grip {
  pub readonly index: Size,
  pub readonly stencil: Stencil,
  pub readonly is_drag: Bool = false,
  is_from_card: Bool = false,
  start: Point,
  at: Point,
  // How far the pointer is from the stencil's middle.
  offset: Point = Point {},
}
  claim every method { @index == old @index and @is_from_card == old @is_from_card }

// A stencil from its card is held by its middle.
pub fn Grip.from_card(game: Game, index: Size, at: Point) -> Grip {
  claim result.index == index and result.is_from_card

  Grip { index, stencil: game.pieces[index].stencil, is_from_card: true, start: at, at }
}

// A stencil that's brought to bare lockers is held by its middle too, and is a drag from the start.
pub fn Grip.brought_to(game: Game, index: Size, at: Point) -> Grip {
  claim result.index == index and not result.is_from_card

  Grip { index, stencil: game.pieces[index].stencil, is_drag: true, start: at, at }
}

// A stencil on the wall is held by the point that was pressed.
pub fn Grip.on_wall(game: Game, index: Size, at: Point) -> Grip {
  claim result.index == index and not result.is_from_card

  stencil = game.pieces[index].stencil
  corner = Point { x: F64(stencil.pose.column), y: F64(stencil.pose.row) }
  Grip { index, stencil, start: at, at, offset: at.minus(corner).minus(half_size(stencil)) }
}

pub fn Grip.middle(self) -> Point { @at.minus(@offset) }

pub fn Grip.is_over_wall(self) -> Bool { is_near_wall(@at) or is_near_wall(@middle()) }

pub fn Grip.move_to(edit self, at: Point) {
  @at = at
  moved = at.minus(@start)
  if max(moved.x.abs(), moved.y.abs()) > tap_reach { @is_drag = true }
}

// A stencil that's being held turns about the pointer.
pub fn Grip.turn(edit self) {
  @stencil = @stencil.turned()
  @offset = Point { x: -@offset.y, y: @offset.x }
  @is_drag = true
}

// Lets a dragged stencil go, either on the wall or away from it. A drag from a card may have been
// meant to scroll the page, so if it misses the wall, a laid stencil stays as it lay.
pub fn Grip.drop_in(self, edit game: Game) {
  claim changes_only(@index, old game, game)
  spec piece = old game.pieces[@index]
  claim if piece.is_pinned or (@is_from_card and piece.is_laid and not @is_over_wall()) {
    game.pieces[@index] == piece
  } else {
    game.pieces[@index].stencil.pose.turns == @stencil.pose.turns
      and game.pieces[@index].is_laid == @is_over_wall()
  }

  // Nothing that begins on a card takes any stencil off the wall.
  claim every index, before in old game.pieces {
    if @is_from_card and before.is_laid { game.pieces[index].is_laid }
  }

  if @is_over_wall() {
    game.lay(@index, centered(@stencil, @middle()))
  } else if not (@is_from_card and game.pieces[@index].is_laid) {
    // It keeps any turns that it was given on the way.
    game.lay(@index, @stencil.pose)
    game.take_off(@index)
  }
}
