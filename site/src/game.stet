// One puzzle as it's being played.
import ./picture { Door, Picture, door_count }
import ./stencil { Pose, Stencil, fits, stays_on_wall }
import ./wall { layers_over, open_doors }

// A stencil keeps its pose while it's off the wall, in its student's hands.
pub data Piece { stencil: Stencil, is_laid: Bool = false, is_pinned: Bool = false }

// These are the stencils that a slide moves, Clear takes off, and a press on the wall can take.
pub fn Piece.is_laid_and_unpinned(self) -> Bool { @is_laid and not @is_pinned }

pub type Game { pub readonly solution: List<Stencil>, pub readonly pieces: List<Piece> }
  // No move adds a stencil, loses one or changes its shape.
  claim @pieces.size == @solution.size
  claim every index in 0..@pieces.size { @pieces[index].stencil.shape == @solution[index].shape }
  // Only a laid stencil is pinned, and no move shifts it, turns it or takes it off.
  claim every piece in @pieces { piece.is_laid or not piece.is_pinned }
  claim every method { keeps_pinned_in_place(old self, self) }

pub spec fn keeps_pinned_in_place(before: Game, after: Game) -> Bool {
  after.pieces.size == before.pieces.size and every index, piece in before.pieces {
    if piece.is_pinned {
      after.pieces[index].is_laid and after.pieces[index].stencil == piece.stencil
    }
  }
}

pub fn Game.new(solution: [Stencil]) -> Game {
  claim result.solution == solution
  claim every piece in result.pieces { not piece.is_laid and not piece.is_pinned }

  Game { solution, pieces: solution.map(stencil => Piece { stencil: disguised(stencil) }) }
}

// A stencil starts out turned and near the middle, so that it doesn't give its place away.
fn disguised(stencil: Stencil) -> Stencil {
  stencil.posed(Pose { turns: 1 + stencil.shape.squares.size % 3, column: 2, row: 2 })
}

pub fn Game.target(self) -> Picture { open_doors(@solution) }

pub fn Game.laid(self) -> List<Stencil> {
  @pieces.filter(piece => piece.is_laid).map(piece => piece.stencil)
}

pub fn Game.pinned(self) -> List<Stencil> {
  claim every door in 0..door_count {
    layers_over(result, door)
      == @pieces.count(piece => piece.is_pinned and piece.stencil.covers(door))
  }

  @pieces.filter(piece => piece.is_pinned).map(piece => piece.stencil)
}

pub fn Game.wall(self) -> Picture {
  claim every door in 0..door_count { result.has(door) == (laid_over(@pieces, door) % 2 == 1) }

  open_doors(@laid())
}

spec fn laid_over(pieces: [Piece], door: Door) -> Int {
  pieces.count(piece => piece.is_laid and piece.stencil.covers(door))
}

pub fn Game.wrong_doors(self) -> Picture {
  claim every door in 0..door_count {
    result.has(door) == (laid_over(@pieces, door) % 2 != layers_over(@solution, door) % 2)
  }

  @wall().flipped_by(@target())
}

// Any arrangement that makes the picture wins, whether or not it's the known one.
pub fn Game.is_won(self) -> Bool {
  spec uses_every_stencil = every piece in @pieces { piece.is_laid }
  spec shows_the_picture = every door in 0..door_count {
    laid_over(@pieces, door) % 2 == layers_over(@solution, door) % 2
  }

  claim result == (uses_every_stencil and shows_the_picture)

  @pieces.all(piece => piece.is_laid) and @wrong_doors().is_blank()
}

// Lays a stencil on the wall, or moves it there, as near to `pose` as it fits. This and the next
// two moves do nothing to a pinned stencil.
pub fn Game.lay(edit self, index: Size, pose: Pose) {
  require index < @pieces.size
  claim @pieces[index].is_laid and changes_only(index, old self, self)
  claim @pieces[index].is_pinned == old @pieces[index].is_pinned
  claim if not @pieces[index].is_pinned {
    @pieces[index].stencil == (old @pieces[index].stencil).posed(pose)
  }

  claim if not @pieces[index].is_pinned and fits(@solution[index].shape, pose) {
    @pieces[index].stencil.pose == pose
  }

  if @pieces[index].is_pinned { return }
  @pieces[index] = Piece { stencil: @pieces[index].stencil.posed(pose), is_laid: true }
}

pub fn Game.take_off(edit self, index: Size) {
  require index < @pieces.size
  claim @pieces[index].is_laid == old @pieces[index].is_pinned
  claim @pieces[index].is_pinned == old @pieces[index].is_pinned
  claim @pieces[index].stencil == old @pieces[index].stencil
  claim changes_only(index, old self, self)

  if @pieces[index].is_pinned { return }
  @pieces[index].is_laid = false
}

pub fn Game.turn(edit self, index: Size) {
  require index < @pieces.size
  claim if not @pieces[index].is_pinned {
    @pieces[index].stencil == (old @pieces[index].stencil).turned()
  }

  claim @pieces[index].is_laid == old @pieces[index].is_laid
  claim @pieces[index].is_pinned == old @pieces[index].is_pinned
  claim changes_only(index, old self, self)

  if @pieces[index].is_pinned { return }
  @pieces[index].stencil = @pieces[index].stencil.turned()
}

pub fn Game.has_room_to_slide(self, across: Int, down: Int) -> Bool {
  claim result == every piece in @pieces {
    if piece.is_laid and not piece.is_pinned { stays_on_wall(piece.stencil, across, down) }
  }

  @pieces.all(piece => not piece.is_laid_and_unpinned() or piece.stencil.has_room(across, down))
}

// Moves the laid stencils that aren't pinned, all together or not at all.
pub fn Game.slide(edit self, across: Int, down: Int) {
  spec has_room = old @has_room_to_slide(across, down)
  claim @solution == old @solution
  claim every index, piece in old @pieces {
    if has_room and piece.is_laid and not piece.is_pinned {
      has_slid(piece.stencil, @pieces[index].stencil, across, down)
    } else {
      @pieces[index] == piece
    }
  }

  // None turns, and none is laid, taken off or pinned.
  claim every index, piece in old @pieces {
    @pieces[index].stencil.pose.turns == piece.stencil.pose.turns
      and @pieces[index].is_laid == piece.is_laid
      and @pieces[index].is_pinned == piece.is_pinned
  }

  if not @has_room_to_slide(across, down) { return }
  @pieces = @pieces.map(piece => {
    if not piece.is_laid_and_unpinned() { return piece }
    Piece { ..piece, stencil: piece.stencil.posed(piece.stencil.pose.shifted(across, down)) }
  })
}

// Each of its squares has gone just that far.
spec fn has_slid(before: Stencil, after: Stencil, across: Int, down: Int) -> Bool {
  after.squares().size == before.squares().size and every index, square in before.squares() {
    after.squares()[index].column == square.column + across
      and after.squares()[index].row == square.row + down
  }
}

// This does nothing to a stencil that's off the wall.
pub fn Game.pin(edit self, index: Size) {
  require index < @pieces.size
  claim @pieces[index] == Piece { ..old @pieces[index], is_pinned: old @pieces[index].is_laid }
  claim changes_only(index, old self, self)

  @pieces[index].is_pinned = @pieces[index].is_laid
}

pub fn Game.unpin(edit self, index: Size) {
  require index < @pieces.size
  claim @pieces[index] == Piece { ..old @pieces[index], is_pinned: false }
  claim changes_only(index, old self, self)

  @pieces[index].is_pinned = false
}

// Two games that differ only in their pins have the same doors open, and both win or neither does.
pub proof fn pins_flip_nothing(one: Game, other: Game, door: Door) {
  require one.solution == other.solution
  require every index, piece in one.pieces {
    other.pieces[index] == Piece { ..piece, is_pinned: other.pieces[index].is_pinned }
  }

  claim one.wall().has(door) == other.wall().has(door)
  claim one.is_won() == other.is_won()
}

// Every stencil that isn't pinned goes back to how it started.
pub fn Game.clear(edit self) {
  claim @solution == old @solution
  claim every index, piece in old @pieces {
    @pieces[index] == if piece.is_pinned { piece } else { Game(@solution).pieces[index] }
  }

  @pieces = List.filled_by(@pieces.size, index => {
    if @pieces[index].is_pinned {
      @pieces[index]
    } else {
      Piece { stencil: disguised(@solution[index]) }
    }
  })
}

// The first unpinned stencil from `start` on, round the tray, or `start` if they're all pinned.
pub fn Game.unpinned_from(self, start: Size) -> Size {
  require start < @pieces.size
  claim result < @pieces.size
  claim if @pieces.all(piece => piece.is_pinned) {
    result == start
  } else {
    not @pieces[result].is_pinned
  }

  // Only pinned ones are skipped.
  claim every index, piece in @pieces {
    is_skipped = if result >= start {
      start <= index < result
    } else {
      index >= start or index < result
    }

    piece.is_pinned or not is_skipped
  }

  if @pieces[start..].find_where(piece => not piece.is_pinned) is some(steps) {
    return start + steps
  }

  @pieces.find_where(piece => not piece.is_pinned) else start
}

pub spec fn changes_only(index: Int, before: Game, after: Game) -> Bool {
  after.solution == before.solution and every other in 0..before.pieces.size {
    other == index or after.pieces.get(other) == before.pieces.get(other)
  }
}

// Every game can be won from any position, by the same moves that a player makes.
pub fn Game.solved(self) -> Game {
  claim result.is_won() and result.solution == @solution

  var game = self
  for index, goal in @solution {
    invariant every done in 0..index {
      game.pieces[done].is_laid and game.pieces[done].stencil == @solution[done]
    }

    game.unpin(index)
    game.lay(index, goal.pose)
  }

  game
}
