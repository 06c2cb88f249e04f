// A hint pins one stencil where the known solution has it, or unpins one that's elsewhere.
import ./game { Game, Piece, changes_only }
import ./picture { door_count }
import ./stencil { Pose, Stencil }

pub type Advice = unpin | pin_at(Pose)
pub data Hint { index: Size, advice: Advice }

// Stencils are matched to places by the doors that they cover. So one that's in its twin's place,
// or is turned in a way that makes no difference, is left alone.
pub fn next_hint(game: Game) -> Hint? {
  claim if result is some(hint) {
    hint.index < game.pieces.size and game.pieces[hint.index].is_pinned == (hint.advice is :unpin)
  }

  claim if result is some(hint) and hint.advice is :pin_at(pose) {
    any goal in game.solution {
      game.pieces[hint.index].stencil.posed(pose).footprint() == goal.footprint()
    }
  }

  // Nothing is laid while a pinned stencil is off every place in the known solution.
  claim every piece in game.pieces {
    if piece.is_pinned and not is_on_a_place(piece.stencil, game.solution) {
      result is some(hint) and hint.advice is :unpin
    }
  }

  // Pinned stencils have first claim to a place.
  indexes = List.filled_by(game.pieces.size, index => index)
  claimants = indexes.sorted_by(index => not game.pieces[index].is_pinned)

  var vacant = copy game.solution
  var misplaced = List<Size>()
  for at, index in claimants {
    invariant every goal in vacant { game.solution.has(goal) }
    invariant every done in claimants[..at] {
      misplaced.has(done) or is_on_a_place(game.pieces[done].stencil, game.solution)
    }

    piece = game.pieces[index]
    covered = piece.stencil.footprint()
    if piece.is_laid and vacant.find_where(goal => goal.footprint() == covered) is some(place) {
      _ = vacant.remove(place)
    } else {
      misplaced.push(index)
    }
  }

  if misplaced.first_where(index => game.pieces[index].is_pinned) is some(index) {
    return Hint { index, advice: :unpin }
  }

  index = try misplaced.first()
  poses = vacant.filter_map(goal => pose_matching(game.pieces[index].stencil, goal))
  Hint { index, advice: :pin_at(poses.first() else panic("every stencil has a place")) }
}

spec fn is_on_a_place(stencil: Stencil, solution: [Stencil]) -> Bool {
  any goal in solution {
    every door in 0..door_count { goal.covers(door) == stencil.covers(door) }
  }
}

pub fn Hint.carry_out(self, edit game: Game) {
  require @index < game.pieces.size

  spec before = old game.pieces[@index]
  claim changes_only(@index, old game, game)
  claim if @advice is :unpin { game.pieces[@index] == Piece { ..before, is_pinned: false } }
  claim if @advice is :pin_at(pose) and not before.is_pinned {
    game.pieces[@index]
      == Piece { stencil: before.stencil.posed(pose), is_laid: true, is_pinned: true }
  }

  match @advice {
    :unpin => game.unpin(@index)
    :pin_at(pose) => {
      game.lay(@index, pose)
      game.pin(@index)
    }
  }
}

fn pose_matching(stencil: Stencil, goal: Stencil) -> Pose? {
  claim if result is some(pose) { stencil.posed(pose).footprint() == goal.footprint() }

  for turns in 0..4 {
    pose = Pose { ..goal.pose, turns }
    if stencil.posed(pose).footprint() == goal.footprint() { return pose }
  }

  none
}
