// A hint lays one stencil where the known solution has it.
import ./game { Game }
import ./stencil { Pose, Stencil }

pub data Hint { index: Size, pose: Pose }

// Stencils are matched to places by the doors that they cover. So one that's in its twin's place,
// or is turned in a way that makes no difference, is left alone.
pub fn next_hint(game: Game) -> Hint? {
  claim if result is some(hint) {
    hint.index < game.pieces.size and any goal in game.solution {
      game.pieces[hint.index].stencil.posed(hint.pose).footprint() == goal.footprint()
    }
  }

  var vacant = copy game.solution
  var misplaced = List<Size>()
  for index, piece in game.pieces {
    invariant every goal in vacant { game.solution.has(goal) }

    covered = piece.stencil.footprint()
    if piece.is_laid and vacant.find_where(goal => goal.footprint() == covered) is some(place) {
      _ = vacant.remove(place)
    } else {
      misplaced.push(index)
    }
  }

  index = try misplaced.first()
  poses = vacant.filter_map(goal => pose_matching(game.pieces[index].stencil, goal))
  Hint { index, pose: poses.first() else panic("every stencil has a place") }
}

fn pose_matching(stencil: Stencil, goal: Stencil) -> Pose? {
  claim if result is some(pose) { stencil.posed(pose).footprint() == goal.footprint() }

  for turns in 0..4 {
    pose = Pose { ..goal.pose, turns }
    if stencil.posed(pose).footprint() == goal.footprint() { return pose }
  }

  none
}
