// What's remembered of one puzzle between visits.
import json { Json }
import ./game { Game }
import ./stencil { Pose }

pub type Mark = unsolved | with_hints | unaided
Mark is Json

pub data Placing { pose: Pose, is_laid: Bool }
Placing is Json

// `mark` is the best so far, and the rest is the attempt that's under way.
pub data Record { mark: Mark = :unsolved, layout: List<Placing> = [], took_hint: Bool = false }
Record is Json

// A win ends the attempt, so the next visit starts afresh.
pub fn Record.after(self, game: Game, took_hint: Bool) -> Record {
  // Playing again never costs a mark, only a win earns one, and a hint never earns the best.
  claim Int(result.mark) >= Int(@mark)
  claim if game.is_won() { result.mark != :unsolved } else { result.mark == @mark }
  claim (result.mark == :unaided) == (@mark == :unaided or (game.is_won() and not took_hint))

  if game.is_won() {
    return Record { mark: if took_hint and @mark != :unaided { :with_hints } else { :unaided } }
  }

  layout = game.pieces.map(piece => Placing { pose: piece.stencil.pose, is_laid: piece.is_laid })
  Record { mark: @mark, layout, took_hint }
}

// The layout is replayed as moves, so even one that was edited by hand can't break a rule.
pub fn Record.resume(self, take game: Game) -> Game {
  claim result.solution == old game.solution
  claim if @layout.size != old game.pieces.size {
    result == old game
  } else {
    every index, placing in @layout {
      result.pieces[index].is_laid == placing.is_laid
        and result.pieces[index].stencil == result.solution[index].posed(placing.pose)
    }
  }

  if @layout.size != game.pieces.size { return game }
  for index, placing in @layout {
    game.lay(index, placing.pose)
    if not placing.is_laid { game.take_back(index) }
  }

  game
}

// An unfinished game comes back just as it was left, and a finished one starts afresh.
pub proof fn resumes_as_left(record: Record, game: Game, took_hint: Bool) {
  spec fresh = Game(game.solution)
  claim record.after(game, took_hint).resume(fresh) == if game.is_won() { fresh } else { game }
}
