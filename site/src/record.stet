// What's remembered of one puzzle between visits.
import json { Json }
import ./game { Game }
import ./stencil { Pose }

pub type Mark = unsolved | with_hints | unaided
Mark is Json

pub data Placing { pose: Pose, is_laid: Bool, is_pinned: Bool = false }
Placing is Json

// `mark` is the best so far, and the rest is the attempt that's under way.
pub type Record {
  pub readonly mark: Mark = :unsolved,
  pub readonly layout: List<Placing> = [],
  pub readonly took_hint: Bool = false,
}
  // Playing again never costs a mark, and no move turns an attempt with a hint into a star.
  claim every method { Int(@mark) >= Int(old @mark) }
  claim every method {
    if old @took_hint and old @mark != :unaided { @mark != :unaided }
  }
  // A hint is only forgotten along with the wall that it helped to lay.
  claim every method {
    if old @took_hint and not @took_hint { @layout.is_empty() }
  }

pub Record is Json

pub fn Record.new() -> Record {
  claim result.mark == :unsolved and result.layout.is_empty() and not result.took_hint

  Record {}
}

pub fn Record.add_hint(edit self) {
  claim @took_hint and @mark == old @mark and @layout == old @layout

  @took_hint = true
}

// `game` is what the move left. A win ends the attempt, so the next visit starts afresh.
pub fn Record.add_move(edit self, game: Game) {
  // Only a win earns a mark, and only one without a hint earns the best.
  claim if game.is_won() { @mark != :unsolved } else { @mark == old @mark }
  claim (@mark == :unaided) == (old @mark == :unaided or (game.is_won() and not old @took_hint))
  claim @took_hint == (old @took_hint and not game.is_won())

  if game.is_won() {
    self = Record { mark: if @took_hint and @mark != :unaided { :with_hints } else { :unaided } }
  } else {
    @layout = game.pieces.map(piece => Placing {
      pose: piece.stencil.pose,
      is_laid: piece.is_laid,
      is_pinned: piece.is_pinned,
    })
  }
}

// The layout is replayed as moves, so even one that was edited by hand can't break a rule.
pub fn Record.resume(self, take game: Game) -> Game {
  claim result.solution == old game.solution
  claim if @layout.size != old game.pieces.size {
    result == old game
  } else {
    every index, placing in @layout {
      result.pieces[index].is_laid == placing.is_laid
        and result.pieces[index].is_pinned == (placing.is_laid and placing.is_pinned)
        and result.pieces[index].stencil == result.solution[index].posed(placing.pose)
    }
  }

  if @layout.size != game.pieces.size { return game }
  for index, placing in @layout {
    game.unpin(index)
    game.lay(index, placing.pose)
    if not placing.is_laid { game.take_off(index) }
    if placing.is_pinned { game.pin(index) }
  }

  game
}

// An unfinished game comes back just as it was left, and a finished one starts afresh.
pub fn resumes_as_left(take record: Record, game: Game) -> Bool {
  claim result

  record.add_move(game)
  fresh = Game(game.solution)
  record.resume(fresh) == if game.is_won() { fresh } else { game }
}
