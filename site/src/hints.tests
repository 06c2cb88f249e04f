import ./puzzles { yearbook }
import ./samples { Sketch, stencil_of }

test "a stencil in its twin's place stays there" {
  var game = Game([stencil_of(["###"]), stencil_of(["#", "#", "#"])])
  game.lay(0, Pose { turns: 3 })
  expect next_hint(game) == Hint { index: 1, advice: :pin_at(Pose { turns: 1 }) }
}

test "a stencil that was taken off its right place is laid again" {
  var game = Game([stencil_of(["###"])]).solved()
  game.take_off(0)
  expect next_hint(game) == Hint { index: 0, advice: :pin_at(Pose {}) }
}

// Stencils are picked from three, so that many have twins, and many start in a twin's place.
data Position { sketches: [Sketch; 3], picks: List<u8>, moves: List<(u8, Pose?, Bool)> }

fn Position.game(self) -> Game {
  solution = ([u8(0)] + @picks[..min(@picks.size, 7)]).map(pick => {
    placed = @sketches[pick % 3].stencil()
    turned = placed.posed(Pose { ..placed.pose, turns: pick / 3 % 4 })
    Stencil.covering(turned.footprint()) else panic("a stencil covers a door")
  })

  var game = Game(solution)
  for at, (place, pose, is_laid) in @moves {
    index = at % solution.size
    game.lay(index, pose else solution[Int(place) % solution.size].pose)
    if not is_laid { game.take_off(index) }
  }

  game
}

fn expect_a_hint_each_wins(take game: Game) {
  for _ in 0..game.pieces.size {
    if next_hint(game) is some(hint) { hint.carry_out(edit game) }
  }

  expect game.is_won() and next_hint(game) is none
}

test "with no pins, a hint for each stencil wins any link's puzzle" (position: Position) {
  expect_a_hint_each_wins(position.game())
}

// These have up to eight different shapes, where a generated link has three.
test "with no pins, a hint for each stencil wins the yearbook's puzzles" (
  choice: u8,
  poses: List<Pose>,
) {
  var game = Game(yearbook[Int(choice) % yearbook.size].solution)
  for index, pose in poses { game.lay(index % game.pieces.size, pose) }
  expect_a_hint_each_wins(game)
}

// The rule in plain words: a place has room for as many stencils as the known solution puts there.
fn has_a_place(game: Game, index: Size) -> Bool {
  piece = game.pieces[index]
  doors = piece.stencil.footprint()
  var room = game.solution.count(goal => goal.footprint() == doors)
  for at, rival in game.pieces {
    is_ahead = if rival.is_pinned == piece.is_pinned { at < index } else { rival.is_pinned }
    if is_ahead and rival.is_laid and rival.stencil.footprint() == doors { room -= 1 }
  }

  piece.is_laid and room > 0
}

test "whatever is pinned, each hint follows the rule, and two for each stencil win" (
  position: Position,
  pins: u8,
) {
  var game = position.game()
  indexes = List.filled_by(game.pieces.size, index => index)
  for index in indexes {
    if ((pins >> index) & 1) == 1 { game.pin(index) }
  }

  for _ in 0..2 * indexes.size {
    hint = next_hint(game) else break
    astray = indexes.filter(index => not has_a_place(game, index))
    before = copy game
    hint.carry_out(edit game)
    if astray.first_where(index => before.pieces[index].is_pinned) is some(index) {
      expect hint == Hint { index, advice: :unpin } and game.laid() == before.laid()
    } else {
      expect hint.index == astray[0]
      expect game.pieces[hint.index].is_pinned and has_a_place(game, hint.index)
    }
  }

  expect game.is_won() and next_hint(game) is none
}
