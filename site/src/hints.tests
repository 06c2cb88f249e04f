import ./puzzles { yearbook }
import ./samples { Sketch, stencil_of }

test "a stencil in its twin's place stays there" {
  var game = Game([stencil_of(["###"]), stencil_of(["#", "#", "#"])])
  game.lay(0, Pose { turns: 3 })
  expect next_hint(game) == Hint { index: 1, pose: Pose { turns: 1 } }
}

test "from any position, a hint for each stencil is enough to win" (choice: u8, poses: List<Pose>) {
  var game = Game(yearbook[Int(choice) % yearbook.size].solution)
  count = game.pieces.size
  for index, pose in poses { game.lay(index % count, pose) }
  for _ in 0..count {
    if next_hint(game) is some(hint) { game.lay(hint.index, hint.pose) }
  }

  expect game.is_won() and next_hint(game) is none
}

test "a stencil that was taken off its right place is laid again" {
  var game = Game([stencil_of(["###"])]).solved()
  game.take_back(0)
  expect next_hint(game) == Hint { index: 0, pose: Pose {} }
}

// Stencils are picked from three, so that many have twins, and many start in a twin's place.
test "hints win any link's puzzle, from any position" (
  sketches: [Sketch; 3],
  picks: List<u8>,
  moves: List<(u8, Pose?, Bool)>,
) {
  solution = ([u8(0)] + picks[..min(picks.size, 7)]).map(pick => {
    placed = sketches[pick % 3].stencil()
    turned = placed.posed(Pose { ..placed.pose, turns: pick / 3 % 4 })
    Stencil.covering(turned.footprint()) else panic("a stencil covers a door")
  })

  var game = Game(solution)
  for at, (place, pose, is_laid) in moves {
    index = at % solution.size
    game.lay(index, pose else solution[Int(place) % solution.size].pose)
    if not is_laid { game.take_back(index) }
  }

  for _ in solution {
    if next_hint(game) is some(hint) { game.lay(hint.index, hint.pose) }
  }

  expect game.is_won() and next_hint(game) is none
}
