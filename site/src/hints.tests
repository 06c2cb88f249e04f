import ./puzzles { yearbook }
import ./samples { stencil_of }

test "a stencil in its twin's place stays there" {
  var game = Game([stencil_of(["###"]), stencil_of(["#", "#", "#"])])
  game.lay(0, Pose { turns: 3 })
  expect next_hint(game) == Hint { index: 1, pose: Pose { turns: 1 } }
}

test "from any position, a hint for each stencil is enough to win" (choice: u8, poses: List<Pose>) {
  var game = Game(yearbook[Int(choice) % yearbook.size].solution)
  count = game.pieces.size
  for index, pose in poses { game.lay(index % count, pose) }
  for _ in 0..count {
    if next_hint(game) is some(hint) { game.lay(hint.index, hint.pose) }
  }

  expect game.is_won() and next_hint(game) is none
}
