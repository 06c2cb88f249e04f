import ./samples { Sketch, stencil_of }

// Two bars overlap in the middle, which leaves "#..#".
fn two_bars() -> Game { Game([stencil_of(["###"]), stencil_of([".###"])]) }

test "a game starts with every door shut" {
  game = two_bars()
  expect game.wall().is_blank() and not game.is_won()
  expect game.wrong_doors() == Picture.drawn(["#..#"])
}

test "an arrangement other than the known one wins too" {
  var game = two_bars()
  game.lay(0, Pose { turns: 2, column: 1 })
  expect game.wrong_doors() == Picture.drawn(["###"]) and not game.is_won()
  game.lay(1, Pose {})
  expect game.is_won()
}

test "the picture isn't a win while stencils are left over" {
  var game = Game([stencil_of(["##"]), stencil_of(["#"]), stencil_of(["#"])])
  game.lay(0, Pose {})
  expect game.wall() == game.target() and not game.is_won()
  game.lay(1, Pose { column: 5 })
  game.lay(2, Pose { column: 5 })
  expect game.is_won()
}

test "a stencil that's taken back flips nothing, even when it's turned" {
  var game = two_bars()
  game.lay(0, Pose {})
  game.take_back(0)
  game.turn(0)
  expect game.wall().is_blank()
}

test "the known solution wins" (sketches: List<Sketch>) {
  expect Game(sketches.map(sketch => sketch.stencil())).solved().is_won()
}

test "a pinned stencil can't be moved, turned or taken off until it's unpinned" {
  var game = two_bars()
  game.lay(0, Pose {})
  before = copy game
  game.pin(0)
  game.lay(0, Pose { row: 5 })
  game.turn(0)
  game.take_back(0)
  game.clear()
  expect game.pieces[0].is_pinned and game.wall() == Picture.drawn(["###"])
  game.unpin(0)
  expect game == before
  game.clear()
  expect game == two_bars()
}

test "only a laid stencil can be pinned, and it counts toward the win" {
  var game = two_bars()
  game.pin(0)
  expect game == two_bars()
  game.lay(0, Pose {})
  game.pin(0)
  game.lay(1, Pose { column: 1 })
  expect game.is_won()
}
