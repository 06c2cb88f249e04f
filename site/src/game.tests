import ./picture { Square }
import ./samples { Sketch, stencil_of }

// Two bars overlap in the middle, which leaves "#..#".
fn two_bars() -> Game { Game([stencil_of(["###"]), stencil_of([".###"])]) }

test "a game starts with every door shut" {
  game = two_bars()
  expect game.wall().is_blank() and not game.is_won()
  expect game.wrong_doors() == Picture.drawn(["#..#"])
}

test "an arrangement other than the known one wins too" {
  var game = two_bars()
  game.lay(0, Pose { turns: 2, column: 1 })
  expect game.wrong_doors() == Picture.drawn(["###"]) and not game.is_won()
  game.lay(1, Pose {})
  expect game.is_won()
}

test "the picture isn't a win while stencils are left over" {
  var game = Game([stencil_of(["##"]), stencil_of(["#"]), stencil_of(["#"])])
  game.lay(0, Pose {})
  expect game.wall() == game.target() and not game.is_won()
  game.lay(1, Pose { column: 5 })
  game.lay(2, Pose { column: 5 })
  expect game.is_won()
}

test "a stencil that's taken off flips nothing, even when it's turned" {
  var game = two_bars()
  game.lay(0, Pose {})
  game.take_off(0)
  game.turn(0)
  expect game.wall().is_blank()
}

test "the known solution wins" (sketches: List<Sketch>) {
  expect Game(sketches.map(sketch => sketch.stencil())).solved().is_won()
}

test "a pinned stencil can't be moved, turned or taken off until it's unpinned" {
  var game = two_bars()
  game.lay(0, Pose {})
  before = copy game
  game.pin(0)
  game.lay(0, Pose { row: 5 })
  game.turn(0)
  game.take_off(0)
  game.clear()
  expect game.pieces[0].is_pinned and game.wall() == Picture.drawn(["###"])
  game.unpin(0)
  expect game == before
  game.clear()
  expect game == two_bars()
}

test "only a laid stencil can be pinned, and it counts toward the win" {
  var game = two_bars()
  game.pin(0)
  expect game == two_bars()
  game.lay(0, Pose {})
  game.pin(0)
  game.lay(1, Pose { column: 1 })
  expect game.is_won()
}

test "a slide moves the laid stencils together, or not at all" {
  var game = two_bars().solved()
  game.slide(6, 1)
  expect game.wall() == Picture.drawn(["", "......#..#"])
  before = copy game
  game.slide(1, 0)  // Only the first bar has room.
  expect game == before and not game.has_room_to_slide(1, 0)
}

test "a slide leaves a stencil that's pinned or off the wall, and needs no room for it" {
  var game = two_bars().solved()
  if each(false, true) { game.pin(0) } else { game.take_off(0) }
  left_behind = copy game.pieces[0]
  game.slide(-1, 0)
  expect game.pieces[0] == left_behind and game.pieces[1].stencil.pose == Pose {}
}

type Standing = waiting | laid | pinned

// Generated sketches span most of the wall, so these small shapes give slides some room.
const small_shapes: List<Stencil> = [
  stencil_of(["#"]),
  stencil_of(["###", "#.."]),
  stencil_of(["#...#", ".#..."]),
]

test "a slide does what moving each square by hand would" (
  placings: List<(u8, u8, u8, u8, Standing)>,
) {
  (across, down) = each((-1, 0), (1, 0), (0, -1), (0, 1))
  var game = Game(placings.map(it => small_shapes[Int(it.0) % small_shapes.size]))
  for index, (_, turns, column, row, standing) in placings {
    game.lay(index, Pose { turns: Int(turns) % 4, column: Int(column) % 10, row: Int(row) % 10 })
    if standing == :waiting { game.take_off(index) }
    if standing == :pinned { game.pin(index) }
  }

  before = game.pieces.map(piece => piece.stencil.squares())
  var wanted = copy before, has_room = true
  for index, placing in placings {
    if placing.4 != :laid { continue }
    wanted[index] =
      before[index].map(it => Square { column: it.column + across, row: it.row + down })
    if not wanted[index].all(square => square.is_on_wall()) { has_room = false }
  }

  expect game.has_room_to_slide(across, down) == has_room
  game.slide(across, down)
  expect game.pieces.map(piece => piece.stencil.squares()) == if has_room { wanted } else { before }
}
