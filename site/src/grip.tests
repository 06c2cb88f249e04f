import ./picture { Picture }
import ./samples { stencil_of }

test "where two stencils cross, a press takes the chosen one" {
  game = Game([stencil_of(["###"]), stencil_of(["#", "#"])]).solved()
  chosen = each(0, 1)
  expect stencil_under(game, chosen, Point { x: 0.5, y: 0.5 }) == chosen
  expect stencil_under(game, chosen, Point { x: 2.9, y: 0.9 }) == 0
  expect stencil_under(game, chosen, Point { x: 1.1, y: 1.1 }) is none
}

test "a held stencil turns about the square that's under the pointer" {
  var game = Game([stencil_of(["", "", "###"])]).solved()
  var held = Grip.on_wall(game, 0, Point { x: 0.5, y: 2.5 })
  held.turn()
  held.drop_in(edit game)
  expect game.wall() == Picture.drawn(["", "", "#", "#", "#"])
}
