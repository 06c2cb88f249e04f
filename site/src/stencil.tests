import ./samples { Sketch, stencil_of }

expect Stencil.covering(Picture.blank()) is none

test "a stencil covers the doors that it was cut from" (sketch: Sketch) {
  expect Stencil.covering(sketch.doors())?.footprint() == sketch.doors()
}

test "turns go clockwise, and never mirror the shape" {
  boot = stencil_of(["#.", "#.", "##"])
  expect boot.posed(Pose { turns: 1 }).footprint() == Picture.drawn(["###", "#.."])
  expect boot.posed(Pose { turns: 2 }).footprint() == Picture.drawn(["##", ".#", ".#"])
  expect boot.posed(Pose { turns: 3 }).footprint() == Picture.drawn(["..#", "###"])
}

test "a stencil turns about its middle" {
  expect stencil_of(["", "###"]).turned().footprint() == Picture.drawn([".#", ".#", ".#"])
}

test "four turns in the open bring a stencil back" {
  boot = stencil_of(["#.", "#.", "#.", "#.", "##"]).posed(Pose { column: 4, row: 3 })
  expect boot.turned().turned().turned().turned() == boot
}

test "a turn or a move at the edge pushes the stencil back onto the wall" {
  bar = stencil_of(["###"])
  expect bar.turned().footprint() == Picture.drawn([".#", ".#", ".#"])
  expect bar.posed(Pose { column: 8, row: -1 }).pose == Pose { column: 7, row: 0 }
}

test "no pose loses a square" (sketch: Sketch) {
  expect sketch.stencil().footprint().size() == sketch.doors().size()
}
