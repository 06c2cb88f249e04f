import ./samples { Sketch, stencil_of }

expect open_doors([]) == Picture.blank()

test "one stencil opens a door, a second shuts it, and a third opens it again" {
  stencils = [
    stencil_of(["####"]),
    stencil_of([".###"]),
    stencil_of(["..##"]),
    stencil_of(["...#"]),
  ]
  expect open_doors(stencils[..1]) == Picture.drawn(["####"])
  expect open_doors(stencils[..2]) == Picture.drawn(["#..."])
  expect open_doors(stencils[..3]) == Picture.drawn(["#.##"])
  expect open_doors(stencils) == Picture.drawn(["#.#."])
}

test "students who run back undo all that they did" (sketches: List<Sketch>) {
  stencils = sketches.map(sketch => sketch.stencil())
  expect open_doors(stencils + stencils.reversed()) == Picture.blank()
}
