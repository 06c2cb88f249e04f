import ./samples { Sketch, stencil_of }

test "nothing cancels between stencils that only cross" {
  outlines = Outlines.of([stencil_of(["", "###"]), stencil_of([".#", ".#", ".#"])])
  expect outlines == Outlines { total: 16, cancelled: 0 }
}

test "a side cancels whether the stencils meet along it or overlap up to it" {
  expect Outlines.of([stencil_of(["#"]), stencil_of([".#"])]) == Outlines { total: 8, cancelled: 2 }
  expect Outlines.of([stencil_of(["#"]), stencil_of(["##"])])
    == Outlines { total: 10, cancelled: 6 }
}

test "a third outline shows again, even in the wall's far corner" {
  dot = stencil_of(["", "", "", "", "", "", "", "", "", ".........#"])
  outlines = Outlines.of([dot, dot, dot])
  expect outlines == Outlines { total: 12, cancelled: 8 }
  expect outlines.percent_cancelled() == 66
}

test "what cancels is the pairs of outlines along each edge" (sketches: List<Sketch>) {
  stencils = sketches.map(sketch => sketch.stencil())
  footprints = stencils.map(stencil => stencil.footprint())
  pairs = edges.sum(edge => footprints.count(footprint => edge.borders(footprint)) / 2)
  expect Outlines.of(stencils).cancelled == 2 * pairs
}

test "each grade starts exactly at its share" {
  grades = [0, 299, 300, 449, 450, 599, 600, 1000].map(
    cancelled => Outlines { total: 1000, cancelled }.grade()
  )
  expect grades
    == [:freshman, :freshman, :sophomore, :sophomore, :junior, :junior, :senior, :senior]
  expect Outlines.of([]).grade() == :freshman
}
