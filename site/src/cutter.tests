import ./puzzles { yearbook }
import ./samples { Sketch }

test "any picture with enough doors can be cut" (
  sketch: Sketch,
  is_inverted: Bool,
  count: StencilCount,
  seed: Int,
) {
  drawn = sketch.doors()
  picture = Picture.of(door => drawn.has(door) != is_inverted)
  found = cut(picture, count, seed, steps: 50)
  expect (found is none) == (picture.size() < 3 * count)
  stencils = found else return
  expect stencils.size == count and open_doors(stencils) == picture
}

test "the stencils overlap, so that the puzzle isn't a plain jigsaw" {
  picture = Picture.drawn(["", "", "..######", "..######", "..##..##", "..##..##", "..######"])
  stencils = cut(picture, 3, 1) else panic("it can be cut")
  expect stencils.sum(stencil => stencil.squares().size) >= picture.size() + 10
}

test "a cat is cut into stencils that hold together" {
  stencils = cut(open_doors(yearbook[16].solution), 6, each(0..3)) else panic("it can be cut")
  for stencil in stencils {
    var patch = Patch.empty()
    for square in stencil.squares() { patch.flip(Patch.block(square, 1, 1)) }
    expect patch.parts() == 1
  }
}
