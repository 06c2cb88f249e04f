fn patch_of(rows: [Str]) -> Patch {
  var patch = Patch.empty()
  for square in Picture.drawn(rows).squares() { patch.flip(Patch.block(square, 1, 1)) }

  patch
}

test "a cup is one part, with eight corners" {
  cup = patch_of(["#.#", "###"])
  expect (cup.size(), cup.span(), cup.corners(), cup.parts()) == (5, 3, 8, 1)
  expect cup.overlap(patch_of(["###"])) == 2
  expect cup.picture() == Picture.drawn(["#.#", "###"])
}

test "squares that only touch at a corner fall apart" {
  pinched = patch_of(["#.", ".#"])
  expect (pinched.corners(), pinched.parts()) == (10, 2)
}

expect Patch.block(Square { column: 9, row: 8 }, 3, 3).size() == 2
expect Patch.empty().parts() == 0
