expect square_of(37) == Square { column: 7, row: 3 }
expect Square { column: 10, row: 0 }.door() is none

test "a drawing is read from the top left corner" {
  picture = Picture.drawn([".#", "", "#"])
  expect picture.squares() == [Square { column: 1, row: 0 }, Square { column: 0, row: 2 }]
  expect picture.size() == 2
}

test "a square past the end of one row isn't the start of the next" {
  expect not Picture.drawn(["", "#"]).has_square(Square { column: 10, row: 0 })
}

expect Picture.drawn(["##."]).flipped_by(Picture.drawn([".##"])) == Picture.drawn(["#.#"])
