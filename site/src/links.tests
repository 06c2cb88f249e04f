import ./puzzles { yearbook }
import ./samples { Sketch }
import ./students { Student }

expect Student.all.size >= most_stencils
expect encode_picture(Picture.drawn(["#...##.#"])) == "1b" + "0".repeat(23)

test "any picture reads back" (sketch: Sketch) {
  expect decode_picture(encode_picture(sketch.doors())) == sketch.doors()
}

test "every puzzle reads back" {
  for puzzle in yearbook { expect decode(encode(puzzle.solution)) == puzzle.solution }
}

test "a link that's cut short anywhere is refused" {
  code = encode(yearbook[0].solution)
  for size in 0..code.size { expect decode(code.first_bytes(size)) is none }
}

test "a blank stencil, a stray letter and a ninth stencil are refused" {
  expect decode("1-" + "0".repeat(25)) is none
  expect decode("1-z" + "1".repeat(24)) is none
  expect decode("9" + ("-" + "1".repeat(25)).repeat(9)) is none
}
