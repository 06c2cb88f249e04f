import ./difficulty { Grade }
import ./picture { Picture, door_count }
import ./wall { open_doors }

test "each puzzle's stencils make the picture that's painted beside them" {
  for puzzle in yearbook {
    expect puzzle.paints.size == door_count
    expect open_doors(puzzle.solution) == Picture.of(door => puzzle.paints[door] is not none)
  }
}

// These shares were worked out by a separate program, from puzzles.txt.
test "the puzzles get harder, with six in each grade" {
  expect yearbook.map(puzzle => puzzle.outlines().percent_cancelled())
    == [0, 3, 5, 25, 27, 29, 33, 36, 37, 40, 40, 43, 46, 48, 51, 54, 56, 58, 61, 65, 66, 70, 71, 72]
  for index, puzzle in yearbook { expect puzzle.outlines().grade() == Grade.all[index / 6] }
}

test "no two puzzles have the same title" {
  expect Set.of(yearbook.map(puzzle => puzzle.title)).size == yearbook.size
}

test "no two puzzles are saved under the same id, and no link has one of theirs" {
  expect Set.of(yearbook.map(puzzle => puzzle.id)).size == yearbook.size
  for puzzle in yearbook { expect Puzzle.shared(puzzle.id, puzzle.title) is none }
}

expect yearbook[0].paints[44] == :blue and yearbook[0].paints[40] == :white
