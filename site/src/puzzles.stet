// The puzzles that come with the page.
import ./difficulty { Outlines }
import ./picture { Picture }
import ./stencil { Stencil }

// A locker lights up in one of these once its picture is finished.
pub table Paint | letter: Char | color: Literal {
  red           | 'r'          | "#ff6257"
  orange        | 'o'          | "#ffa23e"
  yellow        | 'y'          | "#ffd95a"
  green         | 'g'          | "#78dd6b"
  blue          | 'b'          | "#6cc9ff"
  purple        | 'p'          | "#c69bff"
  pink          | 'k'          | "#ffadc6"
  white         | 'w'          | "#fff7e6"
  brown         | 'n'          | "#cf9260"
}

// A puzzle has no picture apart from what its solution makes, so it can always be solved.
// Progress is saved under its `id`.
pub data Puzzle { id: Text, title: Text, solution: List<Stencil>, paints: List<Paint?> = [] }

pub fn Puzzle.outlines(self) -> Outlines { Outlines.of(@solution) }

// Each puzzle there is a title and ten rows. A row has the painted picture, an equals sign, and
// then each stencil in its place.
const source: Str = embed "puzzles.txt"

pub const yearbook: List<Puzzle> = source.split_text("\n\n").list().map(read_puzzle)

fn read_puzzle(text: Str) -> Puzzle {
  lines = text.lines()
  rows = lines[1..].map(line => line.words().list())
  var solution = List<Stencil>()
  for word in 2..rows[0].size {
    doors = Picture.drawn(rows.map(row => row[word]))
    solution.push(Stencil.covering(doors) else panic("a stencil in puzzles.txt is blank"))
  }

  var paints = List<Paint?>()
  for row in rows {
    for letter in row[0].chars {
      paints.push(Paint.all.first_where(it => it.letter == letter))
    }
  }

  Puzzle { id: lines[0], title: lines[0], solution, paints }
}
