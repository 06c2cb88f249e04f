// The puzzles that come with the page.
import ./difficulty { Outlines }
import ./links
import ./picture { Picture }
import ./stencil { Stencil }

// A locker lights up in one of these once its picture is finished.
pub table Paint | letter: Char | color: Literal {
  red           | 'r'          | "#ff6257"
  orange        | 'o'          | "#ffa23e"
  yellow        | 'y'          | "#ffd95a"
  green         | 'g'          | "#78dd6b"
  blue          | 'b'          | "#6cc9ff"
  purple        | 'p'          | "#c69bff"
  pink          | 'k'          | "#ffadc6"
  white         | 'w'          | "#fff7e6"
  brown         | 'n'          | "#cf9260"
}

// A puzzle has no picture apart from what its solution makes, so it can always be solved.
// Progress is saved under its `id`, which only this file chooses.
pub type Puzzle {
  pub readonly id: Text,
  pub readonly title: Text,
  pub readonly solution: List<Stencil>,
  pub readonly paints: List<Paint?> = [],
}

// The puzzle that a link holds, or none if the link is broken.
pub fn Puzzle.shared(code: Str, title: Str) -> Puzzle? {
  claim result?.solution == links.decode(code)
  claim if result is some(puzzle) { puzzle.id == code and puzzle.title == title }

  Puzzle { id: code, title, solution: try links.decode(code) }
}

// Whatever they're called, two links only share a wall and a mark if they hold the same stencils.
pub proof fn links_are_kept_apart(code: Str, title: Str, other_code: Str, other_title: Str) {
  claim if Puzzle.shared(code, title) returns some(one)
      and Puzzle.shared(other_code, other_title) returns some(other)
      and one.id == other.id {
    one.solution == other.solution
  }
}

pub fn Puzzle.outlines(self) -> Outlines { Outlines.of(@solution) }

// Each puzzle there is a title and ten rows. A row has the painted picture, an equals sign, and
// then each stencil in its place.
const source: Str = embed "puzzles.txt"

pub const yearbook: List<Puzzle> = source.split_text("\n\n").list().map(read_puzzle)

fn read_puzzle(text: Str) -> Puzzle {
  lines = text.lines()
  rows = lines[1..].map(line => line.words().list())
  var solution = List<Stencil>()
  for word in 2..rows[0].size {
    doors = Picture.drawn(rows.map(row => row[word]))
    solution.push(Stencil.covering(doors) else panic("a stencil in puzzles.txt is blank"))
  }

  var paints = List<Paint?>()
  for row in rows {
    for letter in row[0].chars {
      paints.push(Paint.all.first_where(it => it.letter == letter))
    }
  }

  Puzzle { id: lines[0], title: lines[0], solution, paints }
}
