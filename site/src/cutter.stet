// Cuts a picture into overlapping stencils, by simulated annealing.
//
// It starts from a plain jigsaw, and keeps flipping a small block in two stencils at once. That
// leaves the picture as it is, while the stencils grow over each other into new shapes.
import random
import ./patch { Patch }
import ./picture { Picture, Square, door_count, side }
import ./stencil { Stencil }
import ./wall { layers_over, open_doors }

pub const most_stencils = 8

// A picture needs this many open doors for each stencil.
pub const doors_per_stencil = 3

pub type StencilCount = Int where 2 <= it <= most_stencils

const first_heat = 3.0
const last_heat = 0.4

pub fn cut(
  picture: Picture,
  count: StencilCount,
  seed: Int,
  steps: Size = 30_000,
) -> List<Stencil>? {
  claim if result is some(stencils) {
    stencils.size == count and every door in 0..door_count {
      picture.has(door) == (layers_over(stencils, door) % 2 == 1)
    }
  }

  if picture.size() < count * doors_per_stencil { return none }
  var rng = random.new(seed)
  var draft = Draft(picture, count, edit rng)
  for step in 0..steps {
    draft.try_a_change(first_heat + (last_heat - first_heat) * F64(step) / F64(steps), edit rng)
  }

  // The search only proposes stencils, and this check decides.
  stencils = draft.patches.filter_map(patch => Stencil.covering(patch.picture()))
  is_right = stencils.size == count and open_doors(stencils).flipped_by(picture).is_blank()
  if is_right { stencils } else { none }
}

type Draft { patches: List<Patch>, ideal_size: Int, widest: Int }

// Gives each open door to the nearest of a few that are picked at random.
fn Draft.new(picture: Picture, count: StencilCount, edit rng: random.Rng) -> Draft {
  squares = picture.squares()
  centers = rng.sample(squares, count)
  var patches = List.filled(count, Patch.empty())
  for square in squares {
    var nearest = 0
    for index, center in centers {
      if distance(square, center) < distance(square, centers[nearest]) { nearest = index }
    }

    patches[nearest].flip(Patch.block(square, 1, 1))
  }

  // Stencils that are larger than their share of the picture have to overlap.
  Draft { patches, ideal_size: squares.size / count + 7, widest: if count <= 3 { 7 } else { 6 } }
}

fn distance(a: Square, b: Square) -> Int { (a.column - b.column).abs() + (a.row - b.row).abs() }

// A change for the worse is sometimes kept, and more often when it's hot.
fn Draft.try_a_change(edit self, heat: F64, edit rng: random.Rng) {
  first = rng.below(@patches.size)
  second = (first + 1 + rng.below(@patches.size - 1)) % @patches.size
  corner = Square { column: rng.below(side), row: rng.below(side) }
  block = Patch.block(corner, 1 + rng.below(3), 1 + rng.below(3))

  before = @awkwardness(first) + @awkwardness(second)
  @flip_both(first, second, block)
  after = @awkwardness(first) + @awkwardness(second)
  if rng.float() >= (F64(before - after) / heat).exp() { @flip_both(first, second, block) }
}

fn Draft.flip_both(edit self, first: Int, second: Int, block: Patch) {
  @patches[first].flip(block)
  @patches[second].flip(block)
}

// A good stencil is in one part, has few corners, has room to move, and isn't mostly on another.
fn Draft.awkwardness(self, index: Int) -> Int {
  patch = @patches[index]
  size = patch.size()
  if size == 0 { return 1_000_000 }

  var smothered = 0
  for other_index, other in @patches {
    if other_index != index { smothered += max(0, patch.overlap(other) - size / 3) }
  }

  sprawl = max(0, patch.span() - @widest)
  28 * patch.parts() + patch.corners() + 4 * sprawl + (size - @ideal_size).abs() + smothered
}
