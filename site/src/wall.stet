// What the wall looks like once the students have run past it.
import ./picture { Door, Picture, door_count, square_of }
import ./stencil { Stencil }

pub spec fn layers_over(stencils: [Stencil], door: Door) -> Int {
  stencils.count(stencil => stencil.squares().has(square_of(door)))
}

pub fn open_doors(stencils: [Stencil]) -> Picture {
  claim every door in 0..door_count { result.has(door) == (layers_over(stencils, door) % 2 == 1) }

  var open = Picture.blank()
  for at, stencil in stencils {
    invariant every door in 0..door_count {
      open.has(door) == (layers_over(stencils[..at], door) % 2 == 1)
    }

    open = open.flipped_by(stencil.footprint())
  }

  open
}

pub proof fn order_is_irrelevant(stencils: [Stencil], shuffled: [Stencil], door: Door) {
  require is_permutation(stencils, shuffled)
  claim open_doors(stencils).has(door) == open_doors(shuffled).has(door)
}
