// Stencils for the other tests to use.
import ./picture { Door, Picture }
import ./stencil { Pose, Stencil }

pub fn stencil_of(rows: [Str]) -> Stencil {
  Stencil.covering(Picture.drawn(rows)) else panic("the drawing is blank")
}

// What a test generates in place of a stencil, whose fields are private.
pub data Sketch { first: Door, others: List<Door>, pose: Pose }

pub fn Sketch.doors(self) -> Picture { Picture.of(door => door == @first or @others.has(door)) }

pub fn Sketch.stencil(self) -> Stencil {
  (Stencil.covering(@doors()) else panic("a sketch has a door")).posed(@pose)
}
