// Stencils, as they're drawn on the wall and in a student's hands.
import ./paths { unit }
import ./stencil { Stencil }
import ./students { Student }

const usual_inset = 6

// The trace runs between the doors, so an outline has to be this far in to clear it.
const inset_beside_trace = 15

// The stencil's middle is at the origin, and its outline runs `inset` inside its edge.
pub view Cutout(stencil: Stencil, student: Student, inset: Int = usual_inset) {
  // This keeps counting past a full circle, so that a turn always swings the short way round.
  var quarters: Int = stencil.pose.turns

  task follow_turns {
    restart on stencil.pose.turns

    @quarters += (stencil.pose.turns - @quarters + 1).floor_mod(4) - 1
  }

  live outline = paths.outline(stencil.shape.squares, inset)

  <g class="cutout" style.rotate="{@quarters * 90}deg" style.color={student.color}>
    <g transform="translate({-stencil.shape.width * unit / 2} {-stencil.shape.height * unit / 2})">
      <path class="film" d={paths.fill(stencil.shape.squares)}/>
      <path class="casing" d={@outline}/>
      <path class="rim" d={@outline}/>
    </g>
  </g>
}

pub view LaidStencil(
  stencil: Stencil,
  student: Student,
  is_chosen: Bool = false,
  is_beside_trace: Bool = false,
) {
  live x = stencil.pose.column * unit + stencil.width() * unit / 2
  live y = stencil.pose.row * unit + stencil.height() * unit / 2

  <g
    class="laid"
    class.chosen={is_chosen}
    class.beside-trace={is_beside_trace}
    style.translate="{@x}px {@y}px"
  >
    <Cutout
      stencil={stencil}
      student={student}
      inset={if is_beside_trace { inset_beside_trace } else { usual_inset }}
    />
  </g>
}

// `span` is how many squares fit across, so that a puzzle's stencils can share a scale.
pub view Swatch(stencil: Stencil, student: Student, span: Int) {
  live half = span * unit / 2 + 10

  <svg class="swatch" viewBox="{-@half} {-@half} {2 * @half} {2 * @half}" aria-hidden="true">
    <Cutout stencil={stencil} student={student}/>
  </svg>
}

pub fn widest_span(stencils: [Stencil]) -> Int {
  stencils.map(stencil => max(stencil.width(), stencil.height())).max() else 1
}
