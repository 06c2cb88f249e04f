// The students wait beside the wall, each with a stencil.
import ./cutouts { Swatch, widest_span }
import ./game { Piece }
import ./session { session }
import ./students { Portrait, student_at }

pub view Tray(play: session) {
  live span = widest_span(play.game.solution)

  <div class="tray" class.crowded={play.game.pieces.size > 6} role="group" aria-label="Stencils">
    for index, piece in play.game.pieces key index {
      student = student_at(index)
      <button
        class="plain holder"
        class.away={piece.is_laid}
        style.--own={student.color}
        aria-label="{student.first_name}'s stencil"
        aria-description={whereabouts(piece)}
        aria-current={if index == play.chosen { "true" }}
        on.focus={play.choose(index)}
        on.click={play.choose(index)}
      >
        <span class="owner"><Portrait student={student}/>{student.first_name}</span>
        <span class="shape"><Swatch stencil={piece.stencil} student={student} span={@span}/></span>
      </button>
    }
  </div>
}

fn whereabouts(piece: Piece) -> Text {
  stencil = piece.stencil
  size = "{stencil.width()} wide and {stencil.height()} high"
  if not piece.is_laid { return "{size}, off the wall" }
  "{size}, at row {stencil.pose.row + 1} and column {stencil.pose.column + 1}"
}
