// The tray beside the wall, which has a card for each student and their stencil.
import icons { Icon }
import ./cutouts { Swatch, widest_span }
import ./game { Piece }
import ./lockers { point_of }
import ./press { PressArea }
import ./session { session }
import ./students { Portrait, student_at }

pub view Tray(play: session) {
  live span = widest_span(play.game.solution)

  // A window that's left blurs its focused button, and focuses it again on the player's return.
  // That isn't a choice, and the sign of it is that the button keeps the focus all along.
  var is_window_away = false

  // Enter and Space do what a tap does.
  fn activate(index: Size) {
    if index == play.chosen { play.turn() } else { play.choose(index) }
  }

  <PressArea press={play.press}>
    <div class="tray" class.crowded={play.game.pieces.size > 6} role="group" aria-label="Stencils">
      for index, piece in play.game.pieces key index {
        student = student_at(index)
        <button
          class="plain stencil-card"
          class.is-laid={piece.is_laid}
          class.is-pinned={piece.is_pinned}
          style.--own={student.color}
          aria-label="{student.first_name}'s stencil"
          aria-description={whereabouts(piece)}
          aria-current={if index == play.chosen { "true" }}
          on.focus={
            if not @is_window_away { play.choose(index) }
            @is_window_away = false
          }
          on.blur={
            @is_window_away = Window.find(".stencil-card", "").any(((_, has_focus)) => has_focus)
          }
          on.click={if event.click_count == 0 { activate(index) }}
          on.pointerdown={
            if event.button == 0 { play.press.begin_on_card(event.id, index, point_of(event)) }
          }
          on.pointermove={}
        >
          <span class="owner"><Portrait student={student}/>{student.first_name}</span>
          <span class="shape">
            <Swatch stencil={piece.stencil} student={student} span={@span}/>
          </span>
          if piece.is_pinned { <span class="tack"><Icon name={icons.pin}/></span> }
        </button>
      }
    </div>
  </PressArea>
}

fn whereabouts(piece: Piece) -> Text {
  stencil = piece.stencil
  size = "{stencil.width()} wide and {stencil.height()} high"
  if not piece.is_laid { return "{size}, off the wall" }
  pinned = if piece.is_pinned { "pinned " } else { "" }
  "{size}, {pinned}at row {stencil.pose.row + 1} and column {stencil.pose.column + 1}"
}
