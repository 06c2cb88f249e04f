// The wall while a puzzle is being played, with the stencils over it.
import ./cutouts { Cutout, LaidStencil }
import ./edges { Edge }
import ./grip { Grip }
import ./lockers { Lockers, point_of }
import ./paths { unit }
import ./picture { Picture }
import ./preferences
import ./press { PressArea }
import ./session { session }
import ./students { student_at }
import ./tracing { Fit }

pub view Board(play: session) {
  // The chosen stencil is drawn last, so that all of its outline shows.
  live stack =
    List.filled_by(play.game.pieces.size, index => index).sorted_by(index => index == play.chosen)

  <PressArea press={play.press}>
    <Lockers
      open={play.shown.wall()}
      dotted={if preferences.shows_dots { play.shown.wrong_doors() } else { Picture.blank() }}
      class="board"
      class.holding={play.press.is_under_way}
      class.traced={preferences.shows_trace}
      on.pointerdown={if event.button == 0 { play.press.begin_on_wall(event.id, point_of(event)) }}
      on.pointermove={}
    >
      for index in @stack {
        piece = play.shown.pieces[index]
        if piece.is_laid and (index == play.chosen or not piece.is_pinned) {
          <LaidStencil
            stencil={piece.stencil}
            student={student_at(index)}
            is_chosen={index == play.chosen}
            is_beside_trace={preferences.shows_trace}
          />
        }
      }
      if preferences.shows_trace { <Trace traced={play.traced} fit={play.fit}/> }
      if play.press.grip is some(held) and held.is_drag { <Carried held={held}/> }
    </Lockers>
  </PressArea>
}

view Trace(traced: [Edge], fit: Fit?) {
  live path = paths.lines(traced)

  <g class="trace">
    <path class="backing" d={@path}/>
    <path class="dashes" d={@path}/>
    if fit is some(it) {
      lit = paths.lines(it.on_trace)
      <path class="backing lit-up" d={lit}/>
      <path class="glow" d={lit}/>
    }
  </g>
}

// Over the wall this fades, so that the doors and the snapped outline are what stand out.
view Carried(held: Grip) {
  live middle = held.middle()

  <g
    class="carried"
    class.landed={held.is_over_wall()}
    transform="translate({@middle.x * F64(unit)} {@middle.y * F64(unit)})"
  >
    <Cutout stencil={held.stencil} student={student_at(held.index)}/>
  </g>
}
