// The screen on which a puzzle is played.
import widgets/shortcuts
import ./controls { Action, Toolbar, commands }
import ./corridor { Corridor }
import ./cutouts { LaidStencil }
import ./game { Game }
import ./goal { Goal }
import ./lockers { Lockers }
import ./puzzles { Puzzle }
import ./session { session }
import ./students { student_at }
import ./tray { Tray }

pub view Play(puzzle: Puzzle, caption: Str) {
  live play = session(puzzle)
  var listener = shortcuts.Listener()

  fn run(action: Action) {
    match action {
      :next => @play.choose_next()
      :left => @play.nudge(-1, 0)
      :right => @play.nudge(1, 0)
      :up => @play.nudge(0, -1)
      :down => @play.nudge(0, 1)
      :turn => @play.turn()
      :take_back => @play.take_back()
      :undo => @play.undo_move()
      :redo => @play.redo_move()
    }
  }

  <Corridor on.keydown={if @listener.press(event, commands) is some(action) { run(action) }}>
    view poster() { <Goal puzzle={puzzle} caption={caption}/> }
    view wall() { <Board play={@play}/> }
    view panel() { <Tray play={@play}/> }
    view floor() {
      <p id="standing" role="status">{standing(@play.game)}</p>
      <Toolbar play={@play}/>
    }
  </Corridor>
}

view Board(play: session) {
  <Lockers open={play.game.wall()} dotted={play.game.wrong_doors()}>
    for index, piece in play.game.pieces key index {
      if piece.is_laid {
        <LaidStencil
          stencil={piece.stencil}
          student={student_at(index)}
          is_chosen={index == play.chosen}
        />
      }
    }
  </Lockers>
}

fn standing(game: Game) -> Text {
  waiting = game.pieces.count(piece => not piece.is_laid)
  wrong = game.wrong_doors().size()
  stencils = if waiting == 0 {
    "Every stencil is on"
  } else {
    "{waiting.with_noun("stencil", "stencils")} to lay"
  }

  if wrong > 0 {
    return "{stencils} · {wrong.with_noun("dotted door", "dotted doors")} to flip"
  }

  if waiting > 0 {
    "That's the picture, but every stencil must be used."
  } else {
    "That's the picture!"
  }
}
