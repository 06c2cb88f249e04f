// The screen on which a puzzle is played.
import widgets/shortcuts
import ./board { Board }
import ./controls { Action, Toolbar, commands }
import ./corridor { Corridor }
import ./game { Game }
import ./goal { Goal }
import ./help { Help }
import ./preferences
import ./puzzles { Puzzle }
import ./session { session }
import ./students { student_at }
import ./tray { Tray }
import ./victory { Victory }

// The children say where to go after a win.
pub view Play(puzzle: Puzzle, caption: Str, tip: Str = "", children: view()) {
  live play = session(puzzle)

  if @play.is_won {
    <Victory stencils={@play.game.laid()} paints={puzzle.paints} took_hint={@play.took_hint}>
      view goal() { <Goal puzzle={puzzle} caption={caption}/> }
      <button on.click={@play.play_again()}>"Play again"</button>
      children()
    </Victory>
  } else {
    <Solving play={@play}>
      <Goal puzzle={puzzle} caption={caption}/>
      if not tip.is_empty() { <p class="tip">{tip}</p> }
    </Solving>
  }
}

view Solving(play: session, children: view()) {
  var listener = shortcuts.Listener()

  fn run(action: Action) {
    match action {
      :next => play.choose_next()
      :left => play.nudge(-1, 0)
      :right => play.nudge(1, 0)
      :up => play.nudge(0, -1)
      :down => play.nudge(0, 1)
      :turn => play.turn()
      :take_off => play.take_off()
      :pin => play.toggle_pin()
      :slide_left => play.slide(-1, 0)
      :slide_right => play.slide(1, 0)
      :slide_up => play.slide(0, -1)
      :slide_down => play.slide(0, 1)
      :cancel => play.press.cancel()
      :undo => play.undo()
      :redo => play.redo()
    }
  }

  <Corridor on.keydown={if @listener.press(event, commands()) is some(action) { run(action) }}>
    view poster() { children() }
    view wall() { <Board play={play}/> }
    view panel() {
      <Tray play={play}/>
      <Aids/>
    }
    view floor() {
      <div class="room-for-readings" class.traced={preferences.shows_trace}>
        <p id="standing" role="status">{standing(play.shown)}</p>
        if preferences.shows_trace { <TraceLength play={play}/> }
      </div>
      <Toolbar play={play}/>
      <p id="notice" class="room-for-notice" role="status">
        if not play.notice.is_empty() { <span>{play.notice}</span> }
      </p>
    }
  </Corridor>
}

view TraceLength(play: session) {
  <p id="trace-length" role="status">
    "Trace: {play.traced.size} sides"
    if play.fit is some(fit) {
      " · {fit.on_trace.size} of {student_at(play.chosen).first_name}'s {fit.sides} lie on it"
    }
  </p>
}

view Aids() {
  var shows_help = false

  <div class="aids">
    <label>
      <input
        type="checkbox"
        role="switch"
        checked={preferences.shows_dots}
        on.change={preferences.show_dots(checked)}
      />
      "Dot the wrong doors"
    </label>
    <label>
      <input
        type="checkbox"
        role="switch"
        checked={preferences.shows_trace}
        on.change={preferences.show_trace(checked)}
      />
      "Trace what's left"
    </label>
    <button class="link" on.click={@shows_help = true}>"How to play"</button>
  </div>
  if @shows_help { <Help on.close={@shows_help = false}/> }
}

fn standing(game: Game) -> Text {
  waiting = game.pieces.count(piece => not piece.is_laid)
  wrong = game.wrong_doors().size()
  if game.is_won() { return "That's it. Let go!" }
  if wrong == 0 { return "That's the picture, but every stencil must be used." }
  doors = "{wrong.with_noun("door", "doors")} to flip"
  if waiting == 0 { return "Every stencil is on · {doors}" }
  "{waiting.with_noun("stencil", "stencils")} to lay · {doors}"
}
