// The buttons under the wall, and the keys.
import icons { Icon }
import widgets/shortcuts { Command }
import ./session { session }
import ./undo_keys { undo_commands }

pub type Action =
  | next
  | left
  | right
  | up
  | down
  | turn
  | take_off
  | pin
  | slide_left
  | slide_right
  | slide_up
  | slide_down
  | cancel
  | undo
  | redo

pub fn commands() -> List<Command<Action>> {
  moves: List<Command<Action>> = [
    Command { id: :next, label: "Choose the next stencil", keys: "n" },
    Command { id: :left, label: "Move it left", keys: "left" },
    Command { id: :right, label: "Move it right", keys: "right" },
    Command { id: :up, label: "Move it up", keys: "up" },
    Command { id: :down, label: "Move it down", keys: "down" },
    Command { id: :turn, label: "Turn it", keys: "r" },
    Command { id: :take_off, label: "Take it off the wall", keys: "backspace" },
    Command { id: :pin, label: "Pin or unpin it", keys: "p" },
    Command { id: :slide_left, label: "Slide the laid stencils left", keys: "shift+left" },
    Command { id: :slide_right, label: "Slide the laid stencils right", keys: "shift+right" },
    Command { id: :slide_up, label: "Slide the laid stencils up", keys: "shift+up" },
    Command { id: :slide_down, label: "Slide the laid stencils down", keys: "shift+down" },
    Command { id: :cancel, label: "Cancel a drag", keys: "escape" },
  ]
  moves + undo_commands(Action.undo, Action.redo)
}

pub view Toolbar(play: session) {
  live is_laid = play.game.pieces[play.chosen].is_laid
  live is_pinned = play.game.pieces[play.chosen].is_pinned
  live pin_label = if @is_pinned { "Unpin" } else { "Pin" }
  live can_clear = play.game.pieces.any(piece => piece.is_laid_and_unpinned())

  <div class="tools">
    <button aria-label="Turn" on.click={play.turn()}>
      <Icon name={icons.rotate_cw_square}/><span class="spare-when-tiny">"Turn"</span>
    </button>
    <button aria-label="Take off" disabled={not @is_laid} on.click={play.take_off()}>
      <Icon name={icons.square_minus}/><span class="spare">"Take off"</span>
    </button>
    <button
      class="pin"
      aria-label={@pin_label}
      disabled={not @is_laid}
      on.click={play.toggle_pin()}
    >
      <Icon name={if @is_pinned { icons.pin_off } else { icons.pin }}/>
      <span class="spare">{@pin_label}</span>
    </button>
    <button aria-label="Undo" disabled={not play.can_undo} on.click={play.undo()}>
      <Icon name={icons.undo_2}/><span class="spare">"Undo"</span>
    </button>
    <button aria-label="Redo" disabled={not play.can_redo} on.click={play.redo()}>
      <Icon name={icons.redo_2}/><span class="spare">"Redo"</span>
    </button>
    <button aria-label="Clear" disabled={not @can_clear} on.click={play.clear()}>
      <Icon name={icons.eraser}/><span class="spare">"Clear"</span>
    </button>
    <button aria-label="Hint" on.click={play.take_hint()}>
      <Icon name={icons.lightbulb}/><span>"Hint"</span>
    </button>
  </div>
}
