// One puzzle on the screen: which stencil is chosen, the player's moves, and what's said of them.
import ./attempt { shared_attempt }
import ./game { Game }
import ./grip { Grip, stencil_under }
import ./hints { next_hint }
import ./point { Point }
import ./puzzles { Puzzle }
import ./sounds
import ./students { student_at }
import ./tracing { fit_of, trace_of }

pub helper session(puzzle: Puzzle) {
  live attempt = shared_attempt(puzzle, on.change: forget_last_wall())

  pub live game = @attempt.game
  pub live is_won = @attempt.is_won
  pub live took_hint = @attempt.took_hint
  pub live can_undo = @attempt.can_undo
  pub live can_redo = @attempt.can_redo

  // The stencil that the keys and the buttons act on.
  pub var chosen: Size = 0

  // What the player was last told about a move or a hint. The next move or choice ends it.
  pub var notice = ""

  pub var held: Grip? = none

  // Other fingers are ignored while this one holds a stencil.
  var holding_pointer = 0

  // Whether the held stencil was already the chosen one when it was pressed.
  var was_chosen = false

  // The wall shows what letting go would do, but the game doesn't change until then.
  pub live shown = previewed(@game, @held)

  pub live traced = trace_of(@game)
  pub live fit = fit_of(@shown.pieces[@chosen], @traced)

  // A press and a notice are each about the wall as it was.
  fn forget_last_wall() {
    @held = none
    @notice = ""
  }

  // Every move goes through here. It ends any drag, even if it changes nothing.
  fn make_move(move: pure fn(edit Game)) {
    @held = none
    if @attempt.add_move(move) { sounds.clack(@game.wall().size()) }
  }

  // A move of the chosen stencil, which its pin forbids.
  fn move_chosen(move: pure fn(edit Game, Size)) {
    index = @chosen
    if @game.pieces[index].is_pinned {
      refuse_pinned(index)
    } else {
      make_move(it => move(edit it, index))
    }
  }

  // Another tab may have done away with the reason, so this catches up as a move does.
  fn refuse(reason: Str) {
    @held = none
    if not @attempt.catch_up() { @notice = reason }
  }

  fn refuse_pinned(index: Size) { refuse("{stencil_name(index)} is pinned.") }

  pub fn choose(index: Size) {
    if @held is not none or index == @chosen { return }
    @chosen = index
    @notice = ""
  }

  pub fn choose_next() {
    choose(@game.unpinned_from((@chosen + 1) % @game.pieces.size))
  }

  pub fn turn() {
    if not @game.pieces[@chosen].is_pinned and edit @held is some(held) {
      held.turn()
      return
    }

    move_chosen((edit it, index) => it.turn(index))
  }

  // A stencil that's off the wall is laid on it first.
  pub fn nudge(across: Int, down: Int) {
    piece = @game.pieces[@chosen]
    pose = piece.stencil.pose
    moved = pose.shifted(across, down)
    move_chosen((edit it, index) => it.lay(index, if piece.is_laid { moved } else { pose }))
  }

  pub fn slide(across: Int, down: Int) {
    // This comes first, since another tab may have laid what this one hasn't shown.
    if @attempt.catch_up() { return }
    first_laid = @game.pieces.find_where(piece => piece.is_laid) else return
    if not @game.pieces.any(piece => piece.is_laid_and_unpinned()) {
      refuse_pinned(if @game.pieces[@chosen].is_pinned { @chosen } else { first_laid })
    } else if not @game.has_room_to_slide(across, down) {
      refuse("There's no room to slide that way.")
    } else {
      make_move(it => it.slide(across, down))
    }
  }

  pub fn take_off() { move_chosen((edit it, index) => it.take_off(index)) }

  pub fn toggle_pin() {
    index = @chosen
    make_move(it => if it.pieces[index].is_pinned { it.unpin(index) } else { it.pin(index) })
  }

  pub fn take_hint() {
    if @attempt.catch_up() { return }
    @attempt.add_hint()
    hint = next_hint(@game) else return
    @chosen = hint.index
    make_move(it => hint.carry_out(edit it))
    if hint.advice is :unpin {
      @notice = "The known solution has {stencil_name(@chosen)} elsewhere."
    }
  }

  pub fn clear() {
    make_move(it => it.clear())
    choose(@game.unpinned_from(0))
  }

  pub fn play_again() {
    @attempt.play_again()
    @chosen = 0
    sounds.clack(@game.wall().size())
  }

  pub fn undo() {
    @held = none
    @attempt.undo()
  }

  pub fn redo() {
    @held = none
    @attempt.redo()
  }

  pub fn press_on_card(pointer: Int, index: Size, at: Point) {
    if is_free(pointer) { hold(pointer, Grip.from_card(@game, index, at)) }
  }

  // A press on bare lockers brings the chosen stencil there, if it isn't on the wall yet.
  pub fn press_on_wall(pointer: Int, at: Point) {
    if not is_free(pointer) { return }
    if stencil_under(@game, @chosen, at) is some(index) {
      hold(pointer, Grip.on_wall(@game, index, at))
    } else if not @game.pieces[@chosen].is_laid {
      hold(pointer, Grip.brought_to(@game, @chosen, at))
    } else if @game.pieces[@chosen].stencil.squares().has(at.square()) {
      // Only its pin can have kept the press from taking it.
      refuse_pinned(@chosen)
    }
  }

  // If the same pointer presses again, its release was never reported.
  fn is_free(pointer: Int) -> Bool { @held is none or pointer == @holding_pointer }

  fn hold(pointer: Int, take new_grip: Grip) {
    @was_chosen = new_grip.index == @chosen
    @chosen = new_grip.index
    @notice = ""
    @holding_pointer = pointer
    @held = new_grip
  }

  pub fn drag(pointer: Int, at: Point) {
    if pointer != @holding_pointer { return }
    if edit @held is some(held) { held.move_to(at) }
    if @held is some(held) and held.is_drag and @game.pieces[held.index].is_pinned {
      refuse_pinned(held.index)
    }
  }

  // One tap chooses a stencil, and a tap on the chosen one turns it.
  pub fn let_go(pointer: Int) {
    if pointer != @holding_pointer { return }
    ended = @held.take() else return
    if ended.is_drag { make_move(it => ended.drop_in(edit it)) } else if @was_chosen { turn() }
  }

  pub fn cancel_drag() { @held = none }

  pub fn lose_pointer(pointer: Int) {
    if pointer == @holding_pointer { cancel_drag() }
  }
}

fn stencil_name(index: Size) -> Text { "{student_at(index).first_name}'s stencil" }

fn previewed(take game: Game, held: Grip?) -> Game {
  if held is some(it) and it.is_drag { it.drop_in(edit game) }
  game
}
