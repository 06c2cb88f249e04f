// One puzzle on the screen: which stencil is chosen, the player's moves, and what's said of them.
import ./attempt { shared_attempt }
import ./game { Game }
import ./grip { Grip }
import ./hints { next_hint }
import ./press { pressing }
import ./puzzles { Puzzle }
import ./sounds
import ./students { student_at }
import ./tracing { fit_of, trace_of }

pub helper session(puzzle: Puzzle) {
  live attempt = shared_attempt(puzzle, on.change: forget_last_wall())

  pub live game = @attempt.game
  pub live is_won = @attempt.is_won
  pub live took_hint = @attempt.took_hint
  pub live can_undo = @attempt.can_undo
  pub live can_redo = @attempt.can_redo

  // The stencil that the keys and the buttons act on.
  pub var chosen: Size = 0

  // What the player was last told about a move or a hint. The next move or choice ends it.
  pub var notice = ""

  pub live press = pressing(
    @game,
    @chosen,
    on.choose: set_choice(value),
    on.turn: turn(),
    on.drop: drop(value),
    on.move_pinned: refuse_pinned(value),
  )

  // The wall shows what letting go would do, but the game doesn't change until then.
  pub live shown = previewed(@game, @press.grip)

  pub live traced = trace_of(@game)
  pub live fit = fit_of(@shown.pieces[@chosen], @traced)

  // A press and a notice are each about the wall as it was.
  fn forget_last_wall() {
    @press.cancel()
    @notice = ""
  }

  // Every move goes through here. It ends any drag, even if it changes nothing.
  fn make_move(move: pure fn(edit Game)) {
    @press.cancel()
    if @attempt.add_move(move) { sounds.clack(@game.wall().size()) }
  }

  // A move of the chosen stencil, which its pin forbids.
  fn move_chosen(move: pure fn(edit Game, Size)) {
    index = @chosen
    if @game.pieces[index].is_pinned {
      refuse_pinned(index)
    } else {
      make_move(it => move(edit it, index))
    }
  }

  // Another tab may have done away with the reason, so this catches up as a move does.
  fn refuse(reason: Str) {
    @press.cancel()
    if not @attempt.catch_up() { @notice = reason }
  }

  fn refuse_pinned(index: Size) { refuse("{stencil_name(index)} is pinned.") }

  fn set_choice(index: Size) {
    @chosen = index
    @notice = ""
  }

  // A stencil that's being pressed stays the chosen one.
  pub fn choose(index: Size) {
    if not @press.is_under_way and index != @chosen { set_choice(index) }
  }

  pub fn choose_next() {
    choose(@game.unpinned_from((@chosen + 1) % @game.pieces.size))
  }

  pub fn turn() {
    if @press.is_under_way and not @game.pieces[@chosen].is_pinned {
      @press.turn_stencil()
    } else {
      move_chosen((edit it, index) => it.turn(index))
    }
  }

  fn drop(held: Grip) { make_move(it => held.drop_in(edit it)) }

  // A stencil that's off the wall is laid on it first.
  pub fn nudge(across: Int, down: Int) {
    piece = @game.pieces[@chosen]
    pose = piece.stencil.pose
    moved = pose.shifted(across, down)
    move_chosen((edit it, index) => it.lay(index, if piece.is_laid { moved } else { pose }))
  }

  pub fn slide(across: Int, down: Int) {
    // This comes first, since another tab may have laid what this one hasn't shown.
    if @attempt.catch_up() { return }
    first_laid = @game.pieces.find_where(piece => piece.is_laid) else return
    if not @game.pieces.any(piece => piece.is_laid_and_unpinned()) {
      refuse_pinned(if @game.pieces[@chosen].is_pinned { @chosen } else { first_laid })
    } else if not @game.has_room_to_slide(across, down) {
      refuse("There's no room to slide that way.")
    } else {
      make_move(it => it.slide(across, down))
    }
  }

  pub fn take_off() { move_chosen((edit it, index) => it.take_off(index)) }

  pub fn toggle_pin() {
    index = @chosen
    make_move(it => if it.pieces[index].is_pinned { it.unpin(index) } else { it.pin(index) })
  }

  pub fn take_hint() {
    if @attempt.catch_up() { return }
    @attempt.add_hint()
    hint = next_hint(@game) else return
    @chosen = hint.index
    make_move(it => hint.carry_out(edit it))
    if hint.advice is :unpin {
      @notice = "The known solution has {stencil_name(@chosen)} elsewhere."
    }
  }

  pub fn clear() {
    make_move(it => it.clear())
    choose(@game.unpinned_from(0))
  }

  pub fn play_again() {
    @attempt.play_again()
    @chosen = 0
    sounds.clack(@game.wall().size())
  }

  pub fn undo() {
    @press.cancel()
    @attempt.undo()
  }

  pub fn redo() {
    @press.cancel()
    @attempt.redo()
  }
}

fn stencil_name(index: Size) -> Text { "{student_at(index).first_name}'s stencil" }

fn previewed(take game: Game, held: Grip?) -> Game {
  if held is some(it) and it.is_drag { it.drop_in(edit game) }
  game
}
