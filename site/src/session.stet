// The state of one puzzle on the screen.
import extra/undo
import ./game { Game }
import ./grip { Grip, stencil_under }
import ./hints { next_hint }
import ./point { Point }
import ./progress
import ./puzzles { Puzzle }
import ./sounds
import ./students { student_at }
import ./tracing { fit_of, trace_of }

pub helper session(puzzle: Puzzle) {
  // Every tab plays the same attempt. This is its record as this tab last saved it or took it in.
  var known = progress.record_of(puzzle)

  pub var game = @known.resume(Game(puzzle.solution))

  // Whether a hint came before this wall. A win wipes that from the record, so it's kept here too.
  pub var took_hint = @known.took_hint

  // The stencil that the keys and the buttons act on.
  pub var chosen: Size = 0

  // What the player was last told about a move or a hint. The next move or choice ends it.
  pub var notice = ""

  pub var held: Grip? = none

  // Other fingers are ignored while this one holds a stencil.
  var holding_pointer = 0

  // Whether the held stencil was already the chosen one when it was pressed.
  var was_chosen = false

  var history = undo.History<Game>.new()

  // The wall shows what letting go would do, but the game doesn't change until then.
  pub live shown = previewed(@game, @held)

  pub live traced = trace_of(@game)
  pub live fit = fit_of(@shown.pieces[@chosen], @traced)

  pub live is_won = @game.is_won()
  pub live can_undo = @history.can_undo()
  pub live can_redo = @history.can_redo()

  task follow_other_tabs {
    restart on progress.record_of(puzzle)

    // A win stays on show until Play again.
    if not @is_won { _ = catch_up() }
  }

  // Takes in what another tab has done, and returns whether there was anything. A move that finds
  // something is dropped, since it was meant for a wall that has gone.
  fn catch_up() -> Bool {
    progress.read_again()
    if progress.record_of(puzzle) == @known { return false }
    resume()
    true
  }

  // The steps to undo go too. They could erase another tab's work, or bring back a hinted wall from
  // an attempt that has ended.
  fn resume() {
    @known = progress.record_of(puzzle)
    @game = @known.resume(Game(puzzle.solution))
    @took_hint = @known.took_hint
    @held = none
    @notice = ""
    @history.clear()
  }

  // Every move goes through here. It ends any drag, and isn't a step to undo if it changes nothing.
  fn make_move(move: pure fn(edit Game)) {
    @held = none
    if catch_up() { return }
    var next = copy @game
    move(edit next)
    if next == @game { return }
    @history.record(@game)
    @game = next
    save()
    sounds.clack(@game.wall().size())
  }

  // A move of the chosen stencil, which its pin forbids.
  fn move_chosen(move: pure fn(edit Game, Size)) {
    index = @chosen
    if @game.pieces[index].is_pinned {
      refuse_pinned(index)
    } else {
      make_move(it => move(edit it, index))
    }
  }

  // Another tab may have done away with the reason, so this catches up as a move does.
  fn refuse(reason: Str) {
    @held = none
    if not catch_up() { @notice = reason }
  }

  fn refuse_pinned(index: Size) { refuse("{stencil_name(index)} is pinned.") }

  fn save() {
    @notice = ""
    @took_hint = @known.took_hint
    progress.save_move(puzzle, @game)
    @known = progress.record_of(puzzle)
  }

  pub fn choose(index: Size) {
    if @held is not none or index == @chosen { return }
    @chosen = index
    @notice = ""
  }

  pub fn choose_next() {
    choose(@game.unpinned_from((@chosen + 1) % @game.pieces.size))
  }

  pub fn turn() {
    if not @game.pieces[@chosen].is_pinned and edit @held is some(held) {
      held.turn()
      return
    }

    move_chosen((edit it, index) => it.turn(index))
  }

  // A stencil that's off the wall is laid on it first.
  pub fn nudge(across: Int, down: Int) {
    piece = @game.pieces[@chosen]
    pose = piece.stencil.pose
    moved = pose.shifted(across, down)
    move_chosen((edit it, index) => it.lay(index, if piece.is_laid { moved } else { pose }))
  }

  pub fn slide(across: Int, down: Int) {
    // This comes first, since another tab may have laid what this one hasn't shown.
    if catch_up() { return }
    first_laid = @game.pieces.find_where(piece => piece.is_laid) else return
    if not @game.pieces.any(piece => piece.is_laid_and_unpinned()) {
      refuse_pinned(if @game.pieces[@chosen].is_pinned { @chosen } else { first_laid })
    } else if not @game.has_room_to_slide(across, down) {
      refuse("There's no room to slide that way.")
    } else {
      make_move(it => it.slide(across, down))
    }
  }

  pub fn take_off() { move_chosen((edit it, index) => it.take_off(index)) }

  pub fn toggle_pin() {
    index = @chosen
    make_move(it => if it.pieces[index].is_pinned { it.unpin(index) } else { it.pin(index) })
  }

  pub fn take_hint() {
    if catch_up() { return }
    progress.save_hint(puzzle)
    @known = progress.record_of(puzzle)
    hint = next_hint(@game) else return
    @chosen = hint.index
    make_move(it => hint.carry_out(edit it))
    if hint.advice is :unpin {
      @notice = "The known solution has {stencil_name(@chosen)} elsewhere."
    }
  }

  pub fn clear() {
    make_move(it => it.clear())
    choose(@game.unpinned_from(0))
  }

  // The win ended its attempt, so this starts afresh, unless another tab has begun the next one.
  pub fn play_again() {
    progress.read_again()
    resume()

    // Only a wall that was saved by hand, or for an older puzzle, can come back won.
    if @game.is_won() {
      @game = Game(puzzle.solution)
      save()
    }

    @chosen = 0
    sounds.clack(@game.wall().size())
  }

  pub fn undo_move() {
    @held = none
    if not catch_up() and @history.undo(edit @game) { save() }
  }

  pub fn redo_move() {
    @held = none
    if not catch_up() and @history.redo(edit @game) { save() }
  }

  pub fn press_on_card(pointer: Int, index: Size, at: Point) {
    if is_free(pointer) { hold(pointer, Grip.from_card(@game, index, at)) }
  }

  // A press on bare lockers brings the chosen stencil there, if it isn't on the wall yet.
  pub fn press_on_wall(pointer: Int, at: Point) {
    if not is_free(pointer) { return }
    if stencil_under(@game, @chosen, at) is some(index) {
      hold(pointer, Grip.on_wall(@game, index, at))
    } else if not @game.pieces[@chosen].is_laid {
      hold(pointer, Grip.brought_to(@game, @chosen, at))
    } else if @game.pieces[@chosen].stencil.squares().has(at.square()) {
      // Only its pin can have kept the press from taking it.
      refuse_pinned(@chosen)
    }
  }

  // If the same pointer presses again, its release was never reported.
  fn is_free(pointer: Int) -> Bool { @held is none or pointer == @holding_pointer }

  fn hold(pointer: Int, take new_grip: Grip) {
    @was_chosen = new_grip.index == @chosen
    @chosen = new_grip.index
    @notice = ""
    @holding_pointer = pointer
    @held = new_grip
  }

  pub fn drag(pointer: Int, at: Point) {
    if pointer != @holding_pointer { return }
    if edit @held is some(held) { held.move_to(at) }
    if @held is some(held) and held.is_drag and @game.pieces[held.index].is_pinned {
      refuse_pinned(held.index)
    }
  }

  // One tap chooses a stencil, and a tap on the chosen one turns it.
  pub fn let_go(pointer: Int) {
    if pointer != @holding_pointer { return }
    ended = @held.take() else return
    if ended.is_drag { make_move(it => ended.drop_in(edit it)) } else if @was_chosen { turn() }
  }

  pub fn cancel_drag() { @held = none }

  pub fn lose_pointer(pointer: Int) {
    if pointer == @holding_pointer { cancel_drag() }
  }
}

fn stencil_name(index: Size) -> Text { "{student_at(index).first_name}'s stencil" }

fn previewed(take game: Game, held: Grip?) -> Game {
  if held is some(it) and it.is_drag { it.drop_in(edit game) }
  game
}
