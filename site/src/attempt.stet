// The attempt at a puzzle, which is saved at every move and shared by every tab that has it open.
import extra/undo
import ./game { Game }
import ./progress
import ./puzzles { Puzzle }

// `on.change` runs whenever the wall is replaced, whether by this tab or by another.
pub helper shared_attempt(puzzle: Puzzle, on.change) {
  // The attempt's record, as this tab last saved it or took it in.
  var known = progress.record_of(puzzle)

  pub var game = @known.resume(Game(puzzle.solution))

  // Whether a hint came before this wall. A win wipes that from the record, so it's kept here too.
  pub var took_hint = @known.took_hint

  var history = undo.History<Game>.new()

  pub live is_won = @game.is_won()
  pub live can_undo = @history.can_undo()
  pub live can_redo = @history.can_redo()

  task follow_other_tabs {
    restart on progress.record_of(puzzle)

    // A win stays on show until Play again.
    if not @is_won { _ = catch_up() }
  }

  // Takes in what another tab has done, and returns whether there was anything. A move that finds
  // something is dropped, since it was meant for a wall that has gone.
  pub fn catch_up() -> Bool {
    progress.read_again()
    if progress.record_of(puzzle) == @known { return false }
    resume()
    true
  }

  // The steps to undo go too. They could erase another tab's work, or bring back a hinted wall from
  // an attempt that has ended.
  fn resume() {
    @known = progress.record_of(puzzle)
    @game = @known.resume(Game(puzzle.solution))
    @took_hint = @known.took_hint
    @history.clear()
    on.change()
  }

  fn save() {
    @took_hint = @known.took_hint
    progress.save_move(puzzle, @game)
    @known = progress.record_of(puzzle)
    on.change()
  }

  // Returns whether the move was made. One that changes nothing isn't, so it's no step to undo.
  pub fn add_move(move: pure fn(edit Game)) -> Bool {
    if catch_up() { return false }
    var next = copy @game
    move(edit next)
    if next == @game { return false }
    @history.record(@game)
    @game = next
    save()
    true
  }

  // The caller catches up first, or this would pass over another tab's move.
  pub fn add_hint() {
    progress.save_hint(puzzle)
    @known = progress.record_of(puzzle)
  }

  pub fn undo() {
    if not catch_up() and @history.undo(edit @game) { save() }
  }

  pub fn redo() {
    if not catch_up() and @history.redo(edit @game) { save() }
  }

  // The win ended its attempt, so this starts afresh, unless another tab has begun the next one.
  pub fn play_again() {
    progress.read_again()
    resume()

    // Only a wall that was saved by hand, or for an older puzzle, can come back won.
    if @game.is_won() {
      @game = Game(puzzle.solution)
      save()
    }
  }
}
