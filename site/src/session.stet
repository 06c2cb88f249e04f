// The state of one puzzle on the screen.
import extra/undo
import ./game { Game }
import ./puzzles { Puzzle }
import ./stencil { Pose }

pub helper session(puzzle: Puzzle) {
  pub var game = Game(puzzle.solution)

  // The stencil that the keys and the buttons act on.
  pub var chosen: Size = 0

  var history = undo.History<Game>.new()

  pub live is_won = @game.is_won()
  pub live can_undo = @history.can_undo()
  pub live can_redo = @history.can_redo()

  // Every move goes through here. One that changes nothing isn't a step to undo.
  fn play(move: pure fn(edit Game)) {
    var next = copy @game
    move(edit next)
    if next == @game { return }
    @history.record(@game)
    @game = next
  }

  pub fn choose(index: Size) { @chosen = index }

  pub fn choose_next() { @chosen = (@chosen + 1) % @game.pieces.size }

  pub fn turn() {
    index = @chosen
    play(it => it.turn(index))
  }

  // A stencil that's off the wall is laid on it first.
  pub fn nudge(across: Int, down: Int) {
    index = @chosen
    piece = @game.pieces[index]
    pose = piece.stencil.pose
    moved = Pose { ..pose, column: pose.column + across, row: pose.row + down }
    play(it => it.lay(index, if piece.is_laid { moved } else { pose }))
  }

  pub fn take_back() {
    index = @chosen
    play(it => it.take_back(index))
  }

  pub fn start_over() { play(it => it = Game(it.solution)) }

  pub fn undo_move() { @history.undo(edit @game) }

  pub fn redo_move() { @history.redo(edit @game) }
}
