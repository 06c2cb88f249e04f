// The player's press on a stencil, from when the pointer goes down until it lifts.
import ./game { Game }
import ./grip { Grip, stencil_under }
import ./lockers { point_of }
import ./point { Point }

// `was_chosen` is whether its stencil was already the chosen one when it was pressed.
data Press { pointer: Int, was_chosen: Bool, grip: Grip }

// This makes no move itself. It tells its owner what the player has done to which stencil.
pub helper pressing(
  game: Game,
  chosen: Size,
  on.choose: Size,
  on.turn,
  on.drop: Grip,
  on.move_pinned: Size,
) {
  var press: Press? = none

  pub live grip = @press?.grip
  pub live is_under_way = @press is not none

  pub fn begin_on_card(pointer: Int, index: Size, at: Point) {
    if is_free_for(pointer) { begin(pointer, Grip.from_card(game, index, at)) }
  }

  // A press on bare lockers brings the chosen stencil there, if it isn't on the wall yet.
  pub fn begin_on_wall(pointer: Int, at: Point) {
    if not is_free_for(pointer) { return }
    if stencil_under(game, chosen, at) is some(index) {
      begin(pointer, Grip.on_wall(game, index, at))
    } else if not game.pieces[chosen].is_laid {
      begin(pointer, Grip.brought_to(game, chosen, at))
    } else if game.pieces[chosen].stencil.squares().has(at.square()) {
      // Only its pin can have kept the press from taking it.
      on.move_pinned(chosen)
    }
  }

  // Other fingers are ignored while one holds a stencil. If the same pointer presses again, its
  // release was never reported.
  fn is_free_for(pointer: Int) -> Bool { @press is none or @press?.pointer == pointer }

  fn begin(pointer: Int, take new_grip: Grip) {
    index = new_grip.index
    @press = Press { pointer, was_chosen: index == chosen, grip: new_grip }
    on.choose(index)
  }

  pub fn move_to(pointer: Int, at: Point) {
    if @press?.pointer != pointer { return }
    if edit @press is some(press) { press.grip.move_to(at) }
    if @grip is some(grip) and grip.is_drag and game.pieces[grip.index].is_pinned {
      on.move_pinned(grip.index)
    }
  }

  pub fn turn_stencil() {
    if edit @press is some(press) { press.grip.turn() }
  }

  // One tap chooses a stencil, and a tap on the chosen one turns it.
  pub fn let_go(pointer: Int) {
    if @press?.pointer != pointer { return }
    ended = @press.take() else return
    if ended.grip.is_drag { on.drop(ended.grip) } else if ended.was_chosen { on.turn() }
  }

  pub fn cancel() { @press = none }

  pub fn lose_pointer(pointer: Int) {
    if @press?.pointer == pointer { cancel() }
  }
}

// Follows a press that began on one of its children. A child begins one in its `on.pointerdown`,
// and needs an empty `on.pointermove` too, so that it keeps the pointer beyond its own edges.
pub view PressArea(press: pressing, children: view()) {
  <div
    on.pointermove={if press.is_under_way { press.move_to(event.id, point_of(event)) }}
    on.pointerup={press.let_go(event.id)}
    on.pointercancel={press.lose_pointer(event.id)}
    on.lostpointercapture={press.lose_pointer(event.id)}
    on.contextmenu={if press.is_under_way { event.prevent_default() }}
  >
    children()
  </div>
}
