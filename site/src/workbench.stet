// The state of the workshop: its project, which every tab shares, and this tab's steps to undo.
import storage
import ./cutter { StencilCount, cut, doors_per_stencil }
import ./easel { Dab }
import ./links
import ./project { Project, Step }

// Past this many, the oldest step is forgotten.
const most_steps = 1000

pub helper workbench() {
  // Undo and Redo each take the last step of their own list, and put its way back on the other's.
  var to_undo = List<Step>()
  var to_redo = List<Step>()

  live project = storage.slot("project", Project {}, on.outside_change: forget_steps())

  pub live title = @project.value.title
  pub live count = @project.value.count
  pub live picture = @project.value.drawing()
  pub live offered_cut = @project.value.offered_cut()
  pub live doors_lacking = @count * doors_per_stencil - @picture.size()

  pub live can_undo = not @to_undo.is_empty()
  pub live can_redo = not @to_redo.is_empty()
  pub live can_bring_back = @project.value.step_to_bring_back() is not none
  pub live is_cutting = cut_picture.running

  // Takes in any save that this tab has missed, and returns whether there was one. The buttons
  // then do nothing, since they'd replace work that hasn't been seen.
  fn catch_up() -> Bool {
    shown = copy @project.value
    @project.read_again()
    @project.value != shown
  }

  // After another tab's change, they could erase its work.
  fn forget_steps() {
    @to_undo.clear()
    @to_redo.clear()
  }

  fn take_step(step: Step) {
    way_back = @project.change(it => it.apply(step))
    @to_undo.push(way_back)
    if @to_undo.size > most_steps { _ = @to_undo.remove(0) }
    @to_redo.clear()
  }

  pub fn undo() {
    if catch_up() { return }
    step = @to_undo.pop() else return
    way_back = @project.change(it => it.undo(step))
    @to_redo.push(way_back)
  }

  pub fn redo() {
    if catch_up() { return }
    step = @to_redo.pop() else return
    way_back = @project.change(it => it.apply(step))
    @to_undo.push(way_back)
  }

  pub fn set_title(text: Str) { @project.change(it => it.title = text) }

  pub fn set_count(stencils: StencilCount) { @project.change(it => it.count = stencils) }

  // A stroke's step starts with the drawing as it is, and its dabs are added as they come.
  pub fn begin_stroke() {
    _ = catch_up()
    take_step(Step { picture: @project.value.picture })
  }

  pub fn draw(dab: Dab) {
    _ = catch_up()

    // If Undo was pressed in the middle of a stroke, the rest of it is a new step.
    if @can_redo { begin_stroke() }
    drawn = links.encode_picture(dab.over(@picture))
    @project.change(it => it.picture = drawn)
  }

  pub fn clear() {
    if catch_up() { return }
    take_step(@project.value.step_to_clear())
  }

  pub fn bring_back() {
    if catch_up() { return }
    if @project.value.step_to_bring_back() is some(step) { take_step(step) }
  }

  pub action cut_picture() {
    skip if running

    // The search holds up the page, so the button gets a moment to show that it's busy.
    await sleep(50ms)
    if catch_up() { return }
    stencils = cut(@picture, @count, Random.below(1_000_000)) else return
    code = links.encode(stencils)
    if code != @project.value.last_cut { take_step(Step { cut: code }) }
  }
}
