// The workshop in one tab, against a plain model of README.md's rule 11 that keeps whole copies.
import random
import test_tabs { BrowserTab }
import ./gestures { press_at }
import ./maker { block, cut_into, offered, with_the_block }
import ./player { open_lockers }

with test_tabs

data ModelCut { link: Text, drawing: List<Int>, count: Int }
data Work { drawing: List<Int>, cut: ModelCut? = none }
data ModelStep { before: Work, after: Work, has_cut: Bool = false, kept: Work? = none }

data Model {
  work: Work,
  slider: Int = 2,
  kept: Work? = none,
  done: List<ModelStep> = [],
  undone: List<ModelStep> = [],
}

fn Model.offered(self) -> ModelCut? {
  made = try @work.cut
  if made.drawing == @work.drawing and made.count == @slider { made } else { none }
}

fn Model.show(edit self, work: Work, has_cut: Bool) {
  @work = work
  if has_cut and work.cut is some(made) { @slider = made.count }
}

fn Model.forward(edit self, step: ModelStep) {
  @show(step.after, step.has_cut)
  if step.kept is some(kept) { @kept = kept }
  @done.push(step)
}

fn Model.add(edit self, take after: Work, has_cut: Bool = false, take kept: Work? = none) {
  step = ModelStep { before: @work, after, has_cut, kept }
  @undone.clear()
  @forward(step)
}

type Press = flip | slide | cut | clear_or_bring_back | undo | redo | reload

fn Model.press(edit self, tab: BrowserTab, press: Press) {
  work = copy @work
  match press {
    :flip => {
      press_at(tab, :locker(100))
      tab.pointer_up()
      others = work.drawing.filter(locker => locker != 100)
      @add(Work { ..work, drawing: if others == work.drawing { others + [100] } else { others } })
    }
    :slide => {
      @slider = if @slider == 2 { 3 } else { 2 }
      tab.type("Stencils", "{@slider}")
    }
    :cut => if work.drawing.size >= 3 * @slider {
      made = ModelCut { link: cut_into(tab, @slider), drawing: work.drawing, count: @slider }
      if made != work.cut { @add(Work { ..work, cut: made }, has_cut: true) }
    }
    :clear_or_bring_back => if not work.drawing.is_empty() {
      tab.click("Clear")
      kept = Work { ..work, cut: @offered() }
      @add(Work { ..work, drawing: [] }, kept: kept)
    } else if @kept is some(kept) {
      tab.click("Bring it back")
      has_cut = kept.cut is not none
      @add(if has_cut { kept } else { Work { ..work, drawing: kept.drawing } }, has_cut: has_cut)
    }
    :undo => if @done.pop() is some(step) {
      tab.click("Undo")
      @show(step.before, step.has_cut)
      @undone.push(step)
    }
    :redo => if @undone.pop() is some(step) {
      tab.click("Redo")
      @forward(step)
    }
    :reload => {
      tab.reload()
      @done.clear()
      @undone.clear()
    }
  }
}

test "whatever is pressed, the workshop matches the model" {
  set_time_limit(120s)

  // A run takes seconds, so there are a few seeds. The list makes some presses likelier.
  var rng = random.new(each(0..6))
  presses = Press.all[..] + [Press.cut, :clear_or_bring_back, :undo, :undo, :undo, :redo, :redo]
  tab = with_the_block()
  tab.reload()
  var model = Model { work: Work { drawing: block() }, slider: 3 }
  for turn in 0..30 {
    model.press(tab, if turn == 0 { :cut } else { presses[rng.below(presses.size)] })
    expect open_lockers(tab) == model.work.drawing and offered(tab) == model.offered()?.link
    expect tab.value("Stencils") == "{model.slider}"
    expect tab.is_disabled("Undo") == model.done.is_empty()
    expect tab.is_disabled("Redo") == model.undone.is_empty()
  }
}
