// What the workshop keeps between visits.
import json { Json }
import ./cutter { StencilCount }
import ./links
import ./picture { Picture, door_count }
import ./stencil { Stencil }
import ./wall { layers_over, open_doors }

// A drawing that was cleared, and the cut that was offered with it.
pub data Cleared { picture: Text, cut: Text? = none }
pub Cleared is Json

// Pictures and cuts are kept as they're written in a link.
pub data Project {
  title: Text = "",
  count: StencilCount = 3,
  picture: Text = "",
  last_cut: Text = "",
  cleared: Cleared? = none,
}

pub Project is Json

pub fn Project.drawing(self) -> Picture { links.decode_picture(@picture) else Picture.blank() }

// A cut is only offered while it matches the drawing and the slider.
pub fn Project.offered_cut(self) -> List<Stencil>? {
  claim if result is some(stencils) {
    stencils.size == @count and every door in 0..door_count {
      @drawing().has(door) == (layers_over(stencils, door) % 2 == 1)
    }
  }

  stencils = try links.decode(@last_cut)
  if stencils.size == @count and open_doors(stencils) == @drawing() { stencils } else { none }
}

// The parts of a project that one step sets. It leaves the others alone.
pub data Step { picture: Text? = none, cut: Text? = none, cleared: Cleared? = none }

pub fn Project.step_to_clear(self) -> Step {
  cut: Text? = if @offered_cut() is none { none } else { @last_cut }
  Step {
    picture: links.encode_picture(Picture.blank()),
    cleared: Cleared { picture: @picture, cut },
  }
}

// This is only offered on a blank easel, so it never replaces a drawing.
pub fn Project.step_to_bring_back(self) -> Step? {
  claim (result is not none) == (@cleared is not none and @drawing().is_blank())

  cleared = try @cleared
  if @drawing().is_blank() { Step { picture: cleared.picture, cut: cleared.cut } } else { none }
}

// Takes a step, for the first time or for Redo, and returns what `undo` needs.
pub fn Project.apply(edit self, step: Step) -> Step {
  claim @title == old @title
  claim @cleared == if step.cleared is none { old @cleared } else { step.cleared }

  if step.cleared is some(cleared) { @cleared = cleared }
  @exchange(step)
}

// Returns the step for Redo. The last drawing that was cleared stays kept.
pub fn Project.undo(edit self, way_back: Step) -> Step {
  claim @title == old @title and @cleared == old @cleared

  @exchange(way_back)
}

// Sets the step's picture and cut, and returns the step with the old ones in their place. A cut
// brings its own number of stencils.
fn Project.exchange(edit self, step: Step) -> Step {
  claim @picture == (step.picture else old @picture) and @last_cut == (step.cut else old @last_cut)
  claim @count == if step.cut is some(cut) { count_of(cut) else old @count } else { old @count }

  var way_back = copy step
  if step.picture is some(picture) { way_back.picture = replace(edit @picture, picture) }
  if step.cut is some(cut) {
    way_back.cut = replace(edit @last_cut, cut)
    if count_of(cut) is some(count) { @count = count }
  }

  way_back
}

fn count_of(cut: Str) -> StencilCount? { StencilCount.of((try links.decode(cut)).size) }

// Undoing a cut leaves the drawing, and brings back the earlier cut with its number of stencils.
// The slider stays if there was no earlier cut, or if it has one stencil, which the slider can't
// show. The workshop never makes such a cut, but a save that was edited by hand can hold one.
pub fn undoes_a_cut(before: Project, cut: Text, slider: StencilCount) -> Bool {
  claim result

  var project = copy before
  way_back = project.apply(Step { cut })
  project.count = slider
  _ = project.undo(way_back)
  earlier_count = links.decode(before.last_cut)?.size else 0
  project.picture == before.picture
    and project.last_cut == before.last_cut
    and project.count == if earlier_count >= 2 { earlier_count } else { slider }
}

// Undo takes back any step's drawing and cut.
pub fn undoes(before: Project, step: Step) -> Bool {
  claim result

  var project = copy before
  way_back = project.apply(step)
  _ = project.undo(way_back)
  project.picture == before.picture and project.last_cut == before.last_cut
}

// Undo and then Redo leave the same drawing and cut, and a cut that was on offer still is.
pub fn redoes(before: Project, way_back: Step) -> Bool {
  claim result

  var project = copy before
  step = project.undo(way_back)
  _ = project.apply(step)
  project.picture == before.picture
    and project.last_cut == before.last_cut
    and (before.offered_cut() is none or project.offered_cut() == before.offered_cut())
}

// Whatever has been done since Clear, a blank easel gets back that drawing and the cut on offer.
pub fn brings_back(before: Project, take later: Project) -> Bool {
  claim result

  var project = copy before
  _ = project.apply(project.step_to_clear())
  later.cleared = project.cleared
  step = later.step_to_bring_back() else return not later.drawing().is_blank()
  _ = later.apply(step)
  later.picture == before.picture
    and (before.offered_cut() is none or later.offered_cut() == before.offered_cut())
}
