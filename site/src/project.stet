// What the workshop keeps between visits.
import json { Json }
import ./cutter { StencilCount }
import ./links
import ./picture { Picture }
import ./stencil { Stencil }
import ./wall { open_doors }

// A drawing that was cleared, and the cut that was offered with it.
pub data Cleared { picture: Text, cut: Text? = none }
pub Cleared is Json

// Pictures and cuts are kept as they're written in a link.
pub data Project {
  title: Text = "",
  count: StencilCount = 3,
  picture: Text = "",
  last_cut: Text = "",
  cleared: Cleared? = none,
}

pub Project is Json

pub fn Project.drawing(self) -> Picture { links.decode_picture(@picture) else Picture.blank() }

// A cut is only offered while it matches the drawing and the slider.
pub fn Project.offered_cut(self) -> List<Stencil>? {
  stencils = try links.decode(@last_cut)
  if stencils.size == @count and open_doors(stencils) == @drawing() { stencils } else { none }
}

// The parts of a project that one step sets. It leaves the others alone.
pub data Step { picture: Text? = none, cut: Text? = none, cleared: Cleared? = none }

pub fn Project.step_to_clear(self) -> Step {
  cut: Text? = if @offered_cut() is none { none } else { @last_cut }
  Step { picture: links.encode_picture(Picture.blank()), cleared: Cleared { picture: @picture, cut } }
}

// This is only offered on a blank easel, so it never replaces a drawing.
pub fn Project.step_to_bring_back(self) -> Step? {
  cleared = try @cleared
  if @drawing().is_blank() { Step { picture: cleared.picture, cut: cleared.cut } } else { none }
}

// Takes a step, for the first time or for Redo, and returns what `undo` needs.
pub fn Project.apply(edit self, step: Step) -> Step {
  if step.cleared is some(cleared) { @cleared = cleared }
  @exchange(step)
}

// Returns the step for Redo. The last drawing that was cleared stays kept.
pub fn Project.undo(edit self, way_back: Step) -> Step { @exchange(way_back) }

// Sets the step's picture and cut, and returns the step with the old ones in their place. A cut
// brings its own number of stencils.
fn Project.exchange(edit self, take step: Step) -> Step {
  if step.picture is some(picture) { step.picture = replace(edit @picture, picture) }
  if step.cut is some(cut) {
    if links.decode(cut) is some(stencils) and StencilCount.of(stencils.size) is some(count) {
      @count = count
    }

    step.cut = replace(edit @last_cut, cut)
  }

  step
}
