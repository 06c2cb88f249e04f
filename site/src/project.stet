// What the workshop keeps between visits.
import json { Json }
import ./cutter { StencilCount }
import ./links
import ./picture { Picture }
import ./stencil { Stencil }
import ./wall { open_doors }

// The picture and the last cut are kept as they're written in a link.
pub data Project {
  title: Text = "",
  count: StencilCount = 3,
  picture: Text = "",
  last_cut: Text = "",
}

pub Project is Json

pub fn Project.drawing(self) -> Picture { links.decode_picture(@picture) else Picture.blank() }

// A cut is only offered while it matches the drawing and the slider.
pub fn Project.offered_cut(self) -> List<Stencil>? {
  stencils = try links.decode(@last_cut)
  if stencils.size == @count and open_doors(stencils) == @drawing() { stencils } else { none }
}

// The parts of a project that one step sets. It leaves the others alone.
pub data Step { picture: Text? = none, cut: Text? = none }

// Returns the step that takes this one back. A cut brings its own number of stencils.
pub fn Project.apply(edit self, step: Step) -> Step {
  var back = Step {}
  if step.picture is some(picture) { back.picture = replace(edit @picture, picture) }
  if step.cut is some(cut) {
    back.cut = replace(edit @last_cut, cut)
    if links.decode(cut) is some(stencils) and StencilCount.of(stencils.size) is some(count) {
      @count = count
    }
  }

  back
}
