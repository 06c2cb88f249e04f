// What the workshop keeps between visits.
import json { Json }
import ./cutter { StencilCount }
import ./links
import ./picture { Picture }
import ./stencil { Stencil }
import ./wall { open_doors }

// The picture and the last cut are kept as they're written in a link.
pub data Project {
  title: Text = "",
  count: StencilCount = 3,
  picture: Text = "",
  last_cut: Text = "",
}

pub Project is Json

pub fn Project.drawing(self) -> Picture { links.decode_picture(@picture) else Picture.blank() }

// A cut is only offered while it matches the drawing and the slider.
pub fn Project.offered_cut(self) -> List<Stencil>? {
  stencils = try links.decode(@last_cut)
  if stencils.size == @count and open_doors(stencils) == @drawing() { stencils } else { none }
}
