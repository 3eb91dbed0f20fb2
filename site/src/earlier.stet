// The designs of one's own that others have replaced, with the newest first.
import json { Json }
import ./design { Design }

// The page opens with this, so it needs no keeping.
const opening = Design {}

pub type Earlier { pub readonly designs: List<Design> }
  claim not @designs.has(opening)
  // allow(slow-guard): Each design is added by hand, so there are never many.
  claim every i in 0..@designs.size {
    every j in 0..i { @designs[j] != @designs[i] }
  }

pub Earlier is Json

pub fn Earlier.new() -> Earlier { Earlier { designs: [] } }

pub fn Earlier.add(edit self, design: Design) {
  spec is_new = design != opening and not old @designs.has(design)
  claim if is_new { @designs == [design] + old @designs } else { @designs == old @designs }

  // Nothing is lost.
  claim design == opening or @designs.has(design)
  claim every other in old @designs { @designs.has(other) }

  if design != opening and not @designs.has(design) { @designs.insert(0, design) }
}

pub fn Earlier.remove(edit self, design: Design) {
  claim @designs == (old @designs).filter(other => other != design)

  @designs.retain(other => other != design)
}
