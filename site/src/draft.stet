// The design that's shown, and one's own, which is the one to save.
import ./design { Design }

pub type Draft {
  pub readonly shown: Design,
  pub readonly own: Design,
  // Whether a link has been opened, and has yet to replace one's own design.
  is_from_link: Bool = false,
  // The design of one's own that the step to this draft replaced, unless it just edited that.
  pub readonly replaced: Design? = none,
}
  claim @is_from_link or @shown == @own

pub fn Draft.of(design: Design) -> Draft { Draft { shown: design, own: design } }

pub fn Draft.looking_at(self, link: Design) -> Draft {
  claim result.shown == link and result.is_from_link
  claim result.own == @own and result.replaced is none

  Draft { shown: link, own: @own, is_from_link: true }
}

pub fn Draft.changed_to(self, design: Design) -> Draft {
  claim result.shown == design and result.own == design
  claim if @is_from_link { result.keeps(@own) } else { result.replaced is none }
  claim result.is_from_link == (@is_from_link and design == @own)

  if not @is_from_link { return Draft.of(design) }

  // A link's design may pass through one's own on its way to another.
  if design == @own { @looking_at(design) } else { @replaced_by(design) }
}

pub fn Draft.replaced_by(self, design: Design) -> Draft {
  claim result.shown == design and result.own == design and not result.is_from_link
  claim result.keeps(@own)
  claim result.replaced is none or result.replaced == @own

  Draft { shown: design, own: design, replaced: @own }
}

spec fn Draft.keeps(self, design: Design) -> Bool { @own == design or @replaced == design }
