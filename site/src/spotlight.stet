// What's being pointed at, which both the loom and the canopy pick out.
pub var family: Size? = none

pub fn light_family(family: Size?) { @family = family }
