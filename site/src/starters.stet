// Patterns to start from. They leave the frame alone, since that's a real thing that someone owns.
import ./canopy { Percent, Radius }
import ./coloring { Mode, Scheme }
import ./design { Design, Lines }
import ./grid { Directions }
import ./palettes { Swatch }
import ./touch_ups { TouchUps }

pub table Starter | label: Str | directions: Directions | offset: Percent | radius: Radius
    | mode: Mode | swatch: Swatch {
  penrose  | "Penrose"  | :five  | 20 | 13 | :star   | :carnival
  dahlia   | "Dahlia"   | :seven | 50 | 12 | :shape  | :lantern
  plume    | "Plume"    | :nine  | 50 | 14 | :shape  | :peacock
  delft    | "Delft"    | :five  | 50 | 14 | :star   | :porcelain
  maypole  | "Maypole"  | :seven | 14 | 16 | :ribbon | :sherbet
  sparkler | "Sparkler" | :nine  | 11 | 15 | :star   | :neon
}

pub fn Starter.applied_to(self, design: Design) -> Design {
  claim result.frame == design.frame
  claim result.touch_ups.list.is_empty()

  Design {
    ..design,
    lines: Lines.even(@directions, @offset),
    radius: @radius,
    scheme: Scheme { mode: @mode },
    palette: @swatch.palette(),
    touch_ups: TouchUps(),
  }
}

// It's always symmetric, since that looks best spinning.
pub fn surprise(design: Design) -> Design {
  claim result.frame == design.frame
  claim result.touch_ups.list.is_empty()

  Design {
    ..design,
    lines: Lines.even(any_of(Directions.all), 1 + Random.below(99)),
    scheme: Scheme { mode: any_of(Mode.all) },
    palette: any_of(Swatch.all).palette(),
    touch_ups: TouchUps(),
  }
}

fn any_of<T: Copy>(choices: [T]) -> T { choices[Random.below(choices.size)] }
