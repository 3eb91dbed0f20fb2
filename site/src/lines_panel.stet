// The controls for the lines that the pattern grows from.
import ./canopy { Percent }
import ./captions
import ./design { Design, Lines }
import ./earlier_view { EarlierDesigns }
import ./editor
import ./families
import ./grid { Directions }
import ./loom_view { Loom }
import ./slider { Slider }
import ./spotlight
import ./starters_view { Starters, Surprise }
import ./studio

pub view LinesPanel() {
  <Starters/>
  <div class="choice">
    <h2 id="directions">"Directions"</h2>
    <div class="segmented" role="group" aria-labelledby="directions">
      for directions in Directions.all {
        <button
          aria-label="{directions.count} directions"
          aria-pressed={directions == studio.lines.directions}
          on.click={editor.change(
            studio.design.with_lines(studio.lines.with_directions(directions))
          )}
        >
          "{directions.count}"
        </button>
      }
    </div>
    <Surprise/>
  </div>
  <figure class="loom-figure">
    <Loom/>
    <figcaption>
      "Drag a line to slide its family. Each dot is a diamond near the hub."
      if not loom_view.meetings.is_empty() {
        " Amber marks where three met."
      } else if not studio.canopy.settled.meetings.is_empty() {
        " Three met outside this circle."
      }
    </figcaption>
  </figure>
  <div class="sliders">
    <AllTogether/>
    for family, offset in studio.lines.offsets key family {
      <FamilySlider family={family} offset={offset}/>
    }
  </div>
  <Slider
    label="Fineness"
    at={studio.radius}
    low={6}
    high={20}
    reading="{studio.radius}"
    on.slide={editor.adjust(Design { ..studio.design, radius: value })}
  />

  // It's last, since it can grow in the middle of a drag, and would push away what's being dragged.
  <EarlierDesigns/>
}

view AllTogether() {
  live common = studio.lines.common_offset()

  <Slider
    class="together"
    label="All together"
    at={@common else studio.lines.offsets[0]}
    low={0}
    high={99}
    reading={if @common is some(offset) { "{offset}%" } else { "mixed" }}
    speaks_reading={false}
    on.slide={editor.adjust_lines(Lines.even(studio.lines.directions, value))}
  />
}

view FamilySlider(family: Size, offset: Percent) {
  live is_nudged = studio.canopy.settled.nudges[family] > 0
  live nudged_to = studio.canopy.settled.grid.families[family].offset

  <Slider
    class="family"
    label="Family {family + 1}"
    at={offset}
    low={0}
    high={99}
    reading={if @is_nudged { captions.percent(@nudged_to) } else { "{offset}%" }}
    speaks_reading={false}
    is_nudged={@is_nudged}
    on.slide={editor.adjust_lines(studio.lines.slid(family, to: value))}
    on.pointerenter={spotlight.light_family(family)}
    on.pointerleave={spotlight.light_family(none)}
    // A click gives it the focus too, and the lines would then stay over the canopy.
    on.keyup={
      if event.key == "Tab" or event.key.starts_with("Arrow") { spotlight.light_family(family) }
    }
    on.focusout={if spotlight.family == family { spotlight.light_family(none) }}
  >
    view shown_label() {
      "Family " <families.Badge family={family} count={studio.lines.directions.count}/>
    }
  </Slider>
}
