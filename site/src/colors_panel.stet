// The controls for which tiles get which colors.
import colors
import ./color_key { Entry }
import ./coloring { Ink, Mode, Scheme, Spacing }
import ./design { Design }
import ./editor
import ./families
import ./palettes { Swatch }
import ./slider { Slider }
import ./studio

table explanation(mode: Mode) -> Str {
  :shape  => "Each shape of diamond has its own color."
  :ribbon => "The diamonds along one line make a ribbon. They're numbered outward from the hub."
  :star   => "A star is a ring of diamonds that meet at their sharp corners. Its color counts its points."
}

fn set_scheme(scheme: Scheme) { editor.change(Design { ..studio.design, scheme }) }

fn adjust_spacing(ribbon_spacing: Spacing) {
  editor.adjust(Design { ..studio.design, scheme: Scheme { ..studio.scheme, ribbon_spacing } })
}

pub view ColorsPanel() {
  <div class="choice">
    <h2 id="color-by">"Color by"</h2>
    <div class="segmented" role="group" aria-labelledby="color-by">
      for mode in Mode.all {
        <button
          aria-pressed={mode == studio.scheme.mode}
          on.click={set_scheme(Scheme { ..studio.scheme, mode })}
        >
          {mode.label}
        </button>
      }
    </div>
  </div>
  <p class="hint">{explanation(studio.scheme.mode)}</p>
  if studio.scheme.mode == :ribbon { <RibbonChoices/> }
  <Swatches/>
  <h2>"Your colors"</h2>
  <ul class="key">
    for entry in studio.color_key { <KeyRow entry={entry}/> }
  </ul>
}

view RibbonChoices() {
  live count = studio.lines.directions.count

  <div class="choice">
    <h2 id="ribbon-families">"Families"</h2>
    <div class="family-toggles" role="group" aria-labelledby="ribbon-families">
      for family in 0..@count {
        <button
          class="plain"
          aria-label="Ribbons of family {family + 1}"
          aria-pressed={not studio.scheme.plain_families.has(family)}
          on.click={set_scheme(studio.scheme.toggled(family))}
        >
          <families.Badge family={family} count={@count}/>
        </button>
      }
    </div>
  </div>
  <Slider
    label="Spacing"
    at={studio.scheme.ribbon_spacing}
    low={1}
    high={6}
    reading="1 in {studio.scheme.ribbon_spacing}"
    on.slide={adjust_spacing(value)}
  />
}

view Swatches() {
  <h2 id="palettes">"Palettes"</h2>
  <div class="swatches" role="group" aria-labelledby="palettes">
    for swatch in Swatch.all {
      palette = swatch.palette()
      <button
        class="plain"
        aria-pressed={palette == studio.palette}
        on.click={editor.change(Design { ..studio.design, palette })}
      >
        <span class="stripes">
          for ink in Ink.all { <span style.background-color={palette.color(ink)}></span> }
        </span>
        {swatch.label}
      </button>
    }
  </div>
}

view KeyRow(entry: Entry) {
  fn pick(hex: Str) {
    color = colors.parse(hex) else return
    editor.adjust(Design { ..studio.design, palette: studio.palette.with_color(entry.ink, color) })
  }

  <li>
    <input
      type="color"
      aria-label="Color {entry.ink.letter}"
      value={studio.palette.hex(entry.ink)}
      on.input={pick(value)}
    />
    <b>{entry.ink.letter}</b>
    <span class="meaning">{entry.meaning}</span>
    <small class="amount">{entry.amount()}</small>
  </li>
}
