// The sliders for the frame that the canopy goes on, which the Twirl and Print steps share.
import ./editor
import ./frame { Frame }
import ./slider { Slider }
import ./studio

pub view FrameSliders() {
  live frame = studio.frame
  live count = studio.lines.directions.count

  <div class="sliders">
    <Slider
      label="Ribs"
      at={@frame.ribs}
      low={5}
      high={18}
      reading="{@frame.ribs}"
      on.slide={editor.adjust_frame(Frame { ..@frame, ribs: value })}
    />
    <Slider
      label="Slope"
      at={@frame.slope}
      low={0}
      high={35}
      reading="{@frame.slope}°"
      on.slide={editor.adjust_frame(Frame { ..@frame, slope: value })}
    />
    <Slider
      label="Bow"
      at={@frame.bow}
      low={0}
      high={100}
      step={5}
      reading="{@frame.bow}%"
      on.slide={editor.adjust_frame(Frame { ..@frame, bow: value })}
    />
  </div>
  if @frame.ribs % @count != 0 {
    <p class="hint">
      "With {@count} or {2 * @count} ribs, the frame would share the symmetry of {@count} directions."
    </p>
  }
}
