// The controls for the twirl, and for the frame that the canopy goes on.
import icons { Icon }
import ./editor
import ./frame { Frame }
import ./slider { Slider }
import ./studio
import ./turntable

pub view TwirlPanel() {
  <div class="choice">
    <h2>"The twirl"</h2>
    <button on.click={turntable.play_or_pause()}>
      if turntable.is_playing {
        <Icon name={icons.pause}/>"Pause"
      } else {
        <Icon name={icons.play}/>"Play"
      }
    </button>
  </div>
  <div class="sliders">
    <Slider
      label="Speed"
      at={turntable.turns_a_minute}
      low={1}
      high={150}
      reading="{turntable.turns_a_minute} rpm"
      on.slide={turntable.set_pace(value)}
    />
    <Slider
      label="Tilt"
      at={turntable.tilt}
      low={0}
      high={55}
      reading="{turntable.tilt}°"
      on.slide={turntable.set_tilt(value)}
    />
  </div>
  <Rings/>
  <h2>"The frame"</h2>
  <FrameSliders/>
}

view Rings() {
  <figure class="rings">
    <svg viewBox="-1 -1 2 2" role="img" aria-label="The rings of color">
      for i, color in reverse studio.rings key i {
        <circle r={F64(i + 1) / F64(studio.rings.size)} fill={color}/>
      }
    </svg>
    <figcaption class="hint">
      "Spun fast, your pattern melts into these rings. Turn up the speed to watch it happen."
    </figcaption>
  </figure>
}

pub view FrameSliders() {
  live frame = studio.frame
  live count = studio.lines.directions.count

  <div class="sliders">
    <Slider
      label="Ribs"
      at={@frame.ribs}
      low={5}
      high={18}
      reading="{@frame.ribs}"
      on.slide={editor.adjust_frame(Frame { ..@frame, ribs: value })}
    />
    <Slider
      label="Slope"
      at={@frame.slope}
      low={0}
      high={35}
      reading="{@frame.slope}°"
      on.slide={editor.adjust_frame(Frame { ..@frame, slope: value })}
    />
    <Slider
      label="Bow"
      at={@frame.bow}
      low={0}
      high={100}
      step={5}
      reading="{@frame.bow}%"
      on.slide={editor.adjust_frame(Frame { ..@frame, bow: value })}
    />
  </div>
  if @frame.ribs % @count != 0 {
    <p class="hint">
      "With {@count} or {2 * @count} ribs, the frame would share the symmetry of {@count} directions."
    </p>
  }
}
