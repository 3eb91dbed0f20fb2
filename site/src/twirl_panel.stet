// The controls for the twirl, and for the frame that the canopy goes on.
import icons { Icon }
import ./frame_sliders { FrameSliders }
import ./slider { Slider }
import ./studio
import ./turntable

pub view TwirlPanel() {
  <div class="choice">
    <h2>"The twirl"</h2>
    <button on.click={turntable.play_or_pause()}>
      if turntable.is_playing {
        <Icon name={icons.pause}/>"Pause"
      } else {
        <Icon name={icons.play}/>"Play"
      }
    </button>
  </div>
  <div class="sliders">
    <Slider
      label="Speed"
      at={turntable.turns_a_minute}
      low={1}
      high={150}
      reading="{turntable.turns_a_minute} rpm"
      on.slide={turntable.set_pace(value)}
    />
    <Slider
      label="Tilt"
      at={turntable.tilt}
      low={0}
      high={55}
      reading="{turntable.tilt}°"
      on.slide={turntable.set_tilt(value)}
    />
  </div>
  <Rings/>
  <h2>"The frame"</h2>
  <FrameSliders/>
}

view Rings() {
  <figure class="rings">
    <svg viewBox="-1 -1 2 2" role="img" aria-label="The rings of color">
      for i, color in reverse studio.rings key i {
        <circle r={F64(i + 1) / F64(studio.rings.size)} fill={color}/>
      }
    </svg>
    <figcaption class="hint">
      "Spun fast, your pattern melts into these rings. Turn up the speed to watch it happen."
    </figcaption>
  </figure>
}
