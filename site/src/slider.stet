// A slider in a row, between its name and what it's set to.
pub view Slider(label: Str, at: Int, low: Int, high: Int, reading: Str, on.slide: Int) {
  <label class="slider">
    <span>{label}</span>
    <input
      type="range"
      aria-label={label}
      aria-valuetext={reading}
      min={low}
      max={high}
      value={at}
      on.input={on.slide(value)}
    />
    <span class="reading">{reading}</span>
  </label>
}
