// A slider in a row, between its name and what it's set to.
pub view Slider(
  label: Str,
  at: Int,
  low: Int,
  high: Int,
  step: Int = 1,
  reading: Str,
  on.slide: Int,
) {
  <label class="slider">
    <span>{label}</span>
    <input
      type="range"
      aria-label={label}
      aria-valuetext={reading}
      min={low}
      max={high}
      step={step}
      value={at}
      on.input={on.slide(value)}
    />
    <span class="reading">{reading}</span>
  </label>
}
