// The keyboard's way to point at a picture. It's a stop of its own, which shows when it's focused.
import ./arrow_keys
import ./point { Point }

// The arrow keys move `place` among the `middles`, which are only worked out when a key needs them.
// `on.point` runs after each arrow, and as the focus comes.
//
// The middles can change under it, as when a change is undone. An arrow then goes on from where it
// was, or with `snaps`, from the nearest of the new ones.
pub view KeyPointer(
  edit place: Point,
  middles: fn() -> List<Point>,
  snaps: Bool = false,
  on.point,
  children: view(),
  ...div,
) {
  fn nearest() -> Point { arrow_keys.nearest(middles(), to: @place) else @place }

  fn go_to(found: Point?) {
    @place = found else @place
    on.point()
  }

  <div
    class="key-pointer"
    role="application"
    tabindex="0"
    on.focus={go_to(nearest())}
    on.keydown={
      direction = arrow_keys.direction_of(event.key) else return
      event.prevent_default()
      go_to(arrow_keys.next(middles(), if snaps { nearest() } else { @place }, direction))
    }
    ...
  >
    children()
  </div>
}
