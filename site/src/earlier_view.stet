// The list of earlier designs, to pick from.
import widgets/dialog
import ./captions
import ./design { Design }
import ./editor
import ./thumbnail { Thumbnail, close_up_of }

pub view EarlierDesigns() {
  if editor.earlier_designs.is_empty() { return }

  // It takes the focus from an entry that's removed.
  <section class="earlier" aria-labelledby="earlier" tabindex="-1">
    <h2 id="earlier">"Earlier designs"</h2>
    <ul>
      for design in editor.earlier_designs key design row_height 60 { <Entry design={design}/> }
    </ul>
  </section>
}

view Entry(design: Design) {
  live close_up = close_up_of(design)
  live name = captions.measurements(design.frame)

  action ask_to_remove() {
    skip if running

    is_sure = await dialog.confirm(
      "Remove this earlier design?",
      detail: "Its frame is {@name}. Undo won't put it back on the list.",
      accept: "Remove",
      is_destructive: true,
    )
    if is_sure { editor.remove_earlier(design) }
  }

  <li>
    <button class="plain pick" on.click={editor.pick_earlier(design)}>
      <Thumbnail close_up={@close_up} palette={design.palette}/>
      {@name}
    </button>
    <button class="ghost" aria-label="Remove {@name}" on.click={ask_to_remove()}>"Remove"</button>
  </li>
}
