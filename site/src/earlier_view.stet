// The list of earlier designs, to pick from.
import ./captions
import ./design { Design }
import ./studio
import ./thumbnail { Thumbnail, middle_of }

pub view EarlierDesigns() {
  if studio.earlier_designs.is_empty() { return }

  <section class="earlier" aria-labelledby="earlier">
    <h2 id="earlier">"Earlier designs"</h2>
    <ul>
      for design in studio.earlier_designs key design { <Entry design={design}/> }
    </ul>
  </section>
}

view Entry(design: Design) {
  live pieces = middle_of(design)

  <li>
    <button class="plain pick" on.click={studio.pick(design)}>
      <Thumbnail pieces={@pieces} palette={design.palette}/>
      {captions.measurements(design.frame)}
    </button>
  </li>
}
