// A row of patterns to start from.
import icons { Icon }
import ./patchwork { Patchwork }
import ./starters { Starter, surprise, thumbnail_radius }
import ./studio

// They're grown once, and not each time that the row appears.
var thumbnails = Starter.all.map(starter => starter.thumbnail())

pub view Starters() {
  <div class="starters" role="group" aria-label="Patterns to start from">
    for i, starter in Starter.all key i {
      design = starter.applied_to(studio.design)
      <button class="plain" aria-pressed={design == studio.design} on.click={studio.change(design)}>
        <svg
          viewBox="{-thumbnail_radius} {-thumbnail_radius} {2 * thumbnail_radius} {2 * thumbnail_radius}"
          aria-hidden="true"
        >
          <Patchwork pieces={@thumbnails[i]} palette={design.palette}/>
        </svg>
        {starter.label}
      </button>
    }
  </div>
}

pub view Surprise() {
  <button on.click={studio.change(surprise(studio.design))}>
    <Icon name={icons.dices}/>"Surprise me"
  </button>
}
