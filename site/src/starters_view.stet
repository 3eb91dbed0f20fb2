// A row of patterns to start from.
import icons { Icon }
import ./design { Design }
import ./editor
import ./starters { Starter, surprise }
import ./studio
import ./thumbnail { Thumbnail, close_up_of }

// They're grown once, and not each time that the row appears.
var thumbnails = Starter.all.map(starter => close_up_of(starter.applied_to(Design {})))

pub view Starters() {
  <div class="starters" role="group" aria-label="Patterns to start from">
    for i, starter in Starter.all key i {
      design = starter.applied_to(studio.design)
      <button class="plain" aria-pressed={design == studio.design} on.click={editor.change(design)}>
        <Thumbnail close_up={@thumbnails[i]} palette={design.palette}/>
        {starter.label}
      </button>
    }
  </div>
}

pub view Surprise() {
  <button on.click={editor.change(surprise(studio.design))}>
    <Icon name={icons.dices}/>"Surprise me"
  </button>
}
