// The buttons in the stage's corner, which work on the whole design.
import icons { Icon }
import ./sharing
import ./studio

pub view Toolbar() {
  <div class="toolbar">
    <button
      class="ghost icon"
      aria-label="Undo"
      title="Undo"
      disabled={not studio.can_undo}
      on.click={studio.undo()}
    >
      <Icon name={icons.undo_2}/>
    </button>
    <button
      class="ghost icon"
      aria-label="Redo"
      title="Redo"
      disabled={not studio.can_redo}
      on.click={studio.redo()}
    >
      <Icon name={icons.redo_2}/>
    </button>
    <button
      class="ghost icon"
      aria-label="Copy a link"
      title="Copy a link"
      on.click={sharing.copy_link()}
    >
      <Icon name={icons.link}/>
    </button>
  </div>
}
