// The buttons in the stage's corner, which work on the whole design.
import icons { Icon }
import ./editor
import ./sharing

pub view Toolbar() {
  <div class="toolbar">
    <button
      class="ghost icon"
      aria-label="Undo"
      title="Undo"
      disabled={not editor.can_undo}
      on.click={editor.undo()}
    >
      <Icon name={icons.undo_2}/>
    </button>
    <button
      class="ghost icon"
      aria-label="Redo"
      title="Redo"
      disabled={not editor.can_redo}
      on.click={editor.redo()}
    >
      <Icon name={icons.redo_2}/>
    </button>
    <button
      class="ghost icon"
      aria-label="Copy a link"
      title="Copy a link"
      on.click={sharing.copy_link()}
    >
      <Icon name={icons.link}/>
    </button>
  </div>
}
