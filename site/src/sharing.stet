// A design can be sent as a link, which holds all of it.
import browser
import json
import router
import widgets/toasts
import ./design { Design }
import ./editor
import ./studio

pub action copy_link() {
  skip if running

  query = json.encode(studio.design).percent_encode()
  link = "{window.location.origin}{window.location.pathname}?design={query}"
  if await Clipboard.write(link) {
    toasts.show("A link to this design is on your clipboard.", kind: :success)
  } else {
    toasts.show("This browser wouldn't copy the link.", kind: :error)
  }
}

// The design is taken out of the address, so that a reload doesn't undo later changes.
task open_link {
  text = router.query("design") else return
  router.replace("?")
  shared = json.try_decode<Design>(text) else {
    toasts.show("That link's design couldn't be read.", kind: :error)
    return
  }

  if editor.look_at(shared) {
    toasts.show("This design came from a link. Undo brings back your own.", duration: 10s)
  }
}
