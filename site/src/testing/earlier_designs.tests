// Puts designs on the list of earlier ones, and reads and works that list.
import test_tabs { BrowserTab, css, open_tab }
import ./driving { copied_address, set_rib_length }

// What the list calls each of the tests' designs.
pub const plume = "10 ribs, 55.0 cm"
pub const dahlia = "10 ribs, 42.0 cm"
pub const delft = "10 ribs, 60.0 cm"

pub fn listed(tab: BrowserTab) -> List<Text> { tab.texts(css(".earlier .pick")) }

pub fn link_to(starter: Str) -> Text {
  friend = open_tab("/", browser: "friend")
  friend.click(starter)
  link = copied_address(friend)
  friend.close()
  link
}

pub fn measure(tab: BrowserTab, rib_length: Str) {
  tab.click("Print")
  set_rib_length(tab, rib_length)
  tab.click("Lines")
}

pub fn open_plume() -> BrowserTab {
  tab = open_tab("/")
  tab.click("Plume")
  measure(tab, "55")
  tab
}

pub fn open_with_plume_listed() -> BrowserTab {
  tab = open_plume()
  tab.visit(link_to("Dahlia"))
  tab.type("Fineness", "13")
  tab
}

pub fn remove_earlier(tab: BrowserTab, name: Str) {
  tab.click("Remove {name}")
  tab.click(css("dialog button", text: "Remove"))
}
