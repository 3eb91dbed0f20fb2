// Takes random steps in two tabs, and compares the page with a plain model of what it must keep.
import json
import random
import test_tabs { BrowserTab, css, open_tab }
import ./design { Design, Lines }
import ./frame { Frame }

with test_tabs

// A design is known by its ribs, which the list shows, and by the offset that edits change.
data Mark { ribs: Int, offset: Int }

const opening = Mark { ribs: 10, offset: 20 }

// All but the opening design are coarse, which is quicker.
fn Mark.design(self) -> Design {
  Design {
    lines: Lines.even(:five, 20).slid(0, to: @offset),
    radius: if @ribs == opening.ribs { 13 } else { 6 },
    frame: Frame { ribs: @ribs },
  }
}

type Cause = loaded | linked | edited | picked
data Version { mark: Mark, cause: Cause }

// What Undo and Redo go through in one tab.
data Trail { versions: List<Version>, at: Int = 0 }

fn Trail.of(own: Mark) -> Trail { Trail { versions: [Version { mark: own, cause: :loaded }] } }
fn Trail.now(self) -> Version { @versions[@at] }

data Model {
  own: Mark = opening,
  listed: List<Mark> = [],
  trails: List<Trail> = [Trail.of(opening), Trail.of(opening)],
}

fn Model.go_to(edit self, tab: Int, at: Int) {
  @trails[tab].at = at
  latest = @trails[tab].versions[..at + 1].last_where(it => it.cause != :linked)
  own = latest?.mark else panic("the first is one's own")
  if own != @own { @trails[1 - tab] = Trail.of(own) }
  @own = own
}

fn Model.undo(edit self, tab: Int) { @go_to(tab, max(@trails[tab].at - 1, 0)) }

fn Model.redo(edit self, tab: Int) {
  at = @trails[tab].at + 1
  next = @trails[tab].versions.get(at) else return
  replaces_own = next.cause == :picked or @trails[tab].now().cause == :linked
  if replaces_own and @own != opening and not @listed.has(@own) { @listed.insert(0, @own) }
  @go_to(tab, at)
}

fn Model.step(edit self, tab: Int, mark: Mark, cause: Cause) {
  edit trail = @trails[tab]
  if mark == trail.now().mark and mark == @own { return }
  trail.versions = trail.versions[..trail.at + 1] + [Version { mark, cause }]
  @redo(tab)
}

type Move = open_link | slide | pick | remove | undo | redo | reload | switch_tabs

const moves: List<Move> = Move.all + [:open_link, :pick, :undo, :undo, :redo]

fn saved_in(tab: BrowserTab) -> Design {
  json.decode<Design>(tab.stored(:local, "design") else "\{}")
}

test "no design of one's own is lost, and no other is listed, whatever is done in two tabs" {
  set_time_limit(180s)
  var rng = random.new(each(1, 2))
  tabs = [open_tab("/"), open_tab("/")]
  var model = Model {}
  var front = 0, most_listed = 0
  var move = Move.reload
  for i in 0..75 {
    tab = tabs[front]
    new_offset = 21 + i

    // A link is often changed at once, or few would last until they were.
    move = if move == :open_link and rng.below(2) == 0 {
      :slide
    } else {
      moves[rng.below(moves.size)]
    }

    match move {
      :open_link => {
        mark = Mark { ribs: 11 + i % 8, offset: new_offset }
        tab.visit("/?design={json.encode(mark.design()).percent_encode()}")
        model.trails[front] = Trail.of(model.own)
        model.step(front, mark, :linked)
      }
      :slide => {
        tab.type("Family 1", "{new_offset}")
        model.step(front, Mark { ..model.trails[front].now().mark, offset: new_offset }, :edited)
      }
      :pick | :remove if model.listed.is_empty() => continue
      :pick => {
        row = rng.below(model.listed.size)
        tab.click(css(".earlier li:nth-of-type({row + 1}) .pick"))
        model.step(front, model.listed[row], :picked)
      }
      :remove => {
        row = rng.below(model.listed.size)
        tab.click(css(".earlier li:nth-of-type({row + 1}) button", text: "Remove"))
        tab.click(css("dialog button", text: "Remove"))
        _ = model.listed.remove(row)
      }
      :undo => {
        tab.press("ctrl+z")
        model.undo(front)
      }
      :redo => {
        tab.press("ctrl+y")
        model.redo(front)
      }
      :reload => {
        tab.reload()
        model.trails[front] = Trail.of(model.own)
      }
      :switch_tabs => front = 1 - front
    }

    most_listed = max(most_listed, model.listed.size)
    expect saved_in(tab) == model.own.design()
    for at, it in tabs {
      expect it.value("Family 1") == "{model.trails[at].now().mark.offset}"
      expect it.texts(css(".earlier .pick"))
        == model.listed.map(mark => "{mark.ribs} ribs, 42.0 cm")
    }
  }

  expect most_listed > 2
}
