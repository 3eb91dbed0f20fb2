// Keeps one's own design and the list of earlier ones in the browser.
//
// Storage may have room for a design but not for a longer list. The saved design then has to stay,
// since it's the only copy, and any new one is held back until the list has been stored.
import storage
import ./design { Design }
import ./earlier { Earlier }

// `on.outside_change` runs when another tab has saved a design.
pub helper saved_designs(on.outside_change) {
  live own_slot = storage.slot("design", Design {}, on.outside_change: follow_other_tab())
  live earlier_slot = storage.slot("earlier", Earlier())
  live is_holding_back = @earlier_slot.has_failed

  pub live own = @own_slot.value
  pub live earlier = @earlier_slot.value.designs
  pub live has_failed = @own_slot.has_failed or @is_holding_back

  // `replaced` goes on the list first.
  pub fn save(design: Design, replaced: Design? = none) {
    if replaced is some(to_list) { change_list(it => it.add(to_list)) }

    // A slot remembers what it couldn't store, so an empty change tries storing that again.
    if @is_holding_back {
      change_list(_ => {})
    }

    if not @is_holding_back { @own_slot.set(design) }
  }

  // This may make room for the list, and so for the design that was held back.
  pub fn remove(design: Design, latest_own: Design) {
    was_holding_back = @is_holding_back
    change_list(it => it.remove(design))
    if was_holding_back { save(latest_own) }
  }

  // Only the claim reads this. It's what was saved when the list was last tried, or what another
  // tab has saved since.
  var must_stay = @own
  tested claim if @is_holding_back { @own == @must_stay }

  fn change_list(make_change: pure fn(edit Earlier)) {
    @must_stay = @own
    @earlier_slot.change(make_change)
  }

  fn follow_other_tab() {
    @must_stay = @own
    on.outside_change()
  }
}
