// The shrimp at the wreck, who get the station's missed business at dusk.
import ./cast { Fish }
import ./crowd { Crowd }
import ./parasites { Parasites }

pub fn send_to_shrimp(edit parasites: Parasites, crowd: Crowd) {
  claim every fish: Fish {
    load = old parasites.on(fish)
    parasites.on(fish)
      == load - (if crowd.place(fish).has_missed_its_turn() { load / 2 } else { 0 })
  }

  for fish in Fish.all {
    if crowd.place(fish).has_missed_its_turn() { parasites.visit_shrimp(fish) }
  }
}
