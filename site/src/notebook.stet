// The club as it's saved in this browser. Other files change it only by calling the functions here.
import storage
import ./ballot { Verdict }
import ./club { Club, Cook, Profile, Sameness }
import ./swaps { Swap }
import ./turn { Turn }

live store = storage.slot("freezer-meal-swap", Club())

pub live club = @store.value
pub live is_unreadable = @store.is_unreadable
pub live entrants = swaps.entrants(@club)

// The swap is never saved. It's worked out from the rankings, so it can't be out of date.
pub live swap = Swap(@club)

pub live turns = @entrants.map(entrant => Turn(entrant.cook, @entrants))

pub fn replace_club(other: Club) { @store.set(other) }

// This needs no confirming, since it does nothing to a club that has cooks.
pub fn fill_if_empty(other: Club) {
  @store.change(it => if it.cooks.is_empty() { it = other })
}

pub fn save_cook(seen: Cook?, profile: Profile, sameness: Sameness) {
  @store.change(it => it.save(seen, profile, sameness: sameness))
}

pub fn remove_cook(seen: Cook) { @store.change(it => it.dismiss(seen)) }

pub fn rank(id: Int, dish_id: Int, verdict: Verdict?, before: Int? = none) {
  @store.change(it => it.rank(id, dish_id, verdict, before: before))
}

pub fn rename(name: Str) { @store.change(it => it.name = name) }

pub fn start_next_month() { @store.change(it => it.start_next_month()) }
