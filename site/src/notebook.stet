// The club as it's saved in this browser. Other files change it only by calling the functions here.
import storage
import time
import ./ballot { Verdict }
import ./club { Club, Cook, Gap, Leaving, Profile, Sameness, Undoing }
import ./month { FrozenOn, Month }
import ./swaps { Swap }
import ./trades { Trade }
import ./turn { Turn }

live store = storage.slot("freezer-meal-swap", Club().saved())

// This counts the times that the month was cleared or the club replaced, so that every tab hears of
// it. The club can't say so itself, since a backup may be just like the club that it replaces.
live starts = storage.slot("freezer-meal-swap.starts", 0, shows_notice: false)

pub live fresh_starts = @starts.value
pub live club = @store.value.open()
pub live is_unreadable = @store.is_unreadable
pub live is_blank = @club.cooks.is_empty() and @club.past.is_empty()
pub live entrants = swaps.entrants(@club)
pub live at_table = swaps.at_table(@club, @entrants)

// The swap is worked out from the rankings and the settled circles, so it can't be out of date.
pub live swap = Swap(@club)

// A settled cook has no turn to take.
pub live turns = @at_table.map(entrant => Turn(entrant.cook, @at_table))
pub live unfinished = @turns.filter(turn => not turn.is_done()).map(turn => turn.cook.name)

// Edits the newest saved club. If that fails, nothing is saved.
fn change<R: Owned, E>(make_change: pure fn(edit Club) -> R fails E) -> R fails E {
  @store.change(it => {
    var opened = it.open()
    answer = make_change(edit opened)
    it = opened.saved()
    answer
  })
}

fn count_fresh_start() { @starts.change(it => it += 1) }

pub fn replace_club(other: Club) {
  @store.set(other.saved())
  count_fresh_start()
}

// This needs no confirming, since it does nothing to a club that has cooks.
pub fn fill_if_empty(other: Club) {
  if @club.cooks.is_empty() { count_fresh_start() }
  change(it => it.fill(other))
}

pub fn save_cook(seen: Cook?, profile: Profile, sameness: Sameness, agreed: Undoing?) {
  change(it => it.save(seen, profile, sameness: sameness, agreed: agreed))
}

pub fn remove_cook(seen: Cook, agreed: Undoing?) { change(it => it.dismiss(seen, agreed: agreed)) }

pub fn close_gap(seen: Cook, leaving: Leaving, agreed: Gap) -> Bool {
  change(it => it.close_gap(seen, leaving, agreed))
}

pub fn rank(id: Int, dish_id: Int, verdict: Verdict?, before: Int? = none) {
  change(it => it.rank(id, dish_id, verdict, before: before))
}

pub fn settle(shown: [Trade], frozen_on: time.Date?) -> Bool {
  change(it => trades.settle(edit it, shown, frozen_on))
}

pub fn undo_circle(agreed: Undoing) -> Bool { change(it => it.undo(agreed)) }

pub fn set_frozen_on(date: time.Date?) { change(it => it.frozen_on = FrozenOn.of(date)) }

pub fn keep_date(frozen_on: time.Date?) { change(it => it.keep_date(frozen_on)) }

pub fn rename(name: Str) { change(it => it.name = name) }

// If another tab has saved what can't be read, `change` would be given the last club that could.
pub fn start_next_month(seen: Club, today: time.Date?) -> Bool {
  is_started = not @is_unreadable and change(it => it.start_next_month(seen, today))
  if is_started { count_fresh_start() }
  is_started
}

pub fn delete_month(at: Size, seen: Month) -> Bool { change(it => it.delete_month(at, seen)) }
