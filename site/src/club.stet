// The cooks, their dishes and rankings, what they've settled, and their past months. This file has
// the types, what always holds of them, and ranking. The parts have the rest, a subject each.
import json { Json }
import time
import unicode
import ./ballot { Ballot, Verdict }
import ./dish { Clash, Dish, lists_none_of }
import ./month { FrozenOn, Month }
import ./settled {
  are_apart, can_take, close_up, is_closed_up, is_sound, maker_for, may_take, sound_ones,
}
import ./swaps { Swap }

part club/cards
part club/checks
part club/circles
part club/gaps
part club/ids
part club/months
part club/saved

pub data Cook {
  key id: Int,
  name: Text,
  excluded: List<Text>,
  // This is none for a cook who's sitting the month out.
  dish: Dish?,
  ballot: Ballot,
}

// What a cook fills in about themselves.
pub data Profile { name: Text, excluded: List<Text> = [], dish: Dish? = none }

spec fn Cook.has_profile(self, profile: Profile) -> Bool {
  @name == profile.name and @excluded == profile.excluded and @dish == profile.dish
}

// Nothing but the ranking may differ.
spec fn Cook.has_card_of(self, earlier: Cook) -> Bool {
  self == Cook { ..earlier, ballot: @ballot }
}

pub type Club {
  pub name: Text,
  pub readonly cooks: List<Cook>,
  next_id: Int,
  // These circles are in the order that they were settled.
  pub readonly settled: List<List<Int>> = [],
  pub frozen_on: FrozenOn = :unsaved,
  // These are in the order that they were filed.
  pub readonly past: List<Month> = [],
}
  claim has_good_ids(@cooks, @next_id)
  // No settled cook takes a dish that they didn't ask for or can't eat, or takes two.
  claim every circle in @settled { is_sound(circle, @cooks) }
  claim are_apart(@settled)
  // Only the methods that are named can undo or shrink a circle, or change the past months.
  claim every pub method except [save, dismiss, undo, close_gap, start_next_month] {
    every circle in old @settled { @settled.has(circle) }
  }
  claim every pub method except [fill, start_next_month, delete_month] { @past == old @past }
  // No cook is given a name that another has. `add` and `fill` are for making a whole club.
  claim every pub method except [add, fill] { has_no_newly_shared_name(@cooks, old @cooks) }

// Two cooks have one name only if both of them had it already, as they may in a backup.
spec fn has_no_newly_shared_name(cooks: [Cook], earlier: [Cook]) -> Bool {
  every cook in cooks {
    (any was in earlier { was.id == cook.id and was.name == cook.name }) or every other in cooks {
      other.id == cook.id or not is_same_name(other.name, cook.name)
    }
  }
}

// It's the same club, with the same cooks in the same order, whatever their cards and rankings say.
spec fn Club.has_members_of(self, earlier: Club) -> Bool {
  @name == earlier.name
    and @next_id == earlier.next_id
    and @cooks.size == earlier.cooks.size
    and every at, cook in @cooks { cook.id == earlier.cooks[at].id }
}

pub fn Club.new(name: Str = "") -> Club { Club { name, cooks: [], next_id: 1 } }

pub fn Club.cook(self, id: Int) -> Cook? {
  claim every cook in @cooks { (result == cook) == (cook.id == id) }
  claim if result is some(cook) { @cooks.has(cook) }

  @cooks.first_where(cook => cook.id == id)
}

pub fn Club.is_settled(self, id: Int) -> Bool { @settled.any(circle => circle.has(id)) }

// With no verdict, the dish goes back among those that are still to be sorted. A settled cook's
// ranking stays as it is.
pub fn Club.rank(edit self, id: Int, dish_id: Int, verdict: Verdict?, before: Int? = none) {
  claim @has_members_of(old self)
  claim every at, cook in @cooks { cook.has_card_of(old @cooks[at]) }
  claim every at, cook in @cooks {
    earlier = old @cooks[at].ballot
    if cook.id != id or @is_settled(id) {
      cook.ballot == earlier
    } else if verdict is some(column) {
      cook.ballot.has_placed(earlier, dish_id, column, before)
    } else {
      cook.ballot.has_unsorted(earlier, dish_id)
    }
  }

  if @is_settled(id) { return }
  at = @cooks.find_where(cook => cook.id == id) else return
  if verdict is some(column) {
    @cooks[at].ballot.place(dish_id, column, before)
  } else {
    @cooks[at].ballot.unsort(dish_id)
  }
}

fn Club.unsort_everywhere(edit self, dish_id: Int) {
  proved require not @is_settled(dish_id)
  claim identical(self, Club { ..old self, cooks: @cooks }) and @cooks.size == old @cooks.size
  claim every at, cook in @cooks {
    cook.has_card_of(old @cooks[at]) and cook.ballot.has_unsorted(old @cooks[at].ballot, dish_id)
  }

  for edit cook in @cooks { cook.ballot.unsort(dish_id) }
}

pub fn Club.is_ranked(self, dish_id: Int) -> Bool {
  claim result == any cook in @cooks {
    any verdict: Verdict { cook.ballot.column(verdict).has(dish_id) }
  }

  @cooks.any(cook => cook.ballot.verdict_on(dish_id) is not none)
}

// This does nothing to a club that has cooks. One whose cooks have all gone keeps its past months.
pub fn Club.fill(edit self, other: Club) {
  claim if old @cooks.is_empty() {
    @past == old @past + other.past
  } else {
    identical(self, old self)
  }

  if @cooks.is_empty() { self = Club { ..other, past: @past + other.past } }
}
