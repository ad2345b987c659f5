// The cooks, their dishes and rankings, what they've settled, and their past months. This is all
// that the page saves.
import json { Json }
import time
import unicode
import ./ballot { Ballot, Verdict }
import ./dish { Clash, Dish, lists_none_of }
import ./month { FrozenOn, Month }
import ./settled {
  are_apart, can_take, close_up, is_closed_up, is_sound, maker_for, may_take, sound_ones,
}
import ./swaps { Swap }

pub data Cook {
  key id: Int,
  name: Text,
  excluded: List<Text>,
  // This is none for a cook who's sitting the month out.
  dish: Dish?,
  ballot: Ballot,
}

// What a cook fills in about themselves.
pub data Profile { name: Text, excluded: List<Text> = [], dish: Dish? = none }

spec fn Cook.has_profile(self, profile: Profile) -> Bool {
  @name == profile.name and @excluded == profile.excluded and @dish == profile.dish
}

// Nothing but the ranking may differ.
spec fn Cook.has_card_of(self, earlier: Cook) -> Bool {
  self == Cook { ..earlier, ballot: @ballot }
}

// The counter of ids stops here. Only a hand-edited backup comes near it.
const counter_end = Int.max_value()

// No two cooks share an id, so a ranking can't be about the wrong dish.
fn has_good_ids(cooks: [Cook], next_id: Int) -> Bool {
  (cooks.all(cook => cook.id < next_id)) and every later in 0..cooks.size {
    every earlier in 0..later {
      cooks[earlier].id < cooks[later].id
        or (next_id == counter_end and cooks[earlier].id != cooks[later].id)
    }
  }
}

pub type Club {
  pub name: Text,
  pub readonly cooks: List<Cook>,
  next_id: Int,
  // These circles are in the order that they were settled.
  pub readonly settled: List<List<Int>> = [],
  pub frozen_on: FrozenOn = :unsaved,
  // These are in the order that they were filed.
  pub readonly past: List<Month> = [],
}
  claim has_good_ids(@cooks, @next_id)
  // No settled cook takes a dish that they didn't ask for or can't eat, or takes two.
  claim every circle in @settled { is_sound(circle, @cooks) }
  claim are_apart(@settled)
  // Only the methods that are named can undo or shrink a circle, or change the past months.
  claim every pub method except [save, dismiss, undo, close_gap, start_next_month] {
    every circle in old @settled { @settled.has(circle) }
  }
  claim every pub method except [fill, start_next_month, delete_month] { @past == old @past }
  // No cook is given a name that another has. `add` and `fill` are for making a whole club.
  claim every pub method except [add, fill] { has_no_new_namesakes(@cooks, old @cooks) }

// Two cooks have one name only if both of them had it already, as they may in a backup.
spec fn has_no_new_namesakes(cooks: [Cook], earlier: [Cook]) -> Bool {
  every cook in cooks {
    (any was in earlier { was.id == cook.id and was.name == cook.name }) or every other in cooks {
      other.id == cook.id or not is_same_name(other.name, cook.name)
    }
  }
}

// A club as it's written down. Its ids are checked as it's read, but its circles may be broken.
pub type SavedClub {
  name: Text,
  cooks: List<Cook>,
  next_id: Int,
  settled: List<List<Int>> = [],
  frozen_on: FrozenOn = :unsaved,
  past: List<Month> = [],
}
  claim has_good_ids(@cooks, @next_id)

pub SavedClub is Json

// A circle that breaks a rule is undone, and the rest of the club still opens.
pub fn SavedClub.open(self) -> Club {
  claim result.cooks == @cooks and result.settled == sound_ones(@settled, @cooks)

  Club {
    name: @name,
    cooks: @cooks,
    next_id: @next_id,
    settled: sound_ones(@settled, @cooks),
    frozen_on: @frozen_on,
    past: @past,
  }
}

pub fn Club.saved(self) -> SavedClub {
  SavedClub {
    name: @name,
    cooks: @cooks,
    next_id: @next_id,
    settled: @settled,
    frozen_on: @frozen_on,
    past: @past,
  }
}

// Every change opens the saved club afresh, which loses no circle and no month.
pub proof fn reopens(club: Club) {
  claim if club.saved().open() returns opened { opened == club }
}

// It's the same club, with the same cooks in the same order, whatever their cards and rankings say.
spec fn Club.has_members_of(self, earlier: Club) -> Bool {
  @name == earlier.name
    and @next_id == earlier.next_id
    and @cooks.size == earlier.cooks.size
    and every at, cook in @cooks { cook.id == earlier.cooks[at].id }
}

pub fn Club.new(name: Str = "") -> Club { Club { name, cooks: [], next_id: 1 } }

pub fn Club.cook(self, id: Int) -> Cook? {
  claim every cook in @cooks { (result == cook) == (cook.id == id) }
  claim if result is some(cook) { @cooks.has(cook) }

  @cooks.first_where(cook => cook.id == id)
}

pub fn Club.is_settled(self, id: Int) -> Bool { @settled.any(circle => circle.has(id)) }

// An id that nobody has had, or once those have run out, the first that nobody has now.
fn Club.free_id(self) -> Int {
  claim result < counter_end and every cook in @cooks { cook.id != result }

  if @next_id < counter_end { return @next_id }
  taken = @cooks.map(cook => cook.id).sorted()
  var id = 1
  for at, other in taken {
    invariant id <= at + 1 and not taken[..at].has(id)

    if other == id { id += 1 }
  }

  id
}

pub fn Club.add(edit self, profile: Profile) -> ignorable Int {
  // A backup can set the counter to anything.
  claim never panics

  // The newcomer gets an id that nobody has had, while there are any, and has ranked nothing.
  claim @next_id > result and (result == old @next_id or old @next_id == counter_end)
  claim @cooks.size == old @cooks.size + 1 and @name == old @name and @settled == old @settled
  claim @cooks.last() is some(cook)
    and cook.id == result
    and cook.has_profile(profile)
    and cook.ballot == Ballot()

  // Nobody has ranked the newcomer's dish, and nothing else about the others changes.
  claim every at, earlier in old @cooks {
    @cooks[at].has_card_of(earlier) and @cooks[at].ballot.has_unsorted(earlier.ballot, result)
  }

  // A hand-edited backup may have ranked this id already.
  id = @free_id()
  @unsort_everywhere(id)
  if @next_id < counter_end { @next_id += 1 }
  @cooks.push(Cook {
    id,
    name: profile.name,
    excluded: profile.excluded,
    dish: profile.dish,
    ballot: Ballot(),
  })

  id
}

// The card that someone saw has been changed in another tab, or its id has gone to another cook.
pub data Changed { now: Cook }

spec fn Club.has_changed(self, seen: Cook) -> Bool {
  any cook in @cooks { cook.id == seen.id and not cook.has_card_of(seen) }
}

fn Club.check_unchanged(self, seen: Cook) fails Changed {
  claim fails == @has_changed(seen)

  now = @cook(seen.id) else return
  if now != Cook { ..seen, ballot: now.ballot } { fail Changed { now } }
}

// A dish that someone has ranked would get a new name.
pub data Renamed { from: Text, to: Text }

// What a cook has said of the dish on their card. "The same" holds only for the names it was said
// of.
pub type Sameness = unsaid | same(Renamed) | different

// Case and the spaces around a name don't count.
fn is_same_name(a: Str, b: Str) -> Bool { unicode.name_key(a) == unicode.name_key(b) }

pub data NameTaken {}

// A cook other than this one has the name. `id` is none for a newcomer.
pub fn Club.is_name_taken(self, name: Str, id: Int?) -> Bool {
  @cooks.any(cook => id != cook.id and is_same_name(cook.name, name))
}

// Saving this would rename a dish that's ranked, and its maker has yet to say what it is.
spec fn Club.needs_answer(self, id: Int, profile: Profile, sameness: Sameness) -> Bool {
  @cook(id)?.dish is some(was)
    and profile.dish is some(dish)
    and @is_ranked(id)
    and not is_same_name(was.name, dish.name)
    and sameness != :different
    and sameness != :same(Renamed { from: was.name, to: dish.name })
}

fn Club.check_name(self, cook: Cook, profile: Profile, sameness: Sameness) fails Renamed {
  was = cook.dish else return
  dish = profile.dish else return
  if is_same_name(was.name, dish.name) or not @is_ranked(cook.id) { return }
  renamed = Renamed { from: was.name, to: dish.name }
  if sameness != :different and sameness != :same(renamed) { fail renamed }
}

// `seen` is the cook as their form opened, or none for a newcomer. One who has been removed since
// is added again, so that the form isn't lost. `agreed` is the undoing that they've said yes to.
pub fn Club.save(
  edit self,
  seen: Cook?,
  profile: Profile,
  sameness: Sameness = :unsaid,
  agreed: Undoing? = none,
) fails NameTaken | Changed | Renamed | Undoing {
  // A circle is undone only with a yes, and only by an edit that it can't outlast.
  claim @has_circles_of(old self, agreed)
  claim @settled == old @settled
    or (seen is some(shown)
      and (old self).breaks_circle(shown.id, profile, sameness == :different or shown.dish is none))

  // A ranking never passes to a dish of another name, unless its maker said that it's the same.
  claim every at, cook in @cooks {
    if cook.dish is some(dish) and @is_ranked(cook.id) {
      (old @cooks).get(at) is some(earlier)
        and earlier.dish is some(was)
        and (was.name == dish.name
          or is_same_name(was.name, dish.name)
          or sameness == :same(Renamed { from: was.name, to: dish.name }))
    }
  }

  // No card is replaced but the very one that was seen.
  claim every at, earlier in old @cooks {
    @cooks[at].has_card_of(earlier) or (seen is some(shown) and earlier.has_card_of(shown))
  }

  spec undoing = if seen is some(shown) {
    (old self).undoing_by_edit(shown.id, profile, sameness == :different or shown.dish is none)
  } else {
    none
  }

  claim fails
    == ((old self).is_name_taken(profile.name, seen?.id)
      or (seen is some(shown)
        and ((old self).has_changed(shown)
          or (old self).needs_answer(shown.id, profile, sameness)
          or (undoing is not none and undoing != agreed))))
  claim if fails {
    identical(self, old self)
  } else {
    any cook in @cooks { cook.has_profile(profile) }
  }

  // The card keeps its id if it's still there. Rankings change only for a new or withdrawn dish.
  spec is_there = seen is some(shown) and (old self).cook(shown.id) is not none
  spec id = if is_there and seen is some(shown) { shown.id } else { (old self).free_id() }
  spec is_unranked =
    not is_there or seen?.dish is none or sameness == :different or profile.dish is none
  claim if succeeds {
    @cooks.size == old @cooks.size + (if is_there { 0 } else { 1 })
      and every at, earlier in old @cooks {
        ballot = @cooks[at].ballot
        if is_unranked { ballot.has_unsorted(earlier.ballot, id) } else { ballot == earlier.ballot }
      }
  }

  if @is_name_taken(profile.name, seen?.id) { fail NameTaken {} }
  if seen is some(known) and @cook(known.id) is not none {
    @check_unchanged(known)
    @check_name(known, profile, sameness)

    // A hand-edited backup may have ranked a cook who has no dish.
    is_new_dish = sameness == :different or known.dish is none
    check_agreed(@undoing_by_edit(known.id, profile, is_new_dish), agreed)
    @update(known.id, profile, is_new_dish: is_new_dish)
  } else {
    @add(profile)
  }
}

pub fn Club.dismiss(edit self, seen: Cook, agreed: Undoing? = none) fails Changed | Undoing {
  claim @has_circles_of(old self, agreed)

  // Nobody goes but the very cook who was seen.
  claim every earlier in old @cooks {
    earlier.has_card_of(seen) or any cook in @cooks { cook.has_card_of(earlier) }
  }

  spec undoing = (old self).undoing(seen.id, :removed(seen.name))
  claim fails == ((old self).has_changed(seen) or (undoing is not none and undoing != agreed))
  claim if fails { identical(self, old self) } else { @cook(seen.id) is none }

  // The others keep their rankings of the other dishes.
  spec others = (old @cooks).filter(cook => cook.id != seen.id)
  claim if (old self).cook(seen.id) is none { identical(self, old self) }
  claim if succeeds and (old self).cook(seen.id) is not none {
    @cooks.size == others.size and every at, cook in @cooks {
      cook.has_card_of(others[at]) and cook.ballot.has_unsorted(others[at].ballot, seen.id)
    }
  }

  @check_unchanged(seen)
  check_agreed(@undoing(seen.id, :removed(seen.name)), agreed)
  @remove(seen.id)
}

pub fn Club.add_settled(edit self, circles: [List<Int>], today: time.Date?) {
  proved require every circle in circles { is_sound(circle, @cooks) }
  proved require are_apart(@settled + circles)
  claim @settled == old @settled + circles and @cooks == old @cooks
  claim every later: time.Date? { @frozen_on.date(later) == (old @frozen_on).date(today) }

  @settled.extend(circles)
  @keep_date(today)
}

// The labels keep the date that they had, and it no longer follows the clock.
pub fn Club.keep_date(edit self, today: time.Date?) {
  claim every later: time.Date? { @frozen_on.date(later) == (old @frozen_on).date(today) }
  claim identical(self, Club { ..old self, frozen_on: @frozen_on })

  @frozen_on = FrozenOn.of(@frozen_on.date(today))
}

// Why a settled circle would be undone.
pub type Reason =
  | asked
  | removed(cook: Text)
  | withdrawn(cook: Text)
  | replaced(cook: Text)
  | ruled_out(taker: Text, dish: Text, clash: Clash)

// What the page asks about. A yes holds only for these very cooks, and this reason.
pub data Undoing { circle: List<Int>, names: List<Text>, reason: Reason }

// Every circle that was settled still is, unless undoing it was agreed to, and none is new.
spec fn Club.has_circles_of(self, earlier: Club, agreed: Undoing?) -> Bool {
  (every circle in earlier.settled { @settled.has(circle) or agreed?.circle == circle })
    and every circle in @settled { earlier.settled.has(circle) }
}

// This is none for a cook who isn't settled.
pub fn Club.undoing(self, id: Int, reason: Reason) -> Undoing? {
  claim (result is not none) == @is_settled(id)
  claim every circle in @settled { circle.has(id) == (result?.circle == circle) }
  claim if result is some(undoing) { undoing.reason == reason }

  circle = try @settled.first_where(circle => circle.has(id))
  names = circle.map(member => @cook(member)?.name else panic("a settled cook is in the club"))
  Undoing { circle, names, reason }
}

// Returns false if the circle is no longer as it was agreed to.
pub fn Club.undo(edit self, agreed: Undoing) -> Bool {
  claim @has_circles_of(old self, agreed) and @cooks == old @cooks
  claim if result {
    every id in agreed.circle { not @is_settled(id) }
  } else {
    identical(self, old self)
  }

  id = agreed.circle.first() else return false
  if @undoing(id, :asked) != agreed { return false }
  @release(id)
  true
}

// The taker was to have the leaver's dish, and would have the maker's, which the leaver was taking.
// A yes holds only for this very circle, and these names.
pub data Gap {
  circle: List<Int>,
  taker_id: Int,
  taker: Text,
  maker_id: Int,
  maker: Text,
  dish: Text,
}

// The gap that this cook would leave, if it can be closed. Nobody is handed a spare batch that they
// didn't ask for or can't eat.
pub fn Club.gap_left_by(self, id: Int) -> Gap? {
  claim (result is not none) == any circle in @settled {
    circle.size >= 3 and any taker in @cooks {
      maker_for(circle, taker.id) == id
        and any maker in @cooks { maker_for(circle, id) == maker.id and may_take(taker, maker) }
    }
  }

  claim if result is some(gap) {
    @settled.has(gap.circle)
      and maker_for(gap.circle, gap.taker_id) == id
      and maker_for(gap.circle, id) == gap.maker_id
      and @cook(gap.taker_id)?.name == gap.taker
      and @cook(gap.maker_id)?.name == gap.maker
      and @cook(gap.maker_id)?.dish?.name == gap.dish
  }

  circle = try @settled.first_where(circle => circle.has(id))
  if circle.size < 3 { return none }
  taker = try @cooks.first_where(cook => maker_for(circle, cook.id) == id)
  maker = try @cooks.first_where(cook => maker_for(circle, id) == cook.id)
  dish = try maker.dish
  if not can_take(taker, maker) { return none }
  Gap {
    circle,
    taker_id: taker.id,
    taker: taker.name,
    maker_id: maker.id,
    maker: maker.name,
    dish: dish.name,
  }
}

// A cook who sits out stays in the club, with this name and these exclusions.
pub type Leaving = removed | sitting_out(name: Text, excluded: List<Text>)

pub spec fn Club.has_closed_up(self, earlier: Club, leaver: Int) -> Bool {
  @settled.size == earlier.settled.size and every at, circle in earlier.settled {
    if circle.has(leaver) {
      is_closed_up(@settled[at], circle, leaver)
    } else {
      @settled[at] == circle
    }
  }
}

// Returns false if the leaver's card or the gap is no longer as it was agreed to.
pub fn Club.close_gap(edit self, seen: Cook, leaving: Leaving, agreed: Gap) -> Bool
    fails NameTaken {
  claim fails == (leaving is :sitting_out(name, _) and (old self).is_name_taken(name, seen.id))
  claim if succeeds {
    result == (not (old self).has_changed(seen) and (old self).gap_left_by(seen.id) == agreed)
  }

  claim if fails or not result { identical(self, old self) }

  // The circle loses its leaver, and the others are left alone.
  claim if succeeds and result { @has_closed_up(old self, seen.id) }

  // The others keep their cards, and their rankings of the other dishes.
  claim if succeeds and result { @has_cooks_after(old self, seen.id, leaving) }

  if leaving is :sitting_out(name, _) and @is_name_taken(name, seen.id) { fail NameTaken {} }
  @check_unchanged(seen) catch _ { return false }
  if @gap_left_by(seen.id) != agreed { return false }
  @step_out(seen.id)
  @leave_table(seen.id, leaving)
  true
}

pub spec fn Club.has_cooks_after(self, earlier: Club, leaver: Int, leaving: Leaving) -> Bool {
  staying = if leaving == :removed {
    earlier.cooks.filter(cook => cook.id != leaver)
  } else {
    earlier.cooks
  }

  @cooks.size == staying.size and every at, cook in @cooks {
    cook.id == staying[at].id
      and cook.ballot.has_unsorted(staying[at].ballot, leaver)
      and if cook.id == leaver {
        leaving is :sitting_out(name, excluded) and cook.has_profile(Profile { name, excluded })
      } else {
        cook.has_card_of(staying[at])
      }
  }
}

fn Club.leave_table(edit self, id: Int, leaving: Leaving) {
  proved require @cook(id) is not none and not @is_settled(id)
  claim @settled == old @settled and @has_cooks_after(old self, id, leaving)

  match leaving {
    :removed => @remove(id)
    :sitting_out(name, excluded) => @update(id, Profile { name, excluded })
  }
}

// Sends just this cook back to the table.
fn Club.step_out(edit self, id: Int) {
  proved require @gap_left_by(id) is not none
  claim identical(self, Club { ..old self, settled: @settled })
  claim @has_closed_up(old self, id) and not @is_settled(id)

  at = @settled.find_where(circle => circle.has(id)) else panic("the leaver is settled")
  spec circle = @settled[at]
  smaller = close_up(@settled[at], id)
  prove circle.size >= 3
  prove every taker in @cooks {
    every maker in @cooks {
      if maker_for(circle, taker.id) == id and maker_for(circle, id) == maker.id {
        may_take(taker, maker)
      }
    }
  }

  prove is_sound(smaller, @cooks)
  @settled[at] = smaller
}

fn Club.undoing_by_edit(self, id: Int, profile: Profile, is_new_dish: Bool) -> Undoing? {
  claim (result is not none) == @breaks_circle(id, profile, is_new_dish)
  claim every circle in @settled {
    result is none or circle.has(id) == (result?.circle == circle)
  }

  @undoing(id, try @reason_to_undo(id, profile, is_new_dish))
}

fn check_agreed(needed: Undoing?, agreed: Undoing?) fails Undoing {
  undoing = needed else return
  if agreed != undoing { fail undoing }
}

// The card still has its dish, and neither that nor the one its cook is taking is ruled out.
spec fn Club.suits(self, circle: [Int], id: Int, profile: Profile) -> Bool {
  profile.dish is some(dish) and lists_none_of(dish, profile.excluded) and every other in @cooks {
    (maker_for(circle, other.id) != id or lists_none_of(dish, other.excluded))
      and if maker_for(circle, id) == other.id and other.dish is some(taken) {
        lists_none_of(taken, profile.excluded)
      }
  }
}

spec fn Club.breaks_circle(self, id: Int, profile: Profile, is_new_dish: Bool) -> Bool {
  any circle in @settled {
    circle.has(id) and (is_new_dish or not @suits(circle, id, profile))
  }
}

// Why saving this card would undo its cook's circle, if it would.
fn Club.reason_to_undo(self, id: Int, profile: Profile, is_new_dish: Bool) -> Reason? {
  claim (result is not none) == @breaks_circle(id, profile, is_new_dish)

  circle = try @settled.first_where(circle => circle.has(id))
  dish = profile.dish else return :withdrawn(profile.name)
  if is_new_dish { return :replaced(profile.name) }

  // The form refuses this one, which would have the cook sit out.
  if dish.clash(profile.excluded) is not none { return :withdrawn(profile.name) }

  for other in @cooks {
    if maker_for(circle, other.id) == id and dish.clash(other.excluded) is some(clash) {
      return :ruled_out(other.name, dish.name, clash)
    }

    if maker_for(circle, id) == other.id
        and other.dish is some(taken)
        and taken.clash(profile.excluded) is some(clash) {
      return :ruled_out(profile.name, taken.name, clash)
    }
  }

  none
}

spec fn Club.circles_without(self, id: Int) -> [List<Int>] {
  @settled.filter(circle => not circle.has(id))
}

// Sends this cook's whole circle back to the table.
fn Club.release(edit self, id: Int) {
  claim identical(self, Club { ..old self, settled: @settled })
  claim @settled == (old self).circles_without(id)

  @settled.retain(circle => not circle.has(id))
}

// A correction keeps the dish's place in everyone's ranking, and a new dish has to be ranked again.
fn Club.update(edit self, id: Int, profile: Profile, is_new_dish: Bool = false) {
  spec is_unranked = (old self).cook(id) is not none and (is_new_dish or profile.dish is none)
  claim @has_members_of(old self)
  claim @settled
    == if (old self).breaks_circle(id, profile, is_new_dish) {
      (old self).circles_without(id)
    } else {
      old @settled
    }

  claim every at, cook in @cooks {
    if cook.id == id { cook.has_profile(profile) } else { cook.has_card_of(old @cooks[at]) }
  }

  claim every at, cook in @cooks {
    earlier = old @cooks[at].ballot
    if is_unranked { cook.ballot.has_unsorted(earlier, id) } else { cook.ballot == earlier }
  }

  // Nobody is sent a new dish because they asked for the old one.
  claim if is_unranked {
    every cook in @cooks { not cook.ballot.wanted().has(id) }
  }

  at = @cooks.find_where(cook => cook.id == id) else return
  if @reason_to_undo(id, profile, is_new_dish) is not none { @release(id) }
  edit cook = @cooks[at]
  (cook.name, cook.excluded, cook.dish) = (profile.name, profile.excluded, profile.dish)

  if is_new_dish or profile.dish is none { @unsort_everywhere(id) }
}

fn Club.remove(edit self, id: Int) {
  spec others = (old @cooks).filter(cook => cook.id != id)
  claim @name == old @name and @next_id == old @next_id and @cooks.size == others.size
  claim @settled == (old self).circles_without(id)
  claim if (old self).cook(id) is none {
    identical(self, old self)
  } else {
    every at, cook in @cooks {
      cook.has_card_of(others[at]) and cook.ballot.has_unsorted(others[at].ballot, id)
    }
  }

  at = @cooks.find_where(cook => cook.id == id) else return
  @release(id)
  _ = @cooks.remove(at)
  prove @cooks == others
  @unsort_everywhere(id)
}

// With no verdict, the dish goes back among those that are still to be sorted. A settled cook's
// ranking stays as it is.
pub fn Club.rank(edit self, id: Int, dish_id: Int, verdict: Verdict?, before: Int? = none) {
  claim @has_members_of(old self)
  claim every at, cook in @cooks { cook.has_card_of(old @cooks[at]) }
  claim every at, cook in @cooks {
    earlier = old @cooks[at].ballot
    if cook.id != id or @is_settled(id) {
      cook.ballot == earlier
    } else if verdict is some(column) {
      cook.ballot.has_placed(earlier, dish_id, column, before)
    } else {
      cook.ballot.has_unsorted(earlier, dish_id)
    }
  }

  if @is_settled(id) { return }
  at = @cooks.find_where(cook => cook.id == id) else return
  if verdict is some(column) {
    @cooks[at].ballot.place(dish_id, column, before)
  } else {
    @cooks[at].ballot.unsort(dish_id)
  }
}

fn Club.unsort_everywhere(edit self, dish_id: Int) {
  proved require not @is_settled(dish_id)
  claim identical(self, Club { ..old self, cooks: @cooks }) and @cooks.size == old @cooks.size
  claim every at, cook in @cooks {
    cook.has_card_of(old @cooks[at]) and cook.ballot.has_unsorted(old @cooks[at].ballot, dish_id)
  }

  for edit cook in @cooks { cook.ballot.unsort(dish_id) }
}

pub fn Club.is_ranked(self, dish_id: Int) -> Bool {
  claim result == any cook in @cooks {
    any verdict: Verdict { cook.ballot.column(verdict).has(dish_id) }
  }

  @cooks.any(cook => cook.ballot.verdict_on(dish_id) is not none)
}

// This does nothing to a club that has cooks. One whose cooks have all gone keeps its past months.
pub fn Club.fill(edit self, other: Club) {
  claim if old @cooks.is_empty() {
    @past == old @past + other.past
  } else {
    identical(self, old self)
  }

  if @cooks.is_empty() { self = Club { ..other, past: @past + other.past } }
}

// Returns false if the month that was seen is no longer at that position.
pub fn Club.delete_month(edit self, at: Size, seen: Month) -> Bool {
  claim result == ((old @past).get(at) == seen)
  claim @past == if result { (old @past)[..at] + (old @past)[at + 1..] } else { old @past }

  if @past.get(at) != seen { return false }
  _ = @past.remove(at)
  true
}

// The labels are filed. The cooks and their exclusions carry over, and nothing else about them
// does. Returns false if the club is no longer the one that was seen.
pub fn Club.start_next_month(edit self, seen: Club, today: time.Date?) -> Bool {
  claim result == (old self == seen)
  claim if not result { identical(self, old self) }

  // What's filed is the month that was seen.
  claim if result and Month.of(seen, Swap(seen), today) is some(month) {
    @past == old @past + [month]
  } else {
    @past == old @past
  }

  claim @has_members_of(old self)
  claim if result {
    every at, cook in @cooks {
      cook.name == old @cooks[at].name
        and cook.excluded == old @cooks[at].excluded
        and cook.dish is none
        and cook.ballot.wanted().is_empty()
        and cook.ballot.no_thanks.is_empty()
    }
  }

  claim if result { @settled.is_empty() and @frozen_on == :unsaved }

  if self != seen { return false }
  if Month.of(seen, Swap(seen), today) is some(month) { @past.push(month) }
  @settled.clear()
  @frozen_on = :unsaved
  for edit cook in @cooks { (cook.dish, cook.ballot) = (none, Ballot()) }
  true
}
