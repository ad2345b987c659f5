// What can stand in the way of saving a card, in the order that `save` looks: a name that's taken,
// a card that has changed, a renamed dish, and a circle that would be undone.
part of club

pub data NameTaken {}

// A cook other than this one has the name. `id` is none for a newcomer.
pub fn Club.is_name_taken(self, name: Str, id: Int?) -> Bool {
  @cooks.any(cook => id != cook.id and is_same_name(cook.name, name))
}

// Case and the spaces around a name don't count.
fn is_same_name(a: Str, b: Str) -> Bool { unicode.name_key(a) == unicode.name_key(b) }

// The card that someone saw has been changed in another tab, or its id has gone to another cook.
pub data Changed { now: Cook }

spec fn Club.has_changed(self, seen: Cook) -> Bool {
  any cook in @cooks { cook.id == seen.id and not cook.has_card_of(seen) }
}

fn Club.check_unchanged(self, seen: Cook) fails Changed {
  claim fails == @has_changed(seen)

  now = @cook(seen.id) else return
  if now != Cook { ..seen, ballot: now.ballot } { fail Changed { now } }
}

// A dish that someone has ranked would get a new name.
pub data Renamed { from: Text, to: Text }

// What a cook has said of the dish on their card. "The same" holds only for the names it was said
// of.
pub type Sameness = unsaid | same(Renamed) | different

// Saving this would rename a dish that's ranked, and its maker has yet to say what it is.
spec fn Club.needs_answer(self, id: Int, profile: Profile, sameness: Sameness) -> Bool {
  @cook(id)?.dish is some(was)
    and profile.dish is some(dish)
    and @is_ranked(id)
    and not is_same_name(was.name, dish.name)
    and sameness != :different
    and sameness != :same(Renamed { from: was.name, to: dish.name })
}

fn Club.check_same_dish(self, cook: Cook, profile: Profile, sameness: Sameness) fails Renamed {
  was = cook.dish else return
  dish = profile.dish else return
  if is_same_name(was.name, dish.name) or not @is_ranked(cook.id) { return }
  renamed = Renamed { from: was.name, to: dish.name }
  if sameness != :different and sameness != :same(renamed) { fail renamed }
}

fn Club.undoing_by_edit(self, id: Int, profile: Profile, is_new_dish: Bool) -> Undoing? {
  claim (result is not none) == @breaks_circle(id, profile, is_new_dish)
  claim every circle in @settled {
    result is none or circle.has(id) == (result?.circle == circle)
  }

  @undoing(id, try @reason_to_undo(id, profile, is_new_dish))
}

// The card still has its dish, and neither that nor the one its cook is taking is ruled out.
spec fn Club.suits(self, circle: [Int], id: Int, profile: Profile) -> Bool {
  profile.dish is some(dish) and lists_none_of(dish, profile.excluded) and every other in @cooks {
    (maker_for(circle, other.id) != id or lists_none_of(dish, other.excluded))
      and if maker_for(circle, id) == other.id and other.dish is some(taken) {
        lists_none_of(taken, profile.excluded)
      }
  }
}

spec fn Club.breaks_circle(self, id: Int, profile: Profile, is_new_dish: Bool) -> Bool {
  any circle in @settled {
    circle.has(id) and (is_new_dish or not @suits(circle, id, profile))
  }
}

// Why saving this card would undo its cook's circle, if it would.
fn Club.reason_to_undo(self, id: Int, profile: Profile, is_new_dish: Bool) -> Reason? {
  claim (result is not none) == @breaks_circle(id, profile, is_new_dish)

  circle = try @settled.first_where(circle => circle.has(id))
  dish = profile.dish else return :withdrawn(profile.name)
  if is_new_dish { return :replaced(profile.name) }

  // The form refuses this one, which would have the cook sit out.
  if dish.clash(profile.excluded) is not none { return :withdrawn(profile.name) }

  for other in @cooks {
    if maker_for(circle, other.id) == id and dish.clash(other.excluded) is some(clash) {
      return :ruled_out(other.name, dish.name, clash)
    }

    if maker_for(circle, id) == other.id
        and other.dish is some(taken)
        and taken.clash(profile.excluded) is some(clash) {
      return :ruled_out(profile.name, taken.name, clash)
    }
  }

  none
}

fn check_agreed(needed: Undoing?, agreed: Undoing?) fails Undoing {
  undoing = needed else return
  if agreed != undoing { fail undoing }
}
