// Adding a cook, saving their card and removing them. `checks` has the reasons to refuse.
part of club

pub fn Club.add(edit self, profile: Profile) -> ignorable Int {
  // A backup can set the counter to anything.
  claim never panics

  // The newcomer gets an id that nobody has had, while there are any, and has ranked nothing.
  claim @next_id > result and (result == old @next_id or old @next_id == counter_end)
  claim @cooks.size == old @cooks.size + 1 and @name == old @name and @settled == old @settled
  claim @cooks.last() is some(cook)
    and cook.id == result
    and cook.has_profile(profile)
    and cook.ballot == Ballot()

  // Nobody has ranked the newcomer's dish, and nothing else about the others changes.
  claim every at, earlier in old @cooks {
    @cooks[at].has_card_of(earlier) and @cooks[at].ballot.has_unsorted(earlier.ballot, result)
  }

  // A hand-edited backup may have ranked this id already.
  id = @free_id()
  @unsort_everywhere(id)
  if @next_id < counter_end { @next_id += 1 }
  @cooks.push(Cook {
    id,
    name: profile.name,
    excluded: profile.excluded,
    dish: profile.dish,
    ballot: Ballot(),
  })

  id
}

// `seen` is the cook as their form opened, or none for a newcomer. One who has been removed since
// is added again, so that the form isn't lost. `agreed` is the undoing that they've said yes to.
pub fn Club.save(
  edit self,
  seen: Cook?,
  profile: Profile,
  sameness: Sameness = :unsaid,
  agreed: Undoing? = none,
) fails NameTaken | Changed | Renamed | Undoing {
  // A circle is undone only with a yes, and only by an edit that it can't outlast.
  claim @has_circles_of(old self, agreed)
  claim @settled == old @settled
    or (seen is some(shown)
      and (old self).breaks_circle(shown.id, profile, sameness == :different or shown.dish is none))

  // A ranking never passes to a dish of another name, unless its maker said that it's the same.
  claim every at, cook in @cooks {
    if cook.dish is some(dish) and @is_ranked(cook.id) {
      (old @cooks).get(at) is some(earlier)
        and earlier.dish is some(was)
        and (was.name == dish.name
          or is_same_name(was.name, dish.name)
          or sameness == :same(Renamed { from: was.name, to: dish.name }))
    }
  }

  // No card is replaced but the very one that was seen.
  claim every at, earlier in old @cooks {
    @cooks[at].has_card_of(earlier) or (seen is some(shown) and earlier.has_card_of(shown))
  }

  spec undoing = if seen is some(shown) {
    (old self).undoing_by_edit(shown.id, profile, sameness == :different or shown.dish is none)
  } else {
    none
  }

  claim fails
    == ((old self).is_name_taken(profile.name, seen?.id)
      or (seen is some(shown)
        and ((old self).has_changed(shown)
          or (old self).needs_answer(shown.id, profile, sameness)
          or (undoing is not none and undoing != agreed))))
  claim if fails {
    identical(self, old self)
  } else {
    any cook in @cooks { cook.has_profile(profile) }
  }

  // The card keeps its id if it's still there. Rankings change only for a new or withdrawn dish.
  spec is_there = seen is some(shown) and (old self).cook(shown.id) is not none
  spec id = if is_there and seen is some(shown) { shown.id } else { (old self).free_id() }
  spec is_unranked =
    not is_there or seen?.dish is none or sameness == :different or profile.dish is none
  claim if succeeds {
    @cooks.size == old @cooks.size + (if is_there { 0 } else { 1 })
      and every at, earlier in old @cooks {
        ballot = @cooks[at].ballot
        if is_unranked { ballot.has_unsorted(earlier.ballot, id) } else { ballot == earlier.ballot }
      }
  }

  if @is_name_taken(profile.name, seen?.id) { fail NameTaken {} }
  if seen is some(known) and @cook(known.id) is not none {
    @check_unchanged(known)
    @check_same_dish(known, profile, sameness)

    // A hand-edited backup may have ranked a cook who has no dish.
    is_new_dish = sameness == :different or known.dish is none
    check_agreed(@undoing_by_edit(known.id, profile, is_new_dish), agreed)
    @update(known.id, profile, is_new_dish: is_new_dish)
  } else {
    @add(profile)
  }
}

// A correction keeps the dish's place in everyone's ranking, and a new dish has to be ranked again.
fn Club.update(edit self, id: Int, profile: Profile, is_new_dish: Bool = false) {
  spec is_unranked = (old self).cook(id) is not none and (is_new_dish or profile.dish is none)
  claim @has_members_of(old self)
  claim @settled
    == if (old self).breaks_circle(id, profile, is_new_dish) {
      (old self).circles_without(id)
    } else {
      old @settled
    }

  claim every at, cook in @cooks {
    if cook.id == id { cook.has_profile(profile) } else { cook.has_card_of(old @cooks[at]) }
  }

  claim every at, cook in @cooks {
    earlier = old @cooks[at].ballot
    if is_unranked { cook.ballot.has_unsorted(earlier, id) } else { cook.ballot == earlier }
  }

  // Nobody is sent a new dish because they asked for the old one.
  claim if is_unranked {
    every cook in @cooks { not cook.ballot.wanted().has(id) }
  }

  at = @cooks.find_where(cook => cook.id == id) else return
  if @reason_to_undo(id, profile, is_new_dish) is not none { @release(id) }
  edit cook = @cooks[at]
  (cook.name, cook.excluded, cook.dish) = (profile.name, profile.excluded, profile.dish)

  if is_new_dish or profile.dish is none { @unsort_everywhere(id) }
}

pub fn Club.dismiss(edit self, seen: Cook, agreed: Undoing? = none) fails Changed | Undoing {
  claim @has_circles_of(old self, agreed)

  // Nobody goes but the very cook who was seen.
  claim every earlier in old @cooks {
    earlier.has_card_of(seen) or any cook in @cooks { cook.has_card_of(earlier) }
  }

  spec undoing = (old self).undoing(seen.id, :removed(seen.name))
  claim fails == ((old self).has_changed(seen) or (undoing is not none and undoing != agreed))
  claim if fails { identical(self, old self) } else { @cook(seen.id) is none }

  // The others keep their rankings of the other dishes.
  spec others = (old @cooks).filter(cook => cook.id != seen.id)
  claim if (old self).cook(seen.id) is none { identical(self, old self) }
  claim if succeeds and (old self).cook(seen.id) is not none {
    @cooks.size == others.size and every at, cook in @cooks {
      cook.has_card_of(others[at]) and cook.ballot.has_unsorted(others[at].ballot, seen.id)
    }
  }

  @check_unchanged(seen)
  check_agreed(@undoing(seen.id, :removed(seen.name)), agreed)
  @remove(seen.id)
}

fn Club.remove(edit self, id: Int) {
  spec others = (old @cooks).filter(cook => cook.id != id)
  claim @name == old @name and @next_id == old @next_id and @cooks.size == others.size
  claim @settled == (old self).circles_without(id)
  claim if (old self).cook(id) is none {
    identical(self, old self)
  } else {
    every at, cook in @cooks {
      cook.has_card_of(others[at]) and cook.ballot.has_unsorted(others[at].ballot, id)
    }
  }

  at = @cooks.find_where(cook => cook.id == id) else return
  @release(id)
  _ = @cooks.remove(at)
  prove @cooks == others
  @unsort_everywhere(id)
}
