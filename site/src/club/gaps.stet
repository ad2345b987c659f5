// Closing the gap that a settled cook leaves in their circle.
part of club

// The taker was to have the leaver's dish, and would have the maker's, which the leaver was taking.
// A yes holds only for this very circle, and these names.
pub data Gap {
  circle: List<Int>,
  taker_id: Int,
  taker: Text,
  maker_id: Int,
  maker: Text,
  dish: Text,
}

// The gap that this cook would leave, if it can be closed. Nobody is handed a spare batch that they
// didn't ask for or can't eat.
pub fn Club.gap_left_by(self, id: Int) -> Gap? {
  claim (result is not none) == any circle in @settled {
    circle.size >= 3 and any taker in @cooks {
      maker_for(circle, taker.id) == id
        and any maker in @cooks { maker_for(circle, id) == maker.id and may_take(taker, maker) }
    }
  }

  claim if result is some(gap) {
    @settled.has(gap.circle)
      and maker_for(gap.circle, gap.taker_id) == id
      and maker_for(gap.circle, id) == gap.maker_id
      and @cook(gap.taker_id)?.name == gap.taker
      and @cook(gap.maker_id)?.name == gap.maker
      and @cook(gap.maker_id)?.dish?.name == gap.dish
  }

  circle = try @settled.first_where(circle => circle.has(id))
  if circle.size < 3 { return none }
  taker = try @cooks.first_where(cook => maker_for(circle, cook.id) == id)
  maker = try @cooks.first_where(cook => maker_for(circle, id) == cook.id)
  dish = try maker.dish
  if not can_take(taker, maker) { return none }
  Gap {
    circle,
    taker_id: taker.id,
    taker: taker.name,
    maker_id: maker.id,
    maker: maker.name,
    dish: dish.name,
  }
}

// A cook who sits out stays in the club, with this name and these exclusions.
pub type Leaving = removed | sitting_out(name: Text, excluded: List<Text>)

pub spec fn Club.has_closed_up(self, earlier: Club, leaver: Int) -> Bool {
  @settled.size == earlier.settled.size and every at, circle in earlier.settled {
    if circle.has(leaver) {
      is_closed_up(@settled[at], circle, leaver)
    } else {
      @settled[at] == circle
    }
  }
}

// Returns false if the leaver's card or the gap is no longer as it was agreed to.
pub fn Club.close_gap(edit self, seen: Cook, leaving: Leaving, agreed: Gap) -> Bool
    fails NameTaken {
  claim fails == (leaving is :sitting_out(name, _) and (old self).is_name_taken(name, seen.id))
  claim if succeeds {
    result == (not (old self).has_changed(seen) and (old self).gap_left_by(seen.id) == agreed)
  }

  claim if fails or not result { identical(self, old self) }

  // The circle loses its leaver, and the others are left alone.
  claim if succeeds and result { @has_closed_up(old self, seen.id) }

  // The others keep their cards, and their rankings of the other dishes.
  claim if succeeds and result { @has_cooks_after(old self, seen.id, leaving) }

  if leaving is :sitting_out(name, _) and @is_name_taken(name, seen.id) { fail NameTaken {} }
  @check_unchanged(seen) catch _ { return false }
  if @gap_left_by(seen.id) != agreed { return false }
  @step_out(seen.id)
  @leave_table(seen.id, leaving)
  true
}

pub spec fn Club.has_cooks_after(self, earlier: Club, leaver: Int, leaving: Leaving) -> Bool {
  staying = if leaving == :removed {
    earlier.cooks.filter(cook => cook.id != leaver)
  } else {
    earlier.cooks
  }

  @cooks.size == staying.size and every at, cook in @cooks {
    cook.id == staying[at].id
      and cook.ballot.has_unsorted(staying[at].ballot, leaver)
      and if cook.id == leaver {
        leaving is :sitting_out(name, excluded) and cook.has_profile(Profile { name, excluded })
      } else {
        cook.has_card_of(staying[at])
      }
  }
}

fn Club.leave_table(edit self, id: Int, leaving: Leaving) {
  proved require @cook(id) is not none and not @is_settled(id)
  claim @settled == old @settled and @has_cooks_after(old self, id, leaving)

  match leaving {
    :removed => @remove(id)
    :sitting_out(name, excluded) => @update(id, Profile { name, excluded })
  }
}

// Sends just this cook back to the table.
fn Club.step_out(edit self, id: Int) {
  proved require @gap_left_by(id) is not none
  claim identical(self, Club { ..old self, settled: @settled })
  claim @has_closed_up(old self, id) and not @is_settled(id)

  at = @settled.find_where(circle => circle.has(id)) else panic("the leaver is settled")
  spec circle = @settled[at]
  smaller = close_up(@settled[at], id)
  prove circle.size >= 3
  prove every taker in @cooks {
    every maker in @cooks {
      if maker_for(circle, taker.id) == id and maker_for(circle, id) == maker.id {
        may_take(taker, maker)
      }
    }
  }

  prove is_sound(smaller, @cooks)
  @settled[at] = smaller
}
