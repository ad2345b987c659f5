// What closing a gap does to the swap: one batch changes, and the table trades as it did.
part of swaps

// After `Club.close_gap`, whoever had the leaver's dish has the leaver's batch. Everyone else who
// stays, settled or not, has the batch that they had.
pub proof fn changes_one_batch(
  before: Club,
  after: Club,
  leaver: Int,
  leaving: Leaving,
  was: Swap,
  now: Swap,
  seat: Size,
) {
  require was == Swap(before) and now == Swap(after) and before.is_settled(leaver)
  require after.has_closed_up(before, leaver) and after.has_cooks_after(before, leaver, leaving)
  require seat < was.entrants.size and was.id_at(seat) != leaver

  spec from = was.outcome.takes[seat]
  spec batch = if was.id_at(from) == leaver { was.outcome.takes[from] } else { from }
  claim has_twin(was, now, seat)
  claim now.id_at(now.outcome.takes[twin(was, now, seat)]) == was.id_at(batch)

  stayers_stay(before, after, leaver, leaving, was, now)
  prove every each in 0..now.entrants.size {
    now.id_at(each) != leaver and has_twin(now, was, each)
  }

  prove every id: Int {
    after.is_settled(id) == (before.is_settled(id) and id != leaver)
  }

  if was.outcome.is_settled(seat) {
    if before.settled.find_where(circle => circle.has(was.id_at(seat))) is some(number) {
      spec circle = before.settled[number]
      prove maker_for(circle, was.id_at(seat)) == was.id_at(from)
      prove maker_for(after.settled[number], was.id_at(seat)) == was.id_at(batch)
    }
  } else {
    table_is_the_same(was, now, leaver)
    table_trades_the_same(was, now, seat)
  }
}

spec fn Swap.id_at(self, seat: Int) -> Int { @entrants[seat].cook.id }

// The seat that a cook of one swap has in the other.
spec fn twin(was: Swap, now: Swap, seat: Int) -> Size {
  if not (0 <= seat < was.entrants.size) { return now.entrants.size }
  now.entrants.find_where(entrant => entrant.cook.id == was.id_at(seat)) else now.entrants.size
}

spec fn has_twin(was: Swap, now: Swap, seat: Int) -> Bool {
  twin(was, now, seat) < now.entrants.size
}

// It's the same cook with the same dish, who no longer ranks the leaver's.
spec fn is_stayer(now: Entrant, was: Entrant, leaver: Int) -> Bool {
  now.cook.id == was.cook.id
    and now.cook.excluded == was.cook.excluded
    and now.dish == was.dish
    and now.cook.ballot.has_unsorted(was.cook.ballot, leaver)
}

proof fn stayers_stay(
  before: Club,
  after: Club,
  leaver: Int,
  leaving: Leaving,
  was: Swap,
  now: Swap,
) {
  require after.has_cooks_after(before, leaver, leaving)
  require are_entrants(was.entrants, before) and are_entrants(now.entrants, after)
  require every entrant in was.entrants { lists_none_of(entrant.dish, entrant.cook.excluded) }
  require every entrant in now.entrants { lists_none_of(entrant.dish, entrant.cook.excluded) }
  claim every earlier in was.entrants {
    earlier.cook.id == leaver or any entrant in now.entrants { is_stayer(entrant, earlier, leaver) }
  }

  claim every entrant in now.entrants {
    entrant.cook.id != leaver and any earlier in was.entrants { earlier.cook.id == entrant.cook.id }
  }

  prove every earlier in before.cooks {
    earlier.id == leaver or any cook in after.cooks {
      cook == Cook { ..earlier, ballot: cook.ballot }
        and cook.ballot.has_unsorted(earlier.ballot, leaver)
    }
  }

  prove every cook in after.cooks {
    cook.dish is none
      or (cook.id != leaver
        and any earlier in before.cooks { cook == Cook { ..earlier, ballot: cook.ballot } })
  }
}

spec fn Swap.is_at_table(self, seat: Int) -> Bool {
  0 <= seat < @entrants.size and @outcome.circle_of[seat] >= @outcome.settled
}

spec fn Swap.would_rather(self, seat: Int, first: Int, second: Int) -> Bool {
  prefers(@entrants[seat].cook, @entrants[first], @entrants[second])
}

spec fn has_same_cooks(was: Swap, now: Swap) -> Bool {
  (every seat in 0..was.entrants.size {
    if was.is_at_table(seat) { now.is_at_table(twin(was, now, seat)) }
  })
    and every seat in 0..now.entrants.size {
      if now.is_at_table(seat) { was.is_at_table(twin(now, was, seat)) }
    }
}

spec fn has_same_taste(was: Swap, now: Swap, seat: Int, first: Int, second: Int) -> Bool {
  not (was.is_at_table(seat) and was.is_at_table(first) and was.is_at_table(second))
    or was.would_rather(seat, first, second)
      == now.would_rather(twin(was, now, seat), twin(was, now, first), twin(was, now, second))
}

spec fn has_same_tastes(was: Swap, now: Swap) -> Bool {
  every seat in 0..was.entrants.size {
    every first in 0..was.entrants.size {
      every second in 0..was.entrants.size { has_same_taste(was, now, seat, first, second) }
    }
  }
}

proof fn table_is_the_same(was: Swap, now: Swap, leaver: Int) {
  require every seat in 0..was.entrants.size {
    if was.is_at_table(seat) {
      was.id_at(seat) != leaver
        and has_twin(was, now, seat)
        and is_stayer(now.entrants[twin(was, now, seat)], was.entrants[seat], leaver)
    }
  }

  claim has_same_tastes(was, now)

  prove every seat in 0..was.entrants.size {
    every first in 0..was.entrants.size {
      every second in 0..was.entrants.size { has_same_taste(was, now, seat, first, second) }
    }
  } by {
    if was.is_at_table(seat) and was.is_at_table(first) and was.is_at_table(second) {
      keeps_order(
        was.entrants[seat].cook.ballot,
        now.entrants[twin(was, now, seat)].cook.ballot,
        leaver,
        was.id_at(first),
        was.id_at(second),
      )
    }
  }
}

proof fn keeps_order(was: Ballot, now: Ballot, leaver: Int, first: Int, second: Int) {
  require now.has_unsorted(was, leaver) and first != leaver and second != leaver
  claim every id in [first, second] {
    now.love.has(id) == was.love.has(id) and now.like.has(id) == was.like.has(id)
  }

  claim (now.place_of(first) < now.place_of(second)) == (was.place_of(first) < was.place_of(second))

  filter_keeps_order(was.love, leaver, first, second)
  filter_keeps_order(was.like, leaver, first, second)
}

proof fn filter_keeps_order(ids: [Int], leaver: Int, first: Int, second: Int) {
  require first != leaver and second != leaver

  spec left = ids.filter(id => id != leaver)
  claim ((left.find(first) else left.size) < (left.find(second) else left.size))
    == ((ids.find(first) else ids.size) < (ids.find(second) else ids.size))

  if ids.size > 0 {
    filter_keeps_order(ids[..ids.size - 1], leaver, first, second)
  }
}

spec fn trades_the_same(was: Swap, now: Swap, seat: Int) -> Bool {
  now.outcome.takes[twin(was, now, seat)] == twin(was, now, was.outcome.takes[seat])
}

// The same cooks with the same tastes trade in the same way, whichever circle closes first.
proof fn table_trades_the_same(was: Swap, now: Swap, seat: Size) {
  require has_same_cooks(was, now) and has_same_tastes(was, now) and was.is_at_table(seat)
  claim trades_the_same(was, now, seat)
  decreases was.outcome.circle_of[seat]

  spec number = was.outcome.circle_of[seat]
  spec members = was.outcome.circles[number].members
  prove every other in 0..was.entrants.size {
    if was.is_at_table(other) and was.outcome.circle_of[other] < number {
      trades_the_same(was, now, other)
    }
  } by {
    table_trades_the_same(was, now, other)
  }

  // A member who lost their dish would have left after its maker, and no member leaves before the
  // next.
  prove every member in members {
    was.is_at_table(member) and now.is_at_table(twin(was, now, member))
  }

  spec left_at = members.map(member => now.outcome.circle_of[twin(was, now, member)])
  prove every at, member in members {
    next = left_at[trading.after(at, members.size)]
    if trades_the_same(was, now, member) { next == left_at[at] } else { next < left_at[at] }
  } by {
    trading.takes_the_next(was.outcome, number, at)
    does_no_better(was, now, member)
  }

  if members.find(seat) is some(at) {
    never_rises(left_at, 0, at)
    never_rises(left_at, trading.after(at, members.size), members.size - 1)
  }
}

// If the earlier circles trade as they did, a cook gets the same dish, or else it has gone before.
proof fn does_no_better(was: Swap, now: Swap, seat: Size) {
  require has_same_cooks(was, now) and has_same_tastes(was, now) and was.is_at_table(seat)
  require every other in 0..was.entrants.size {
    if was.is_at_table(other) and was.outcome.circle_of[other] < was.outcome.circle_of[seat] {
      trades_the_same(was, now, other)
    }
  }

  spec here = twin(was, now, seat)
  spec had = was.outcome.takes[seat]
  claim if trades_the_same(was, now, seat) {
    now.outcome.circle_of[twin(was, now, had)] == now.outcome.circle_of[here]
  } else {
    now.outcome.circle_of[twin(was, now, had)] < now.outcome.circle_of[here]
  }

  trades_in_circle(was, seat)
  trades_in_circle(now, here)
  spec gets = twin(now, was, now.outcome.takes[here])
  prove has_same_taste(was, now, seat, had, gets)
    and has_same_taste(was, now, seat, gets, had)
    and has_same_taste(was, now, seat, gets, seat)
  prove was.is_at_table(had) and was.is_at_table(gets)
  prove twin(was, now, gets) == now.outcome.takes[here]
  prove was.would_rather(seat, had, gets)
    == now.would_rather(here, twin(was, now, had), twin(was, now, gets))
  prove was.would_rather(seat, gets, had)
    == now.would_rather(here, twin(was, now, gets), twin(was, now, had))
  if gets != had {
    // A better dish went to an earlier circle, whose taker still has it.
    if was.would_rather(seat, gets, had) {
      trading.every_dish_is_taken(was.outcome.takes)
      if was.outcome.takes.find(gets) is some(rival) {
        trades_in_circle(was, rival)
        prove trades_the_same(was, now, rival)
        prove twin(was, now, rival) == here
      }

      prove false
    }

    prove was.would_rather(seat, had, gets) or now.would_rather(here, twin(was, now, gets), here)
    prove was.would_rather(seat, gets, seat) == now.would_rather(here, twin(was, now, gets), here)
    prove was.would_rather(seat, had, gets)
  }
}

proof fn trades_in_circle(swap: Swap, seat: Size) {
  require seat < swap.entrants.size
  claim swap.outcome.circle_of[swap.outcome.takes[seat]] == swap.outcome.circle_of[seat]
}

proof fn never_rises(values: [Size], from: Size, to: Size) {
  require from <= to < values.size
  require every at, value in values { values[trading.after(at, values.size)] <= value }
  claim values[to] <= values[from]

  if from < to {
    never_rises(values, from, to - 1)
    prove values[trading.after(to - 1, values.size)] <= values[to - 1]
  }
}
