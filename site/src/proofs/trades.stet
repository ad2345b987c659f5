// What the proof of `settle` needs, and what follows from its claims.
part of trades

// These cooks are at the table, and each is taking the next one's dish.
spec fn is_open(circle: [Int], swap: Swap) -> Bool {
  circle.size >= 2
    and (every at, id in circle { not circle[..at].has(id) })
    and (every id in circle {
      any entrant in swap.entrants { entrant.cook.id == id }
    })
    and every seat, from in swap.outcome.takes {
      id = swap.entrants[seat].cook.id
      if circle.has(id) {
        not swap.outcome.is_settled(seat)
          and from != seat
          and maker_for(circle, id) == swap.entrants[from].cook.id
      }
    }
}

proof fn open_is_sound(circle: [Int], club: Club) {
  require is_open(circle, Swap(club))
  claim is_sound(circle, club.cooks)
  claim every id in circle { not club.is_settled(id) }

  spec swap = Swap(club)
  prove every taker in club.cooks {
    every maker in club.cooks {
      if maker_for(circle, taker.id) == maker.id { may_take(taker, maker) }
    }
  } by {
    if swap.entrants.find_where(entrant => entrant.cook.id == taker.id) is some(seat) {
      prove swap.entrants[seat].cook == taker
      prove swap.entrants[swap.outcome.takes[seat]].cook == maker
    }
  }
}

// These have everyone at the table who trades in one of the first `count` circles.
spec fn covers_trades(circles: [List<Int>], swap: Swap, count: Int) -> Bool {
  every seat, from in swap.outcome.takes {
    if from != seat and swap.outcome.settled <= swap.outcome.circle_of[seat] < count {
      any circle in circles { circle.has(swap.entrants[seat].cook.id) }
    }
  }
}

// After `settle`, everyone has the batch that they had, and is settled if it's another cook's.
pub proof fn changes_no_batch(before: Club, after: Club, was: Swap, now: Swap, seat: Size) {
  require was == Swap(before) and now == Swap(after)
  require after.cooks == before.cooks and after.settled == before.settled + open_circles(was)
  require seat < was.entrants.size

  claim now.entrants == was.entrants and now.outcome.takes[seat] == was.outcome.takes[seat]
  claim now.outcome.takes[seat] == seat or now.outcome.is_settled(seat)

  prove now.entrants == was.entrants
  prove every each, from in was.outcome.takes {
    if from != each {
      now.outcome.takes[each] == from and now.outcome.is_settled(each)
    }
  } by {
    spec id = was.entrants[each].cook.id
    prove any circle in after.settled { maker_for(circle, id) == was.entrants[from].cook.id }
  }

  keepers_keep(was, now, seat)
}

// If those who traded do so again, then those who kept their own still find no circle.
proof fn keepers_keep(was: Swap, now: Swap, seat: Size) {
  require now.entrants == was.entrants and seat < was.entrants.size
  require every each, from in was.outcome.takes { from == each or now.outcome.takes[each] == from }
  claim now.outcome.takes[seat] == was.outcome.takes[seat]
  decreases was.outcome.circle_of[seat]

  spec other = now.outcome.takes[seat]
  if was.outcome.takes[seat] == seat and other != seat {
    trading.every_dish_is_taken(was.outcome.takes)
    prove was.outcome.takes[other] == other
    keepers_keep(was, now, other)
  }
}
