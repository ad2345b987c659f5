// What the proof of `Swap` needs, and what follows from its claims.
part of swaps

// Each wish comes after every seat that the cook prefers to it.
spec fn is_best_first(wishes: [Size], cook: Cook, seated: [Entrant]) -> Bool {
  every at, wish in wishes {
    wish < seated.size and every seat, other in seated {
      if prefers(cook, other, seated[wish]) { wishes[..at].has(seat) }
    }
  }
}

spec fn follows_columns(wishes: [List<Size>], seat: Int, seated: [Entrant]) -> Bool {
  every better in 0..seated.size {
    every worse in 0..seated.size {
      if prefers(seated[seat].cook, seated[better], seated[worse]) {
        trading.rank(wishes, seat, better) < trading.rank(wishes, seat, worse)
      }
    }
  }
}

proof fn best_first_follows_columns(wishes: [List<Size>], seat: Int, seated: [Entrant]) {
  require 0 <= seat < seated.size and wishes.size == seated.size
  require is_best_first(wishes[seat], seated[seat].cook, seated)
  require every other in 0..seated.size {
    if would_take(seated[seat].cook, seated[other]) { wishes[seat].has(other) }
  }

  claim follows_columns(wishes, seat, seated)
}

// `agreed` is the settled circles, with a seat in place of each id.
spec fn are_seats_of(agreed: [List<Size>], settled: [List<Int>], seated: [Entrant]) -> Bool {
  agreed.size == settled.size and every number, members in agreed {
    members.size == settled[number].size and every at, seat in members {
      seat < seated.size and seated[seat].cook.id == settled[number][at]
    }
  }
}

// Nobody comes twice, and each would take the next member's dish.
spec fn are_fair(agreed: [List<Size>], seated: [Entrant]) -> Bool {
  every number, members in agreed {
    members.size > 0 and every at, seat in members {
      seat < seated.size
        and members[trading.after(at, members.size)] < seated.size
        and would_take(seated[seat].cook, seated[members[trading.after(at, members.size)]])
        and not members[..at].has(seat)
        and every earlier in 0..number { not agreed[earlier].has(seat) }
    }
  }
}

spec fn is_agreed(seat: Int, agreed: [List<Size>]) -> Bool {
  any members in agreed { members.has(seat) }
}

spec fn are_entrants(seated: [Entrant], club: Club) -> Bool {
  (every entrant in seated {
    club.cooks.has(entrant.cook) and entrant.cook.dish == entrant.dish
  })
    and every cook in club.cooks {
      if cook.dish is some(dish) and lists_none_of(dish, cook.excluded) {
        seated.has(Entrant { cook, dish })
      }
    }
}

// Everyone in a settled circle is in the swap.
proof fn is_seated(club: Club, seated: [Entrant], number: Size, at: Size) {
  require are_entrants(seated, club)
  require number < club.settled.size and at < club.settled[number].size
  claim any entrant in seated { entrant.cook.id == club.settled[number][at] }

  spec circle = club.settled[number]
  spec before = if at == 0 { circle.size - 1 } else { at - 1 }
  prove is_sound(circle, club.cooks)
  prove maker_for(circle, circle[before]) == circle[at]
  if club.cook(circle[before]) is some(taker) and club.cook(circle[at]) is some(maker) {
    prove may_take(taker, maker)
  }
}

proof fn sound_is_fair(
  club: Club,
  seated: [Entrant],
  agreed: [List<Size>],
  number: Size,
  at: Size,
) {
  require are_seats_of(agreed, club.settled, seated)
  require are_entrants(seated, club)
  require number < agreed.size and at < agreed[number].size

  spec members = agreed[number]
  spec next = trading.after(at, members.size)
  claim would_take(seated[members[at]].cook, seated[members[next]])
  claim not members[..at].has(members[at])
  claim every earlier in 0..number { not agreed[earlier].has(members[at]) }

  spec circle = club.settled[number]
  prove is_sound(circle, club.cooks)
}

// The settled circles left first, so their cooks are the settled ones, and trade as they agreed.
proof fn keeps_agreement(
  settled: [List<Int>],
  seated: [Entrant],
  agreed: [List<Size>],
  outcome: trading.Outcome,
  seat: Size,
) {
  require are_distinct(seated) and are_seats_of(agreed, settled, seated) and seat < seated.size
  require outcome.has_true_circles() and trading.is_one_each(outcome.takes, seated.size)
  require outcome.settled == agreed.size <= outcome.circles.size
  require every number, members in agreed { outcome.circles[number].members == members }

  spec id = seated[seat].cook.id
  claim outcome.is_settled(seat) == is_agreed(seat, agreed)
  claim outcome.is_settled(seat) == any circle in settled { circle.has(id) }
  claim every circle in settled {
    if maker_for(circle, id) is some(maker) { seated[outcome.takes[seat]].cook.id == maker }
  }

  prove every number, circle in settled {
    if circle.find(id) is some(at) {
      agreed[number][at] == seat
        and outcome.takes[seat] == agreed[number][trading.after(at, circle.size)]
    }
  }
}

// If another way to hand out the batches gives each cook the same one, or one that they prefer if
// they're at the table, then it's the same way. So none of those can do better unless someone does
// worse.
pub proof fn cannot_be_improved(swap: Swap, other: [Size], seat: Size) {
  spec seated = swap.entrants
  spec takes = swap.outcome.takes

  require trading.is_one_each(other, seated.size) and seat < seated.size
  require every each, from in other {
    from == takes[each]
      or (not swap.outcome.is_settled(each)
        and prefers(seated[each].cook, seated[from], seated[takes[each]]))
  }

  claim other[seat] == takes[seat]

  decreases swap.outcome.circle_of[seat]

  // A better dish went to an earlier circle, whose members all keep what they have.
  if other[seat] != takes[seat] {
    trading.every_dish_is_taken(takes)
    if takes.find(other[seat]) is some(rival) { cannot_be_improved(swap, other, rival) }
  }
}
