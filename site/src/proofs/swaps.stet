// What the proof of `Swap` needs, and what follows from its claims.
part of swaps

// Each wish comes after every seat that the cook prefers to it.
spec fn is_best_first(wishes: [Size], cook: Cook, seated: [Entrant]) -> Bool {
  every at, wish in wishes {
    wish < seated.size and every seat, other in seated {
      if prefers(cook, other, seated[wish]) { wishes[..at].has(seat) }
    }
  }
}

spec fn follows_columns(wishes: [List<Size>], seat: Int, seated: [Entrant]) -> Bool {
  every better in 0..seated.size {
    every worse in 0..seated.size {
      if prefers(seated[seat].cook, seated[better], seated[worse]) {
        trading.rank(wishes, seat, better) < trading.rank(wishes, seat, worse)
      }
    }
  }
}

proof fn best_first_follows_columns(wishes: [List<Size>], seat: Int, seated: [Entrant]) {
  require 0 <= seat < seated.size and wishes.size == seated.size
  require is_best_first(wishes[seat], seated[seat].cook, seated)
  require every other in 0..seated.size {
    if would_take(seated[seat].cook, seated[other]) { wishes[seat].has(other) }
  }

  claim follows_columns(wishes, seat, seated)
}

// If another way to hand out the batches gives each cook the same one or one that they prefer, then
// it's the same way. So nobody can do better unless someone does worse.
pub proof fn cannot_be_improved(swap: Swap, other: [Size], seat: Size) {
  spec seated = swap.entrants
  spec takes = swap.outcome.takes

  require trading.is_one_each(other, seated.size) and seat < seated.size
  require every each, from in other {
    from == takes[each] or prefers(seated[each].cook, seated[from], seated[takes[each]])
  }

  claim other[seat] == takes[seat]

  decreases swap.outcome.circle_of[seat]

  // A better dish went to an earlier circle, whose members all keep what they have.
  if other[seat] != takes[seat] {
    trading.every_dish_is_taken(takes)
    if takes.find(other[seat]) is some(rival) { cannot_be_improved(swap, other, rival) }
  }
}
