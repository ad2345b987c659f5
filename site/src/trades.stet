// The trades that aren't settled yet, and settling them.
import time
import ./club { Club }
import ./settled { are_apart, is_sound, maker_for, may_take }
import ./swaps { Swap }
import ./trading

part proofs/trades

// The names are here since another club, or another dish, may come to have the same ids.
pub data Trade { taker_id: Int, taker: Text, maker_id: Int, dish: Text }

// These are in the order of the seats, so the order that their circles closed in doesn't matter.
pub fn open_trades(swap: Swap) -> List<Trade> {
  swap.handouts()
    .filter(handout => not handout.is_settled and not handout.is_own())
    .map(handout => Trade {
      taker_id: handout.taker.id,
      taker: handout.taker.name,
      maker_id: handout.maker.id,
      dish: handout.dish.name,
    })
}

// The circles of two or more that aren't settled, by their cooks' ids.
pub fn open_circles(swap: Swap) -> List<List<Int>> {
  claim every circle in result { is_open(circle, swap) }
  claim are_apart(result)
  claim covers_trades(result, swap, swap.outcome.circles.size)

  var found = List<List<Int>>()
  for number, circle in swap.outcome.circles {
    invariant are_apart(found) and covers_trades(found, swap, number)
    invariant every ids in found {
      every seat, entrant in swap.entrants {
        if ids.has(entrant.cook.id) { swap.outcome.circle_of[seat] < number }
      }
    }

    if number >= swap.outcome.settled and circle.members.size >= 2 {
      found.push(ids_of(swap, number))
    }
  }

  found
}

fn ids_of(swap: Swap, number: Size) -> List<Int> {
  proved require swap.outcome.settled <= number < swap.outcome.circles.size
  proved require swap.outcome.circles[number].members.size >= 2
  claim is_open(result, swap)
  claim every seat, entrant in swap.entrants {
    result.has(entrant.cook.id) == (swap.outcome.circle_of[seat] == number)
  }

  members = swap.outcome.circles[number].members
  ids = members.map(seat => swap.entrants[seat].cook.id)
  prove every at, seat in members {
    not ids[..at].has(ids[at])
      and swap.outcome.takes[seat] != seat
      and maker_for(ids, ids[at]) == swap.entrants[swap.outcome.takes[seat]].cook.id
  } by {
    trading.takes_the_next(swap.outcome, number, trading.after(at, members.size))
  }

  ids
}

// Returns false if the trades are no longer those that were shown.
pub fn settle(edit club: Club, shown: [Trade], frozen_on: time.Date?) -> Bool {
  claim result == (open_trades(Swap(old club)) == shown)
  claim if not result { identical(club, old club) }
  claim club.cooks == old club.cooks
  claim if result {
    club.settled == old club.settled + open_circles(Swap(old club))
  }

  swap = Swap(club)
  if open_trades(swap) != shown { return false }
  circles = open_circles(swap)
  prove every circle in circles {
    is_sound(circle, club.cooks) and every id in circle { not club.is_settled(id) }
  } by {
    open_is_sound(circle, club)
  }

  club.add_settled(circles, frozen_on)
  true
}
