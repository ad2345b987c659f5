// The trades that aren't settled yet, and settling them.
import time
import ./club { Club }
import ./swaps { Swap }

// The names are here since another club, or another dish, may come to have the same ids.
pub data Trade { taker_id: Int, taker: Text, maker_id: Int, dish: Text }

// These are in the order of the seats, so the order that their circles closed in doesn't matter.
pub fn open_trades(swap: Swap) -> List<Trade> {
  swap.handouts()
    .filter(handout => not handout.is_settled and not handout.is_own())
    .map(handout => Trade {
      taker_id: handout.taker.id,
      taker: handout.taker.name,
      maker_id: handout.maker.id,
      dish: handout.dish.name,
    })
}

// The circles of two or more that aren't settled, by their cooks' ids.
pub fn open_circles(swap: Swap) -> List<List<Int>> {
  var found = List<List<Int>>()
  for number, circle in swap.outcome.circles {
    if number >= swap.outcome.settled and circle.members.size >= 2 {
      found.push(circle.members.map(seat => swap.entrants[seat].cook.id))
    }
  }

  found
}

// Returns false if the trades are no longer those that were shown.
pub fn settle(edit club: Club, shown: [Trade], today: time.Date?) -> Bool {
  claim result == (open_trades(Swap(old club)) == shown)
  claim if not result { identical(club, old club) }
  claim club.cooks == old club.cooks
  claim if result {
    club.settled == old club.settled + open_circles(Swap(old club))
  }

  swap = Swap(club)
  if open_trades(swap) != shown { return false }
  club.add_settled(open_circles(swap), today)
  true
}
