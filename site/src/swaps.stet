// Turns a club's rankings into who takes what home. The spec's promises are the claims on `Swap`.
import ./ballot { Ballot }
import ./club { Club, Cook, Leaving }
import ./dish { Dish, lists_none_of }
import ./settled { is_sound, maker_for, may_take }
import ./trading

part proofs/gaps
part proofs/swaps

// A cook who's in this month's swap.
pub data Entrant { cook: Cook, dish: Dish }

spec fn are_distinct(seated: [Entrant]) -> Bool {
  every later in 0..seated.size {
    every earlier in 0..later { seated[earlier].cook.id != seated[later].cook.id }
  }
}

// The cook loves or likes the other's dish, and may eat it.
spec fn would_take(cook: Cook, other: Entrant) -> Bool {
  other.cook.id != cook.id
    and cook.ballot.asks_for(other.cook.id)
    and lists_none_of(other.dish, cook.excluded)
}

// The cook would take the first dish, and either put it above the second or wouldn't trade for
// that.
pub spec fn prefers(cook: Cook, first: Entrant, second: Entrant) -> Bool {
  would_take(cook, first)
    and (not would_take(cook, second)
      or cook.ballot.place_of(first.cook.id) < cook.ballot.place_of(second.cook.id))
}

// Once `traded` circles have gone, the target is still on the table, and nothing that the cook at
// `seat` prefers is. It's a dish that they'd take, or else their own.
pub spec fn is_favorite_left(
  seated: [Entrant],
  circle_of: [Size],
  traded: Int,
  seat: Int,
  target: Int,
) -> Bool {
  cook = seated[seat].cook
  0 <= target < seated.size
    and circle_of[target] >= traded
    and (target == seat or would_take(cook, seated[target]))
    and every other in 0..seated.size {
      if prefers(cook, seated[other], seated[target]) { circle_of[other] < traded }
    }
}

// Anyone may end up with their own dish, so a cook who has excluded something in it has to sit out.
pub fn entrants(club: Club) -> List<Entrant> {
  claim every entrant in result { lists_none_of(entrant.dish, entrant.cook.excluded) }
  claim every entrant in result {
    club.cooks.has(entrant.cook) and entrant.cook.dish == entrant.dish
  }

  claim every cook in club.cooks {
    if cook.dish is some(dish) and lists_none_of(dish, cook.excluded) {
      result.has(Entrant { cook, dish })
    }
  }

  claim are_distinct(result) and result == entrants_among(club.cooks)

  entrants_among(club.cooks)
}

// Only the cooks count, so settling doesn't change who's in the swap.
fn entrants_among(cooks: [Cook]) -> List<Entrant> {
  var found = List<Entrant>()
  for cook in cooks {
    if cook.dish is some(dish) and dish.clash(cook.excluded) is none {
      found.push(Entrant { cook, dish })
    }
  }

  found
}

// Latecomers and those who keep their own, who rank and trade among themselves.
pub fn at_table(club: Club, seated: [Entrant]) -> List<Entrant> {
  claim every entrant in result { seated.has(entrant) }
  claim every entrant in seated { result.has(entrant) == not club.is_settled(entrant.cook.id) }

  seated.filter(entrant => not club.is_settled(entrant.cook.id))
}

// An entrant's seat is their position in `entrants`.
pub type Swap { pub readonly entrants: List<Entrant>, pub readonly outcome: trading.Outcome }
  // Everyone leaves with exactly one batch, and no batch goes to two cooks.
  claim are_distinct(@entrants)
  claim trading.is_one_each(@outcome.takes, @entrants.size)
  // Nobody gets a dish that lists something they excluded.
  claim every seat, from in @outcome.takes {
    lists_none_of(@entrants[from].dish, @entrants[seat].cook.excluded)
  }
  // Nobody gets a dish that they refused.
  claim every seat, from in @outcome.takes {
    from == seat or not @entrants[seat].cook.ballot.no_thanks.has(@entrants[from].cook.id)
  }
  // Nobody gives up their own dish, except for one that they love or like.
  claim every seat, from in @outcome.takes {
    from == seat or @entrants[seat].cook.ballot.asks_for(@entrants[from].cook.id)
  }
  // A cook keeps their own only if every dish that they'd take went to an earlier circle, as all
  // the settled ones did.
  claim @outcome.circle_of.size == @entrants.size and @outcome.settled <= @outcome.circles.size
  claim every seat in 0..@entrants.size {
    every other in 0..@entrants.size {
      if @outcome.takes[seat] == seat and would_take(@entrants[seat].cook, @entrants[other]) {
        @outcome.circle_of[other] < @outcome.circle_of[seat]
      }
    }
  }
  // Any dish that a cook at the table ranked above the one they get went to an earlier circle.
  claim every seat, from in @outcome.takes {
    every other in 0..@entrants.size {
      if not @outcome.is_settled(seat)
          and prefers(@entrants[seat].cook, @entrants[other], @entrants[from]) {
        @outcome.circle_of[other] < @outcome.circle_of[seat]
      }
    }
  }
  // The circles that the replay shows are the ones that traded.
  claim @outcome.has_true_circles()
  // Until they trade, everyone at the table points to their favorite remaining dish.
  claim every number, circle in @outcome.circles {
    every seat, target in circle.points_to {
      if @outcome.circle_of[seat] >= number and not @outcome.is_settled(seat) {
        is_favorite_left(@entrants, @outcome.circle_of, number, seat, target)
      }
    }
  }

pub fn Swap.new(club: Club) -> Swap {
  claim result.entrants == entrants(club)

  // Just the cooks of the settled circles are settled, and each takes the dish that was agreed.
  claim every seat, entrant in result.entrants {
    result.outcome.is_settled(seat) == club.is_settled(entrant.cook.id)
  }

  claim every circle in club.settled {
    every seat, from in result.outcome.takes {
      if maker_for(circle, result.entrants[seat].cook.id) is some(maker) {
        result.entrants[from].cook.id == maker
      }
    }
  }

  seated = entrants(club)
  agreed = agreed_seats(club, seated)
  wishes = all_wishes(seated, agreed)
  outcome = trading.trade(wishes, settled: agreed)
  prove every seat in 0..seated.size {
    outcome.is_settled(seat) == is_agreed(seat, agreed)
      and outcome.is_settled(seat) == club.is_settled(seated[seat].cook.id)
      and every circle in club.settled {
        if maker_for(circle, seated[seat].cook.id) is some(maker) {
          seated[outcome.takes[seat]].cook.id == maker
        }
      }
  } by {
    keeps_agreement(club.settled, seated, agreed, outcome, seat)
  }

  Swap { entrants: seated, outcome }
}

// The settled circles, by their cooks' seats.
fn agreed_seats(club: Club, seated: [Entrant]) -> List<List<Size>> {
  proved require are_entrants(seated, club)
  claim are_seats_of(result, club.settled, seated) and are_fair(result, seated)

  prove every number, circle in club.settled {
    every at, id in circle {
      any entrant in seated { entrant.cook.id == id }
    }
  } by {
    is_seated(club, seated, number, at)
  }

  agreed = club.settled.map(circle => circle.map(id => seat_of(id, seated)))
  prove are_seats_of(agreed, club.settled, seated)
  prove every number, members in agreed {
    every at, seat in members {
      would_take(seated[seat].cook, seated[members[trading.after(at, members.size)]])
        and not members[..at].has(seat)
        and every earlier in 0..number { not agreed[earlier].has(seat) }
    }
  } by {
    sound_is_fair(club, seated, agreed, number, at)
  }

  agreed
}

fn seat_of(id: Int, seated: [Entrant]) -> Size {
  proved require any entrant in seated { entrant.cook.id == id }
  claim result < seated.size and seated[result].cook.id == id

  seated.find_where(entrant => entrant.cook.id == id) else panic("a settled cook is in the swap")
}

// A settled cook wishes for just the dish that was agreed. The others' wishes for settled dishes
// come to nothing, since those leave the table first.
fn all_wishes(seated: [Entrant], agreed: [List<Size>]) -> List<List<Size>> {
  proved require are_distinct(seated) and are_fair(agreed, seated)
  claim result.size == seated.size and trading.are_agreed(agreed, result)
  claim every seat, list in result {
    every wish in list {
      wish < seated.size and would_take(seated[seat].cook, seated[wish])
    }
  }

  // What `trade` says of these lists then holds of the columns.
  claim every seat in 0..seated.size {
    is_agreed(seat, agreed)
      or (follows_columns(result, seat, seated) and every other in 0..seated.size {
        if would_take(seated[seat].cook, seated[other]) { result[seat].has(other) }
      })
  }

  wishes = List<List<Size>>.filled_by(seated.size, seat => {
    if agreed_dish(seat, agreed) is some(dish) {
      [dish]
    } else {
      wishes_of(seated[seat].cook, seated)
    }
  })

  prove every seat in 0..seated.size {
    if not is_agreed(seat, agreed) { follows_columns(wishes, seat, seated) }
  } by {
    best_first_follows_columns(wishes, seat, seated)
  }

  wishes
}

fn agreed_dish(seat: Size, agreed: [List<Size>]) -> Size? {
  claim (result is not none) == is_agreed(seat, agreed)
  claim if result is some(dish) {
    any members in agreed {
      members.find(seat) is some(at) and dish == members[trading.after(at, members.size)]
    }
  }

  for members in agreed {
    if members.find(seat) is some(at) { return members[trading.after(at, members.size)] }
  }

  none
}

// The seats whose dishes a cook would take, best first. Exclusions are applied here, and not only
// on the board, since a recipe or an exclusion may have changed after the cook's turn.
fn wishes_of(cook: Cook, seated: [Entrant]) -> List<Size> {
  proved require are_distinct(seated)
  claim every seat in result { seat < seated.size and would_take(cook, seated[seat]) }
  claim every seat in 0..seated.size {
    if would_take(cook, seated[seat]) { result.has(seat) }
  }

  claim is_best_first(result, cook, seated)

  var wishes = List<Size>()
  wanted = cook.ballot.wanted()
  for at, id in wanted {
    invariant every seat in wishes { seat < seated.size and would_take(cook, seated[seat]) }
    invariant every seat, other in seated {
      if would_take(cook, other) and cook.ballot.place_of(other.cook.id) < at { wishes.has(seat) }
    }

    invariant is_best_first(wishes, cook, seated)

    seat = seated.find_where(other => other.cook.id == id) else continue
    if id != cook.id and seated[seat].dish.clash(cook.excluded) is none { wishes.push(seat) }
  }

  wishes
}

// One batch, and who takes it home.
pub data Handout { taker: Cook, maker: Cook, dish: Dish, is_settled: Bool }

pub fn Handout.is_own(self) -> Bool { @taker.id == @maker.id }

// This is what the results and the labels are drawn from.
pub fn Swap.handouts(self) -> List<Handout> {
  claim result.size == @entrants.size
  claim every seat, handout in result {
    handout.taker == @entrants[seat].cook
      and Entrant { cook: handout.maker, dish: handout.dish } == @entrants[@outcome.takes[seat]]
      and handout.is_settled == @outcome.is_settled(seat)
  }

  claim every handout in result { lists_none_of(handout.dish, handout.taker.excluded) }
  claim every handout in result {
    handout.is_own() or not handout.taker.ballot.no_thanks.has(handout.maker.id)
  }

  List.filled_by(@entrants.size, seat => {
    from = @entrants[@outcome.takes[seat]]
    Handout {
      taker: @entrants[seat].cook,
      maker: from.cook,
      dish: from.dish,
      is_settled: @outcome.is_settled(seat),
    }
  })
}
