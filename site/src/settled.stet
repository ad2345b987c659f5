// A settled circle is a list of cooks' ids. Each takes the next one's dish, and the last takes the
// first's. This is what such a circle has to keep to.
import ./club { Cook }
import ./dish { lists_none_of }
import ./trading { after }

// The cook whose dish this one takes, if they're in the circle.
pub fn maker_for(circle: [Int], taker: Int) -> Int? {
  at = try circle.find(taker)
  circle[after(at, circle.size)]
}

// The maker is in the swap, and the taker loves or likes their dish and may eat it.
pub spec fn may_take(taker: Cook, maker: Cook) -> Bool {
  maker.dish is some(dish)
    and lists_none_of(dish, maker.excluded)
    and lists_none_of(dish, taker.excluded)
    and taker.ballot.asks_for(maker.id)
}

pub spec fn is_sound(circle: [Int], cooks: [Cook]) -> Bool {
  circle.size >= 2
    and (every at, id in circle { not circle[..at].has(id) })
    and (every id in circle {
      any cook in cooks { cook.id == id }
    })
    and every taker in cooks {
      every maker in cooks {
        if maker_for(circle, taker.id) == maker.id { may_take(taker, maker) }
      }
    }
}

// No cook is in two circles.
pub spec fn are_apart(circles: [List<Int>]) -> Bool {
  every later in 0..circles.size {
    every earlier in 0..later {
      every id in circles[later] { not circles[earlier].has(id) }
    }
  }
}

// Whoever took the leaver's dish takes what the leaver did, and the others take what they did.
pub spec fn is_closed_up(smaller: [Int], circle: [Int], leaver: Int) -> Bool {
  (every id: Int { smaller.has(id) == (circle.has(id) and id != leaver) }) and every id in smaller {
    maker_for(smaller, id)
      == if maker_for(circle, id) == leaver {
        maker_for(circle, leaver)
      } else {
        maker_for(circle, id)
      }
  }
}

pub fn close_up(circle: [Int], leaver: Int) -> List<Int> {
  proved require circle.has(leaver) and every at, id in circle { not circle[..at].has(id) }
  claim is_closed_up(result, circle, leaver)
  claim result.size == circle.size - 1 and every at, id in result { not result[..at].has(id) }

  gap = circle.find(leaver) else panic("the leaver is in the circle")
  circle[..gap] + circle[gap + 1..]
}

// A saved circle may have been edited by hand, or the lists of foods may have grown since.
pub fn sound_ones(saved: [List<Int>], cooks: [Cook]) -> List<List<Int>> {
  claim are_apart(result)
  claim every circle in result { saved.has(circle) and is_sound(circle, cooks) }

  // A sound circle is lost only to one that has a cook of its own.
  claim every circle in saved {
    if is_sound(circle, cooks) {
      result.has(circle) or any other in result {
        any id in circle { other.has(id) }
      }
    }
  }

  spec is_whole = are_apart(saved) and every circle in saved { is_sound(circle, cooks) }
  claim if is_whole { result == saved }

  var kept = List<List<Int>>()
  for circle in saved {
    is_free = not kept.any(other => circle.any(id => other.has(id)))
    if is_free and keeps_the_rules(circle, cooks) { kept.push(circle) }
  }

  kept
}

fn keeps_the_rules(circle: [Int], cooks: [Cook]) -> Bool {
  claim result == is_sound(circle, cooks)

  if circle.size < 2 { return false }
  for at, id in circle {
    if circle[..at].has(id) or not cooks.any(cook => cook.id == id) { return false }
  }

  cooks.all(taker => {
    wanted = maker_for(circle, taker.id)
    cooks.all(maker => wanted != maker.id or can_take(taker, maker))
  })
}

pub fn can_take(taker: Cook, maker: Cook) -> Bool {
  claim result == may_take(taker, maker)

  dish = maker.dish else return false
  taker.ballot.wanted().has(maker.id)
    and dish.clash(maker.excluded) is none
    and dish.clash(taker.excluded) is none
}
