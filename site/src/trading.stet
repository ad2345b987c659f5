// Top trading cycles, with no names or recipes in it. Cooks are numbered by seat, and dish 3 is the
// one that cook 3 brought. `wishes[cook]` has the dishes that the cook would accept, best first.
part proofs/trading

pub data Circle {
  // Each member takes the next one's dish, and the last takes the first's.
  members: List<Size>,
  // Where every cook was pointing when it closed. It's kept for the replay.
  points_to: List<Size>,
}

pub data Outcome {
  // The dish that each cook takes home.
  takes: List<Size>,
  // The circles in the order that they closed.
  circles: List<Circle>,
  // The circle that each cook leaves with, as a position in `circles`.
  circle_of: List<Size>,
  // How many of the circles were settled beforehand. Those come first.
  settled: Size,
}

pub fn Outcome.is_settled(self, cook: Size) -> Bool { @circle_of[cook] < @settled }

// The position in a circle of the member whose dish the one at `at` takes.
pub fn after(at: Int, members: Int) -> Int {
  if at + 1 < members { at + 1 } else { 0 }
}

pub spec fn are_valid(wishes: [List<Size>]) -> Bool {
  every list in wishes {
    every dish in list { dish < wishes.size }
  }
}

// Every cook gets one dish, and no two get the same one.
pub spec fn is_one_each(takes: [Size], cooks: Int) -> Bool {
  takes.size == cooks
    and (every cook in 0..cooks { takes[cook] < cooks })
    and (every a in 0..cooks {
      every b in 0..cooks { a == b or takes[a] != takes[b] }
    })
}

// Lower is better. A cook's own dish comes after all that they wished for, and before the rest.
pub spec fn rank(wishes: [List<Size>], cook: Int, dish: Int) -> Int {
  list = wishes[cook]
  list.find_where(wish => wish == dish) else (if dish == cook { list.size } else { list.size + 1 })
}

// Each cook took a dish from their own circle, and any that they'd rather have had already gone.
pub spec fn gives_best_remaining(wishes: [List<Size>], takes: [Size], circle_of: [Size]) -> Bool {
  circle_of.size == wishes.size
    and (every cook in 0..wishes.size { circle_of[takes[cook]] == circle_of[cook] })
    and every cook in 0..wishes.size {
      every dish in 0..wishes.size {
        if rank(wishes, cook, dish) < rank(wishes, cook, takes[cook]) {
          circle_of[dish] < circle_of[cook]
        }
      }
    }
}

// Each member points to the next, and none comes twice.
spec fn is_path(members: [Size], points_to: [Size]) -> Bool {
  members.size > 0
    and (every cook in members { cook < points_to.size })
    and (every a in 0..members.size {
      every b in 0..a { members[a] != members[b] }
    })
    and (every at in 1..members.size { points_to[members[at - 1]] == members[at] })
}

spec fn is_circle(members: [Size], points_to: [Size]) -> Bool {
  is_path(members, points_to) and points_to[members[members.size - 1]] == members[0]
}

// The recorded circles are the ones that traded. Each cook is in just one, once, and takes the dish
// of its next member.
pub spec fn Outcome.has_true_circles(self) -> Bool {
  @circle_of.size == @takes.size
    and (every cook, number in @circle_of {
      number < @circles.size and @circles[number].members.has(cook)
    })
    and every number, circle in @circles {
      circle.points_to.size == @takes.size
        and is_circle(circle.members, circle.points_to)
        and every cook in circle.members {
          @circle_of[cook] == number and @takes[cook] == circle.points_to[cook]
        }
    }
}

// When each circle closed, everyone who was still there was pointing to the best dish that was.
pub spec fn Outcome.points_to_favorites(self, wishes: [List<Size>]) -> Bool {
  every number, circle in @circles {
    every cook, target in circle.points_to {
      if @circle_of[cook] >= number {
        target < wishes.size
          and @circle_of[target] >= number
          and (target == cook or wishes[cook].has(target))
          and every dish in 0..wishes.size {
            if rank(wishes, cook, dish) < rank(wishes, cook, target) { @circle_of[dish] < number }
          }
      }
    }
  }
}

// Nobody comes twice, in one circle or in two, and each wishes for just the next member's dish.
pub spec fn are_agreed(settled: [List<Size>], wishes: [List<Size>]) -> Bool {
  opaque
  every number, members in settled {
    members.size > 0 and every at, cook in members {
      cook < wishes.size
        and wishes[cook] == [members[after(at, members.size)]]
        and not members[..at].has(cook)
        and every earlier in 0..number { not settled[earlier].has(cook) }
    }
  }
}

// The `settled` circles leave first, and the rest trade among themselves.
pub fn trade(wishes: [List<Size>], settled: [List<Size>] = []) -> Outcome {
  proved require are_valid(wishes) and are_agreed(settled, wishes)
  claim result.settled == settled.size <= result.circles.size
  claim every number, members in settled { result.circles[number].members == members }
  claim is_one_each(result.takes, wishes.size)
  claim every cook, dish in result.takes { dish == cook or wishes[cook].has(dish) }
  claim gives_best_remaining(wishes, result.takes, result.circle_of)
  claim result.has_true_circles()
  claim result.points_to_favorites(wishes)
  claim terminates

  cooks = wishes.size
  var table = Table {
    has_left: List.filled(cooks, false),
    takes: List<Size>.filled_by(cooks, cook => cook),
    circle_of: List<Size>.filled(cooks, 0),
  }

  var circles = List<Circle>()
  while table.has_left.find(false) is some(start) {
    invariant table.has_left.size == table.circle_of.size == cooks
    invariant is_one_each(table.takes, cooks)
    invariant every cook, dish in table.takes { dish == cook or wishes[cook].has(dish) }
    invariant keeps_circles_apart(table, circles.size)

    // The prover can do without this one, but it's the reason that the swap is the best there is.
    invariant gave_best_remaining(table, wishes)
    invariant recorded_members(table, circles)
    invariant recorded_pointing(table, circles, wishes)
    invariant took_settled_first(table, circles, settled)
    decreases table.staying()

    points_to = List.filled_by(cooks, cook => favorite(wishes, cook, table.has_left))
    members = if circles.size < settled.size {
      proof agreed_is_circle(settled, circles.size, wishes, points_to, table.has_left)
      copy settled[circles.size]
    } else {
      find_circle(points_to, start, table.has_left)
    }

    prove is_circle(members, points_to) and every cook in members { not table.has_left[cook] }
    proof circle_is_closed(members, points_to)
    table.send_home(members, points_to, circles.size)
    circles.push(Circle { members, points_to })
  }

  Outcome { takes: table.takes, circles, circle_of: table.circle_of, settled: settled.size }
}

// The dish that a cook points to, which is their own once all that they wished for has gone.
fn favorite(wishes: [List<Size>], cook: Size, has_left: [Bool]) -> Size {
  proved require are_valid(wishes) and cook < wishes.size and has_left.size == wishes.size
  claim result < wishes.size
  claim result == cook or (wishes[cook].has(result) and not has_left[result])
  claim if wishes[cook].size > 0 and not has_left[wishes[cook][0]] { result == wishes[cook][0] }
  claim every dish in 0..wishes.size {
    if rank(wishes, cook, dish) < rank(wishes, cook, result) { has_left[dish] }
  }

  wishes[cook].first_where(dish => not has_left[dish]) else cook
}

// Follows the pointing from `start` until it comes back on itself.
fn find_circle(points_to: [Size], start: Size, has_left: [Bool]) -> List<Size> {
  proved require points_to.size == has_left.size and start < has_left.size and not has_left[start]
  proved require every cook in 0..has_left.size {
    points_to[cook] < has_left.size and (has_left[cook] or not has_left[points_to[cook]])
  }

  claim is_circle(result, points_to)
  claim every cook in result { not has_left[cook] }

  var path: List<Size> = [start]
  loop {
    invariant is_path(path, points_to)
    invariant every cook in path { not has_left[cook] }
    decreases points_to.size - path.size

    next = points_to[path[path.size - 1]]
    if path.find(next) is some(at) { return path[at..] }

    path.push(next)
    proof pigeonhole_in_range(path, cook => cook, 0, points_to.size)
  }
}

// The swap partway through. Those who haven't left still hold their own dishes.
data Table { has_left: List<Bool>, takes: List<Size>, circle_of: List<Size> }

fn Table.send_home(edit self, circle: [Size], points_to: [Size], number: Size) {
  proved require @has_left.size == @takes.size == @circle_of.size == points_to.size
  proved require every cook in circle { cook < points_to.size }
  proved require circle.size > 0 and not @has_left[circle[0]]
  claim @has_left.size == @takes.size == @circle_of.size == points_to.size
  claim @staying() < (old self).staying()
  claim every cook in 0..points_to.size {
    if circle.has(cook) {
      @has_left[cook] and @takes[cook] == points_to[cook] and @circle_of[cook] == number
    } else {
      @has_left[cook] == old @has_left[cook]
        and @takes[cook] == old @takes[cook]
        and @circle_of[cook] == old @circle_of[cook]
    }
  }

  for cook in circle {
    @has_left[cook] = true
    @takes[cook] = points_to[cook]
    @circle_of[cook] = number
  }
}
