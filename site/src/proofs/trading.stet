// What the proof of `trade` needs, and what follows from its claims.
part of trading

// When a circle trades, its dishes all stay inside it, and no two members take the same one.
proof fn circle_is_closed(members: [Size], points_to: [Size]) {
  require is_circle(members, points_to)
  claim every cook in members { members.has(points_to[cook]) }
  claim every a in members {
    every b in members { a == b or points_to[a] != points_to[b] }
  }

  prove every at in 0..members.size {
    points_to[members[at]] == members[if at == members.size - 1 { 0 } else { at + 1 }]
  }
}

// The settled circles that have left did so in order, and the others are all still there.
spec fn took_settled_first(table: Table, circles: [Circle], settled: [List<Size>]) -> Bool {
  every number, members in settled {
    if number < circles.size {
      circles[number].members == members
    } else {
      members.size > 0
        and every cook in members { cook < table.has_left.size and not table.has_left[cook] }
    }
  }
}

// The members of a settled circle point to one another, for as long as they're all there.
proof fn agreed_is_circle(
  settled: [List<Size>],
  number: Size,
  wishes: [List<Size>],
  points_to: [Size],
  has_left: [Bool],
) {
  require are_agreed(settled, wishes) and number < settled.size
  require are_valid(wishes) and points_to.size == has_left.size == wishes.size
  require every cook in settled[number] { not has_left[cook] }
  require every cook, list in wishes {
    if list.size > 0 and not has_left[list[0]] { points_to[cook] == list[0] }
  }

  claim is_circle(settled[number], points_to)
  claim every later in number + 1..settled.size {
    every cook in settled[later] { not settled[number].has(cook) }
  }
}

spec fn Table.staying(self) -> Int { @has_left.count(has_left => not has_left) }

// Those who have left took a dish from their own circle, and the rest still hold their own.
spec fn keeps_circles_apart(table: Table, circles: Int) -> Bool {
  every cook, dish in table.takes {
    if table.has_left[cook] {
      table.has_left[dish] and table.circle_of[dish] == table.circle_of[cook] < circles
    } else {
      dish == cook
    }
  }
}

// This is `gives_best_remaining` for those who have left so far.
spec fn gave_best_remaining(table: Table, wishes: [List<Size>]) -> Bool {
  every cook in 0..wishes.size {
    every dish in 0..wishes.size {
      if table.has_left[cook] and rank(wishes, cook, dish) < rank(wishes, cook, table.takes[cook]) {
        table.has_left[dish] and table.circle_of[dish] < table.circle_of[cook]
      }
    }
  }
}

// This is `has_true_circles` for those who have left so far.
spec fn recorded_members(table: Table, circles: [Circle]) -> Bool {
  (every cook, number in table.circle_of {
    if table.has_left[cook] { number < circles.size and circles[number].members.has(cook) }
  })
    and every number, circle in circles {
      circle.points_to.size == table.takes.size
        and is_circle(circle.members, circle.points_to)
        and every cook in circle.members {
          table.has_left[cook]
            and table.circle_of[cook] == number
            and table.takes[cook] == circle.points_to[cook]
        }
    }
}

spec fn Table.had_left_before(self, cook: Int, circle: Int) -> Bool {
  @has_left[cook] and @circle_of[cook] < circle
}

// This is `points_to_favorites` for the circles so far.
spec fn recorded_pointing(table: Table, circles: [Circle], wishes: [List<Size>]) -> Bool {
  every number, circle in circles {
    every cook, target in circle.points_to {
      if not table.had_left_before(cook, number) {
        target < wishes.size
          and not table.had_left_before(target, number)
          and (target == cook or wishes[cook].has(target))
          and every dish in 0..wishes.size {
            if rank(wishes, cook, dish) < rank(wishes, cook, target) {
              table.had_left_before(dish, number)
            }
          }
      }
    }
  }
}

pub proof fn takes_the_next(outcome: Outcome, number: Size, at: Size) {
  require outcome.has_true_circles() and number < outcome.circles.size
  require at < outcome.circles[number].members.size

  spec members = outcome.circles[number].members
  claim members[at] < outcome.takes.size and outcome.circle_of[members[at]] == number
  claim outcome.takes[members[at]] == members[after(at, members.size)]
  claim not members[..at].has(members[at])
}

// No dish is left on the table.
pub proof fn every_dish_is_taken(takes: [Size]) {
  require is_one_each(takes, takes.size)
  claim every dish in 0..takes.size {
    any taken in takes { taken == dish }
  }

  pigeonhole_in_range(takes, dish => dish, 0, takes.size)
}

// If another way to hand out the dishes suits everyone at least as well, then it's the same way.
pub proof fn cannot_be_improved(
  wishes: [List<Size>],
  takes: [Size],
  circle_of: [Size],
  other: [Size],
  cook: Size,
) {
  require is_one_each(takes, wishes.size) and gives_best_remaining(wishes, takes, circle_of)
  require every each, dish in takes { dish == each or wishes[each].has(dish) }
  require is_one_each(other, wishes.size) and cook < wishes.size
  require every each in 0..wishes.size {
    rank(wishes, each, other[each]) <= rank(wishes, each, takes[each])
  }

  claim other[cook] == takes[cook]
  decreases circle_of[cook]

  // A better dish went to an earlier circle, whose members all keep what they have.
  if rank(wishes, cook, other[cook]) < rank(wishes, cook, takes[cook]) {
    every_dish_is_taken(takes)
    if takes.find(other[cook]) is some(rival) {
      cannot_be_improved(wishes, takes, circle_of, other, rival)
    }
  }
}
