import random

test "nobody at the table means no circles" { expect trade([]).circles.is_empty() }

test "three cooks trade in a ring, though no two of them would" {
  outcome = trade([[1], [2], [0]])
  expect outcome.takes == [1, 2, 0]
  expect outcome.circles.map(circle => circle.members) == [[0, 1, 2]]
}

test "a cook whose favorite has gone points to the next, and then to their own" {
  outcome = trade([[1, 3], [2], [1], [2, 0], [0, 1]])
  expect outcome.takes == [3, 2, 1, 0, 4]
  expect outcome.circles.map(circle => circle.members) == [[1, 2], [0, 3], [4]]
  expect outcome.circle_of == [1, 0, 0, 1, 2]
}

test "a long chain that never closes leaves everyone with their own" {
  wishes = List<List<Size>>.filled_by(200, cook => if cook < 199 { [cook + 1] } else { [] })
  expect trade(wishes).takes == List<Size>.filled_by(200, cook => cook)
}

test "settled circles leave first, in their own order, and nobody else gets their dishes" {
  outcome = trade([[2, 1], [4, 0], [3], [2], [5], [4]], settled: [[5, 4], [2, 3]])
  expect outcome.takes == [1, 0, 3, 2, 5, 4]
  expect outcome.circles.map(circle => circle.members) == [[5, 4], [2, 3], [0, 1]]
  expect not outcome.is_settled(1) and outcome.is_settled(2)
}

type Cooks = Size where 1 <= it <= 7

fn random_wishes(cooks: Cooks, seed: u32) -> List<List<Size>> {
  var rng = random.new(seed), wishes = List<List<Size>>()
  for cook in 0..cooks {
    var others = List<Size>.filled_by(cooks, dish => dish).filter(dish => dish != cook)
    rng.shuffle(edit others)
    others.truncate(rng.below(cooks + 2))
    wishes.push(others)
  }

  wishes
}

// The textbook's way, in which every circle of a round trades at once.
fn trade_in_rounds(wishes: [List<Size>]) -> List<Size> {
  var takes = List<Size?>.filled(wishes.size, none)
  while takes.has(none) {
    points_to = List<Size>.filled_by(wishes.size, cook => {
      wishes[cook].filter(dish => takes[dish] is none).first() else cook
    })

    for cook in 0..wishes.size {
      var at: Size = cook
      for _ in 0..wishes.size {
        at = points_to[at]
        if at == cook and takes[cook] is none { takes[cook] = points_to[cook] }
      }
    }
  }

  takes.filter_map(dish => dish)
}

test "it agrees with trading in rounds" (cooks: Cooks, seed: u32) {
  wishes = random_wishes(cooks, seed)
  expect trade(wishes).takes == trade_in_rounds(wishes)
}

test "the circles account for each cook once, and for what they take" (cooks: Cooks, seed: u32) {
  outcome = trade(random_wishes(cooks, seed))
  expect outcome.circles.sum(circle => circle.members.size) == cooks
  for number, circle in outcome.circles {
    for at, cook in circle.members {
      expect outcome.circle_of[cook] == number
      expect outcome.takes[cook] == circle.members[(at + 1) % circle.members.size]
    }
  }
}

test "nobody gains by hiding or reordering their wishes" (cooks: Cooks, seed: u32, lie: u32) {
  truth = random_wishes(cooks, seed)
  var told = copy truth
  told[0] = random_wishes(cooks, lie)[0]
  honest = trade(truth).takes[0]
  cunning = trade(told).takes[0]
  expect (truth[0].find(honest) else cooks) <= (truth[0].find(cunning) else cooks)
}
