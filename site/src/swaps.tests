import random
import ./ballot { Verdict }
import ./club { Profile }
import ./sample

fn summary(club: Club) -> List<Text> {
  Swap(club).handouts().map(handout => "{handout.taker.name} < {handout.maker.name}")
}

fn cook_with(name: Str, ingredient: Str, excluded: List<Text> = []) -> Profile {
  Profile { name, excluded, dish: Dish { name: "{name}'s dish", ingredients: [ingredient] } }
}

// Ada and Bo love each other's dishes.
fn pair() -> Club {
  var club = Club()
  club.add(cook_with("Ada", "rice"))
  club.add(cook_with("Bo", "beans"))
  club.rank(1, 2, :love)
  club.rank(2, 1, :love)
  club
}

test "the sample club trades in two circles of three, and Grace keeps hers" {
  expect summary(sample.club()) == [
    "Amara < Dev", "Ben < Esme", "Chloé < Ben", "Dev < Farid", "Esme < Chloé", "Farid < Amara",
    "Grace < Grace",
  ]
}

test "an exclusion or an ingredient that's added after the ranking still counts" {
  var club = pair()
  expect summary(club) == ["Ada < Bo", "Bo < Ada"]
  club.save(club.cook(1), cook_with("Ada", "rice", excluded: ["beans"]))
  expect summary(club) == ["Ada < Ada", "Bo < Bo"]
  club.save(club.cook(2), cook_with("Bo", "lentils"))
  expect summary(club) == ["Ada < Bo", "Bo < Ada"]
  club.save(club.cook(2), cook_with("Bo", "lentils and beans"))
  expect summary(club) == ["Ada < Ada", "Bo < Bo"]
}

test "a cook sits out if they have no dish, or one that they couldn't take home" {
  for profile in [Profile { name: "Bo" }, cook_with("Bo", "beans", excluded: ["beans"])] {
    var club = pair()
    club.save(club.cook(2), profile)
    expect summary(club) == ["Ada < Ada"]
  }
}

const pantry = ["rice", "beans", "celery", "garlic", "lemon", "barley"]

type Cooks = Size where it <= 7

// Builds the same club for a seed, with its cooks joining in the order that's given.
fn random_club(order: [Size], seed: u32) -> Club {
  var club = Club()
  for who in order {
    var rng = random.new(Int(seed) + who)
    at = rng.below(6)
    club.add(cook_with("Cook {who}", pantry[at], excluded: [pantry[(at + 1 + rng.below(5)) % 6]]))
  }

  for at, who in order {
    var rng = random.new(Int(seed) + 100 + who), others = order.sorted()
    rng.shuffle(edit others)
    for other in others.filter(other => other != who) {
      dish_id = (order.find(other) else panic("everyone has joined")) + 1
      club.rank(at + 1, dish_id, Verdict.all.get(rng.below(4)))
    }
  }

  club
}

test "the swaps don't depend on the order that cooks joined in" (cooks: Cooks, seed: u32) {
  var order = List<Size>.filled_by(cooks, who => who), rng = random.new(seed)
  first = summary(random_club(order, seed))
  rng.shuffle(edit order)
  expect summary(random_club(order, seed)).sorted() == first
}

test "no two cooks would both rather have each other's dish" (cooks: Cooks, seed: u32) {
  club = random_club(List<Size>.filled_by(cooks, who => who), seed)
  handouts = Swap(club).handouts()
  expect handouts.size == cooks
  for a in handouts {
    for b in handouts {
      expect not (would_rather(a, b.taker) and would_rather(b, a.taker))
    }
  }
}

fn would_rather(handout: Handout, other: Cook) -> Bool {
  wanted = handout.taker.ballot.love + handout.taker.ballot.like
  is_safe = other.dish?.ingredients != handout.taker.excluded
  is_safe and (wanted.find(other.id) else 99) < (wanted.find(handout.maker.id) else 99)
}
