import json
import random
import ./ballot { Verdict }
import ./club { Cook, Profile, SavedClub, Undoing }
import ./dish { Dish }

const pantry = ["rice", "celery", "garlic", "lemon", "barley", "fennel"]

// Each dish has one ingredient, and each cook excludes another.
fn random_profile(edit rng: random.Rng, name: Str) -> Profile {
  at = rng.below(6)
  dish = Dish { name: "Stew", ingredients: [pantry[at]] }
  excluded: List<Text> = [pantry[(at + 1 + rng.below(5)) % 6]]
  Profile { name, excluded, dish: if rng.below(10) == 0 { none } else { dish } }
}

fn can_eat(taker: Cook, maker: Cook) -> Bool {
  maker.dish is some(dish) and dish.ingredients != taker.excluded
}

// The swap, done plainly. `held` maps each settled cook to the maker of their batch. The others
// trade in rounds among themselves.
fn plain_swap(cooks: [Cook], held: Map<Int, Int>) -> Map<Int, Int> {
  var takes = copy held
  loop {
    left = cooks.filter(cook => cook.dish is not none and not takes.has(cook.id))
    if left.is_empty() { return takes }
    points_to = Map.of(left, cook => {
      wanted = cook.ballot.love + cook.ballot.like
      best = wanted.first_where(id => left.any(other => other.id == id and can_eat(cook, other)))
      (cook.id, best else cook.id)
    })

    for id, target in points_to {
      var at = id
      for _ in left {
        at = points_to.get(at) else panic("everyone points to someone who's left")
        if at == id { takes[id] = target }
      }
    }
  }
}

// Takes a cook's whole circle out.
fn let_go(edit held: Map<Int, Int>, id: Int) {
  var at = id
  while held.swap_remove(at) is some(next) { at = next }
}

fn takes_of(club: Club) -> Map<Int, Int> {
  Map.of(Swap(club).handouts(), handout => (handout.taker.id, handout.maker.id))
}

// Saves a card as the form does. The question has to come just when the circle can't stand.
fn edit_card(edit club: Club, edit held: Map<Int, Int>, seen: Cook, edit rng: random.Rng) {
  profile = random_profile(edit rng, seen.name)
  is_different = rng.below(6) == 0
  now = Cook { ..seen, excluded: profile.excluded, dish: profile.dish }
  is_broken = held.has(seen.id)
    and (is_different or club.cooks.any(other => {
      (held.get(other.id) == seen.id and not can_eat(other, now))
        or (held.get(seen.id) == other.id and not can_eat(now, other))
    }))

  before = copy club
  club.save(
    seen,
    profile,
    sameness: if is_different { :different } else { :unsaid },
  ) catch Undoing(asked) {
    expect is_broken and club == before
    if rng.below(3) == 0 { return }
    club.save(
      seen,
      profile,
      sameness: if is_different { :different } else { :unsaid },
      agreed: asked,
    )
    let_go(edit held, seen.id)
    return
  }

  expect not is_broken
}

// A cook drops out, if the spare batch can be passed along. Returns whether it could.
fn drop_out(edit club: Club, edit held: Map<Int, Int>, leaver: Cook, is_removed: Bool) -> Bool {
  taker = copy club.cooks.first_where(cook => held.get(cook.id) == leaver.id)
  maker = copy club.cooks.first_where(cook => held.get(leaver.id) == cook.id)
  if taker is some(to)
      and maker is some(from)
      and to.id != from.id
      and (to.ballot.love + to.ballot.like).has(from.id)
      and can_eat(to, from) {
    gap = club.gap_left_by(leaver.id) else panic("this gap can be closed")
    expect (gap.taker, gap.maker) == (to.name, from.name)
    var expected = takes_of(club)
    expect club.close_gap(
      leaver,
      if is_removed { :removed } else { :sitting_out(leaver.name, leaver.excluded) },
      gap,
    )

    // Just one batch changes, among the settled cooks and those at the table alike.
    _ = expected.swap_remove(leaver.id)
    expected[to.id] = from.id
    expect takes_of(club) == expected and (club.cook(leaver.id) is none) == is_removed
    _ = held.swap_remove(leaver.id)
    held[to.id] = from.id
    return true
  }

  expect club.gap_left_by(leaver.id) is none
  false
}

fn settle_all(edit club: Club, edit held: Map<Int, Int>) {
  before = takes_of(club)
  expect settle(edit club, open_trades(Swap(club)), none)
  expect takes_of(club) == before and open_circles(Swap(club)).is_empty()
  for taker, maker in before {
    if taker != maker { held[taker] = maker }
  }
}

fn expect_plain_swap(club: Club, held: Map<Int, Int>) {
  expect takes_of(club) == plain_swap(club.cooks, held)
  expect Swap(club).handouts().all(handout => handout.is_settled == held.has(handout.taker.id))
}

// An evening seldom has a long circle, so these clubs are made to. The last four stay at the table.
test "gap after gap is closed as in the plain model, and the table's trades stay as they were" {
  set_time_limit(2m)
  var closed = 0
  for seed in 0..20 {
    var rng = random.new(seed), club = Club(), held = Map<Int, Int>()
    for id in 1..=10 { club.add(random_profile(edit rng, "Cook {id}")) }
    for id in 1..=10 {
      if id == 7 { settle_all(edit club, edit held) }
      if id <= 6 { club.rank(id, id % 6 + 1, :love) }
      for other in 1..=10 {
        if other != id and (id > 6 or other != id % 6 + 1) {
          club.rank(id, other, if rng.below(5) == 0 { :no_thanks } else { :like })
        }
      }
    }

    for _ in 0..6 {
      cook = copy club.cooks[rng.below(club.cooks.size)]
      if drop_out(edit club, edit held, cook, rng.below(2) == 0) { closed += 1 }
      expect_plain_swap(club, held)
      expect json.decode<SavedClub>(json.encode(club.saved())).open() == club
    }
  }

  expect closed >= 15
}

test "an evening of ranking, settling, editing and undoing goes as in the plain model" (seed: u32) {
  set_time_limit(2m)
  var rng = random.new(seed), club = Club(), held = Map<Int, Int>()
  for step in 0..30 {
    if club.cooks.size < 5 { club.add(random_profile(edit rng, "Cook {step}")) }
    cook = copy club.cooks[rng.below(club.cooks.size)]
    match rng.below(13) {
      0 => club.add(random_profile(edit rng, "Latecomer {step}"))
      1 => {
        club.dismiss(cook, agreed: club.undoing(cook.id, :removed(cook.name)))
        let_go(edit held, cook.id)
      }
      2 => if club.undoing(cook.id, :asked) is some(asked) {
        expect club.undo(asked)
        let_go(edit held, cook.id)
      }
      3 | 4 => edit_card(edit club, edit held, cook, edit rng)
      5 | 6 => settle_all(edit club, edit held)
      7 => _ = drop_out(edit club, edit held, cook, rng.below(2) == 0)
      else => {
        for id in club.cooks.map(other => other.id).filter(id => id != cook.id) {
          club.rank(cook.id, id, Verdict.all[rng.below(3)], before: cook.ballot.love.first())
        }

        if held.has(cook.id) { expect club.cook(cook.id) == cook }
      }
    }

    expect_plain_swap(club, held)
  }

  expect json.decode<SavedClub>(json.encode(club.saved())).open() == club
}
