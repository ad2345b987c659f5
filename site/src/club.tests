fn cook_with(name: Str, dish_name: Str) -> Profile {
  Profile { name, dish: Dish { name: dish_name, ingredients: ["salt"] } }
}

// Ada loves Bo's pie, and then Cy's dal.
fn three_cooks() -> Club {
  var club = Club()
  for (name, dish_name) in [("Ada", "Soup"), ("Bo", "Pie"), ("Cy", "Dal")] {
    club.add(cook_with(name, dish_name))
  }

  club.rank(1, 2, :love)
  club.rank(1, 3, :love)
  club
}

test "a corrected dish stays ranked, and a new or withdrawn one doesn't" {
  var club = three_cooks()
  club.update(2, cook_with("Bo", "Leek pie"))
  expect club.cooks[0].ballot.love == [2, 3]
  club.update(2, cook_with("Bo", "Liver"), is_new_dish: true)
  expect club.cooks[0].ballot.love == [3]
  club.update(3, Profile { name: "Cy" })
  expect club.cooks[0].ballot.love.is_empty()
}

test "a newcomer doesn't inherit the rankings of a cook who left" {
  var club = three_cooks()
  club.remove(3)
  expect club.add(cook_with("Di", "Stew")) == 4
  expect club.cooks[0].ballot.love == [2]
}

test "a newcomer doesn't inherit a ranking that a backup gave to a stranger" {
  text = json.encode(three_cooks().saved()).replace(`"love":[2,3]`, `"love":[2,4,3]`)
  var club = json.decode<SavedClub>(text).open()
  expect club.add(cook_with("Di", "Stew")) == 4
  expect club.cooks[0].ballot.love == [2, 3]
}

test "a cook's exclusions and refusals outlast what happens to the others, and their own edits" {
  var club = three_cooks()
  club.rank(1, 3, :no_thanks)
  club.update(1, Profile { ..cook_with("Ada", "Broth"), excluded: ["eggs"] }, is_new_dish: true)
  club.update(3, cook_with("Cy", "Red dal"))
  club.rank(3, 1, :love)
  club.add(cook_with("Di", "Stew"))
  club.remove(2)
  expect club.cooks.map(cook => cook.name) == ["Ada", "Cy", "Di"]
  expect club.cooks[0].excluded == ["eggs"] and club.cooks[0].ballot.no_thanks == [3]
}

test "a change to a cook who has gone does nothing" {
  var club = three_cooks()
  club.update(9, cook_with("Zed", "Stew"))
  club.rank(9, 1, :love)
  club.remove(9)
  expect club == three_cooks()
}

test "a club reads back as it was saved, unless its rankings contradict themselves" {
  text = json.encode(three_cooks().saved())
  expect json.try_decode<SavedClub>(text)?.open() == three_cooks()
  expect json.try_decode<SavedClub>(text.replace(`"no_thanks":[]`, `"no_thanks":[2]`)) is none
}

test "a card is saved over the one that was seen, even if its cook has ranked since" {
  var club = three_cooks()
  seen = copy club.cooks[0]
  club.rank(1, 2, :no_thanks)
  club.save(seen, cook_with("Ada", "Broth"))
  expect club.cooks.size == 3 and club.cooks[0].ballot.no_thanks == [2]
  expect club.save(seen, cook_with("Ada", "Stew")) fails Changed { .. }
  expect club.dismiss(seen) fails Changed { .. }
  expect club.cooks[0].dish?.name == "Broth"
}

test is_same_name {
  "Leek pie", " LEEK PIE\u{a0}"  => true
  "Crème brûlée", "CRÈME BRÛLÉE" => true
  "Weißwurst", "WEISSWURST"      => true
  "Leek pie", "Leekpie"          => false
  "Leek pie", "Leek pies"        => false
  "Pâté", "Pate"                 => false
}

test "a dish doesn't inherit a ranking that a backup gave to a cook with no dish" {
  var club = three_cooks()
  club.save(club.cook(2), Profile { name: "Bo" })
  club.rank(1, 2, :love)
  club.save(club.cook(2), cook_with("Bo", "Liver"))
  expect club.cooks[0].ballot.love == [3]
}

test "whatever a saved club's counter says, cooks can come and go, and it still reads back" (
  drawn: Int,
  leaves: List<Bool>,
) {
  for next_id in [drawn, Int.min_value(), Int.max_value() - 2, Int.max_value()] {
    var club =
      json.decode<SavedClub>(`{"name":"x","cooks":[],"next_id":N}`.replace("N", "{next_id}")).open()
    var names = List<Text>()
    for at, first_leaves in leaves {
      id = club.add(cook_with("Cook {at}", "Soup"))
      expect club.cook(id)?.name == "Cook {at}" and not club.is_ranked(id)
      names.push("Cook {at}")
      club.rank(id, club.cooks[0].id, :love)
      if first_leaves {
        club.dismiss(copy club.cooks[0])
        _ = names.remove(0)
      }

      club = json.decode<SavedClub>(json.encode(club.saved())).open()
      expect club.cooks.map(cook => cook.name) == names
    }
  }
}
