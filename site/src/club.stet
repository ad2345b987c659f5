// The cooks, their dishes and their rankings. This is all that the page saves.
import json { Json }
import ./ballot { Ballot, Verdict }
import ./dish { Dish }

pub data Cook {
  key id: Int,
  name: Text,
  excluded: List<Text>,
  // This is none for a cook who's sitting the month out.
  dish: Dish?,
  ballot: Ballot,
}

// What a cook fills in about themselves.
pub data Profile { name: Text, excluded: List<Text> = [], dish: Dish? = none }

pub type Club { pub name: Text, pub readonly cooks: List<Cook>, next_id: Int }
  // No two cooks share an id, so a ranking can't be about the wrong dish.
  claim every cook in @cooks { cook.id < @next_id }
  // allow(slow-guard): A club has to fit round a table.
  claim every later in 0..@cooks.size {
    every earlier in 0..later { @cooks[earlier].id < @cooks[later].id }
  }

pub Club is Json

pub fn Club.new(name: Str = "") -> Club { Club { name, cooks: [], next_id: 1 } }

pub fn Club.cook(self, id: Int) -> Cook? { @cooks.first_where(cook => cook.id == id) }

pub fn Club.add(edit self, profile: Profile) -> ignorable Int {
  id = @next_id
  @next_id += 1
  @cooks.push(Cook {
    id,
    name: profile.name,
    excluded: profile.excluded,
    dish: profile.dish,
    ballot: Ballot(),
  })

  id
}

// A correction keeps the dish's place in everyone's ranking, and a new dish has to be ranked again.
pub fn Club.update(edit self, id: Int, profile: Profile, is_new_dish: Bool = false) {
  at = @cooks.find_where(cook => cook.id == id) else return
  edit cook = @cooks[at]
  (cook.name, cook.excluded, cook.dish) = (profile.name, profile.excluded, profile.dish)

  if is_new_dish or profile.dish is none { @unsort_everywhere(id) }
}

pub fn Club.remove(edit self, id: Int) {
  at = @cooks.find_where(cook => cook.id == id) else return
  _ = @cooks.remove(at)
  @unsort_everywhere(id)
}

// With no verdict, the dish goes back among those that are still to be sorted.
pub fn Club.rank(edit self, id: Int, dish_id: Int, verdict: Verdict?, before: Int? = none) {
  at = @cooks.find_where(cook => cook.id == id) else return
  if verdict is some(column) {
    @cooks[at].ballot.place(dish_id, column, before)
  } else {
    @cooks[at].ballot.unsort(dish_id)
  }
}

fn Club.unsort_everywhere(edit self, dish_id: Int) {
  for edit cook in @cooks { cook.ballot.unsort(dish_id) }
}

pub fn Club.is_ranked(self, dish_id: Int) -> Bool {
  @cooks.any(cook => cook.ballot.verdict_on(dish_id) is not none)
}

// The cooks and their exclusions carry over, and nothing else about them does.
pub fn Club.start_next_month(edit self) {
  claim @cooks.size == old @cooks.size
  claim every at, cook in @cooks {
    cook.name == old @cooks[at].name
      and cook.excluded == old @cooks[at].excluded
      and cook.dish is none
      and cook.ballot.wanted().is_empty()
  }

  for edit cook in @cooks { (cook.dish, cook.ballot) = (none, Ballot()) }
}
