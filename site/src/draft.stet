// A cook's form while it's being filled in, and what it takes for that to be accepted.
import unicode
import ./club { Club, Cook, Profile }
import ./dish { Clash, Dish, Picture, lists_none_of }
import ./exclusions/warnings { is_wordy }

pub data Draft {
  name: Text = "",
  excluded: List<Text> = [],
  is_sitting_out: Bool = false,
  dish_name: Text = "",
  picture: Picture = :stew,
  ingredients: Text = "",
  method: Text = "",
  reheating: Text = "",
}

pub type Problem =
  | no_name
  | name_taken
  | wordy(Text)
  | no_dish_name
  | no_ingredients
  | own_dish(Clash)

pub fn Draft.of(cook: Cook) -> Draft {
  // What the form doesn't open with, it would erase on saving.
  claim result.name == cook.name and result.excluded == cook.excluded and not result.is_sitting_out
  claim if cook.dish is some(dish) { result.ingredients == dish.ingredients.join("\n") }

  dish = cook.dish else return Draft { name: cook.name, excluded: cook.excluded }
  Draft {
    name: cook.name,
    excluded: cook.excluded,
    dish_name: dish.name,
    picture: dish.picture,
    ingredients: dish.ingredients.join("\n"),
    method: dish.method,
    reheating: dish.reheating,
  }
}

// All that was typed is there, apart from blanks and the spaces around each item.
spec fn has_all(saved: [Text], typed: [Text]) -> Bool {
  every item in typed {
    unicode.trim(item).is_empty() or saved.has(unicode.trim(item))
  }
}

pub fn Draft.dish(self) -> Dish {
  claim has_all(result.ingredients, @ingredients.lines().map(line => Text(line)))

  Dish {
    name: unicode.trim(@dish_name),
    picture: @picture,
    ingredients: tidy(@ingredients.lines().map(line => Text(line))),
    method: unicode.trim(@method),
    reheating: unicode.trim(@reheating),
  }
}

// `id` is the cook who's being edited, or none for a new one.
pub fn Draft.check(self, club: Club, id: Int?) -> Profile fails Problem {
  // A dish with no ingredients would get past every exclusion.
  claim if succeeds and result.dish is some(dish) { not dish.ingredients.is_empty() }
  claim if succeeds and result.dish is some(dish) { lists_none_of(dish, result.excluded) }

  // So would any dish get past an exclusion that's a sentence.
  claim if succeeds {
    every entry in result.excluded { not is_wordy(entry) }
  }

  // Nothing that was typed is lost on the way to the matching.
  claim if succeeds { has_all(result.excluded, @excluded) }
  claim if succeeds {
    result.dish == if @is_sitting_out { none } else { some(@dish()) }
  }

  name = Text(unicode.trim(@name))
  if name.is_empty() { fail Problem.no_name }
  if club.is_name_taken(name, id) { fail Problem.name_taken }

  excluded = tidy(@excluded)
  if excluded.first_where(entry => is_wordy(entry)) is some(entry) { fail Problem.wordy(entry) }
  if @is_sitting_out { return Profile { name, excluded } }

  dish = @dish()
  if dish.name.is_empty() { fail Problem.no_dish_name }
  if dish.ingredients.is_empty() { fail Problem.no_ingredients }
  if dish.clash(excluded) is some(clash) { fail Problem.own_dish(clash) }
  Profile { name, excluded, dish }
}

fn tidy(items: [Text]) -> List<Text> {
  claim has_all(result, items)

  items.map(item => Text(unicode.trim(item))).filter(item => not item.is_empty())
}
