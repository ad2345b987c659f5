import ./exclusions { Exclusion, plainly_meets }

pub table Picture | emoji: Str | label: Str {
  stew            | "🍲"       | "Stew"
  curry           | "🍛"       | "Curry"
  soup            | "🥣"       | "Soup"
  pasta           | "🍝"       | "Pasta"
  noodles         | "🍜"       | "Noodles"
  pan             | "🥘"       | "Casserole"
  pie             | "🥧"       | "Pie"
  dumpling        | "🥟"       | "Dumplings"
  wrap            | "🌯"       | "Wraps"
  roast           | "🍗"       | "Roast"
  fish            | "🐟"       | "Fish"
  bread           | "🍞"       | "Bread"
  cake            | "🍰"       | "Dessert"
}

pub data Dish {
  name: Text,
  picture: Picture = :stew,
  ingredients: List<Text>,
  method: Text = "",
  reheating: Text = "",
}

// An ingredient that stops a cook from taking a dish, and which of their exclusions it meets.
pub data Clash { exclusion: Text, ingredient: Text }

// The second test follows from the first. It's here so that matching which found nothing wouldn't
// do.
pub spec fn lists_none_of(dish: Dish, excluded: [Text]) -> Bool {
  every ingredient in dish.ingredients {
    every exclusion in excluded {
      not Exclusion(exclusion).rules_out(ingredient) and not plainly_meets(ingredient, exclusion)
    }
  }
}

pub fn Dish.clash(self, excluded: [Text]) -> Clash? {
  claim (result is none) == lists_none_of(self, excluded)

  for text in excluded {
    exclusion = Exclusion(text)
    for ingredient in @ingredients {
      if exclusion.rules_out(ingredient) { return Clash { exclusion: text, ingredient } }
    }
  }

  none
}
