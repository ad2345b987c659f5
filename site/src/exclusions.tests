import ./club { Club, Profile }
import ./dish { Dish }
import ./swaps { Swap }

fn rules_out(exclusion: Str, ingredient: Str) -> Bool { Exclusion(exclusion).rules_out(ingredient) }

test "case, accents, amounts and plurals don't get an ingredient past an exclusion" {
  expect rules_out("peanuts", "2 tbsp PEANUT butter")
  expect rules_out("Peanut", "roasted peanuts, chopped")
  expect rules_out("jalapeno", "1 Jalapeño")
  expect rules_out("tomatoes", "tomato paste")
  expect rules_out("anchovy", "4 anchovies")
  expect rules_out("anchovies", "anchovy paste")
  expect rules_out("chilies", "chili flakes")
  expect rules_out("bay leaves", "1 bay leaf")
  expect rules_out("peaches", "peach jam")
}

test "a food is found inside a longer word, and with its words in any order" {
  expect rules_out("nuts", "walnuts")
  expect rules_out("milk", "buttermilk")
  expect rules_out("green onion", "onions (green)")
  expect rules_out("花生", "炒花生米")
  expect not rules_out("green onion", "1 red onion")
}

test "a family's name covers its members, but not the other way round" {
  expect rules_out("dairy", "250 g ricotta")
  expect rules_out("gluten", "12 lasagne sheets")
  expect rules_out("tree nuts", "cashews")
  expect rules_out("vegetarian", "fish sauce")
  expect rules_out("cilantro", "fresh coriander")
  expect not rules_out("ricotta", "cheddar")
  expect not rules_out("vegetarian", "3 eggs")
  expect Exclusion("Sesame").also_covers() == ["tahini", "hummus"]
  expect Exclusion("celery").also_covers().is_empty()
}

test "an everyday name is hidden by its family and the wider ones, and by no other" {
  expect ["beef", "meat", "vegetarian"].all(family => rules_out(family, "1 lb sirloin"))
  expect not rules_out("pork", "1 lb sirloin")
  expect ["dairy", "vegan"].all(family => rules_out(family, "1 cup half-and-half"))
  for line in ["1 bunch kale", "6 chicken drumsticks", "2 tbsp pepitas", "1 tbsp ginger"] {
    expect not rules_out("gluten", line) and not rules_out("alcohol", line)
  }
}

test "an exclusion may be written as people say it" {
  for exclusion in ["no nuts", "Nut allergy", "nut-free", "dairy and nuts", "eggs/nuts"] {
    expect rules_out(exclusion, "almonds")
    expect not rules_out(exclusion, "carrots")
  }

  expect rules_out("🥜", "a handful of 🥜") and not rules_out("🥜", "rice")
}

test "a food with “and” in its name is found, however the recipe joins its words" {
  for line in [
    "1 cup half-and-half",
    "1 cup half and half",
    "1 cup half & half",
    "1 cup fat free half and half",
  ] {
    expect rules_out("half-and-half", line)
  }

  expect rules_out("mac-and-cheese", "1 box mac and cheese")
  expect not rules_out("half-and-half", "half an onion")
}

test "a food of two words needs both, and each food in a list counts" {
  expect rules_out("goat cheese", "4 oz goat cheese")
  expect not rules_out("goat cheese", "1 cup cheddar cheese")
  expect rules_out("mushrooms, bacon and eggs", "150 g bacon")
}

test "an allergen counts even among words that the page doesn't know" {
  expect rules_out("severe peanut allergy", "peanut oil")
  expect rules_out("cow's milk", "butter")
  expect rules_out("sesame seeds", "tahini")
  expect rules_out("nuts dairy", "almonds") and rules_out("nuts dairy", "cream")
  expect not rules_out("coconut milk", "butter")
  expect not rules_out("blue cheese", "cheddar cheese")
}

test "an exception isn't the food, and doesn't hide the food beside it" {
  expect not rules_out("eggs", "2 eggplants")
  expect not rules_out("nuts", "butternut squash and nutmeg")
  expect not rules_out("dairy", "1 can coconut milk")
  expect rules_out("eggs", "eggplant dipped in egg")
  expect rules_out("dairy", "coconut milk or milk")
  expect rules_out("dairy", "goat milk") and not rules_out("dairy", "oat milk")
  expect rules_out("gluten", "rice, flour")
  expect rules_out("coconut", "coconut milk")
}

test "only the food that's called free of something is let through" {
  expect not rules_out("gluten", "500 g Gluten-free pasta")
  expect not rules_out("nuts", "nut-free pesto")
  expect rules_out("gluten", "flour or gluten-free flour")
  expect not rules_out("gluten", "gluten-free plain flour")
  expect rules_out("gluten", "ordinary pasta not gluten-free")
  expect rules_out("gluten", "gluten-free pasta - flour for dusting")
  expect rules_out("dairy", "lactose-free milk")
  expect rules_out("nuts", "peanut-free almond butter")
  expect rules_out("eggs", "3 eggs free range")
}

test "free means the same with a space before it as with a hyphen" {
  food = each("gluten", "Dairy", "egg", "nut", "alcohol", "celery")
  before = each("", "1 lb ", "flour or ", "milk, ", "salt-free ", "salt free ", "not ")
  for after in [
    "", " pasta", " rigatoni", " half and half", " ale", " pesto or egg", " fat free milk", ")",
  ] {
    hyphenated = "{before}{food}-free{after}".replace(" free", "-free")
    for exclusion in [food, "{food}s", "vegan"] {
      expect rules_out(exclusion, "{before}{food} free{after}") == rules_out(exclusion, hyphenated)
    }
  }
}

test "a food that's there stays hidden, whatever else free is saying" {
  food = each("eggs", "chicken", "fish")
  for rest in [
    "free range",
    "Free-Range",
    "free range.",
    "free - range",
    "free run",
    "free of grit",
    "free from additives",
    "cage free",
    "(free range)",
  ] {
    expect rules_out(food, "3 {food} {rest}")
  }

  expect rules_out("gluten", "flour or gluten free flour")
  for line in [
    "oats (not gluten free)",
    "oats, not certified gluten-free",
    "non gluten free pasta",
  ] {
    expect rules_out("gluten", line)
  }
}

test "an exclusion is found whatever else is on its line" (before: Text, after: Text) {
  for food in ["egg", "pine nuts", "Crème fraîche"] {
    expect rules_out(food, "{before}, {food}, {after}")
  }
}

// The proofs are about `plainly_meets`, and would say little if it were seldom true.
test "everyday lines are among those that are proved to be found" {
  claim plainly_meets("150 g bacon", "bacon") and plainly_meets("150 g Bacon", "Pork")
  claim plainly_meets("1 egg", "eggs") and plainly_meets("2 tbsp soy sauce", "gluten")
  claim plainly_meets("200 ml milk", "dairy") and plainly_meets("1 Jalapeño", "jalapeños")
  claim not plainly_meets("1 can coconut milk", "dairy")
  claim plainly_meets("gluten-free flour (or plain)", "gluten")
  claim plainly_meets("1 cup oat milk or whole", "dairy")
  claim plainly_meets("10 corn tortillas", "tortillas") and plainly_meets("rice flour", "flour")
}

test "an entry of several words is found whatever else is on its line" (before: Text, after: Text) {
  for (entry, food) in [
    ("no bacon", "150 g bacon"),
    ("goat cheese", "cheese from a goat"),
    ("sun-dried tomatoes", "1 sun dried tomato"),
    ("olives and celery", "celery"),
    ("red meat", "lamb"),
    ("peanut oil", "satay"),
  ] {
    expect rules_out(entry, "{before}, {food}, {after}")
  }
}

test "something else that's free doesn't excuse a food" {
  for line in [
    "sugar-free bacon",
    "gluten free bacon",
    "free-range bacon",
    "bacon, pork-free stock",
  ] {
    expect rules_out("bacon", line) and rules_out("pork", line)
  }

  expect rules_out("gluten", "gluten-free oats dusted flour")
}

test "an excuse doesn't reach past a full stop or a dash" {
  for line in [
    "1 cup rice. Flour",
    "rice - flour",
    "gluten-free oats. Flour",
    "gluten-free oats. Udon",
  ] {
    expect rules_out("gluten", line)
  }

  for line in ["2 oz. rice flour", "1 lb. gluten-free rigatoni - cooked"] {
    expect not rules_out("gluten", line)
  }
}

test "“regular or gluten-free pasta” may be regular pasta" {
  expect rules_out("gluten", "1 lb regular or gluten-free pasta")
  expect rules_out("gluten", "2 tbsp plain/rice flour")
  expect rules_out("dairy", "1 cup whole or oat milk")
}

// A food that's excluded, and two kinds of it that are let through.
table Substitute | excluded: Str | food: Str    | kind: Str     | other_kind: Str {
  milk           | "dairy"       | "milk"       | "oat"         | "almond"
  cream          | "dairy"       | "cream"      | "coconut"     | "dairy-free"
  butter         | "butter"      | "butter"     | "vegan"       | "butter-free"
  flour          | "wheat"       | "flour"      | "rice"        | "chickpea"
  noodles        | "gluten"      | "noodles"    | "gluten free" | "rice"
  soy_sauce      | "gluten"      | "soy sauce"  | "gluten-free" | "gluten free"
  vermicelli     | "gluten"      | "vermicelli" | "rice"        | "bean"
  hot_dogs       | "pork"        | "hot dogs"   | "veggie"      | "pork-free"
}

test "a choice of kinds is hidden, even if each of them alone would get past" {
  row = each(Substitute.all)
  joint = each(" or ", " OR ", "/", " / ", ", or ", " and/or ")
  for amount in ["", "1/2 cup ", "2 or 3 ", "200 g/7 oz "] {
    for ending in ["", ", to taste", " for the top"] {
      second = "{joint}{row.kind} {row.food}{ending}"
      for first in ["regular", "regular, {row.other_kind}", "regular or {row.other_kind}"] {
        expect rules_out(row.excluded, "{amount}{first}{second}")
      }

      expect rules_out(row.excluded, "{amount}regular{joint}good {row.kind} {row.food}{ending}")
      expect not rules_out(row.excluded, "{amount}{row.kind} {row.food}{ending}")
      for first in [row.other_kind, "{row.other_kind} {row.food}"] {
        expect rules_out(row.excluded, "{amount}{first}{second}")
      }
    }
  }
}

test "in a choice of other foods, only an exception of one word counts" {
  for line in [
    "cannellini or butter beans",
    "lemon juice or cream of tartar",
    "1 can coconut milk or water",
  ] {
    expect rules_out("vegan", line)
  }

  for line in ["zucchini or eggplant", "butternut/pumpkin", "fat-free stock or water"] {
    expect not rules_out("vegan", line)
  }

  expect not rules_out("nuts", "1 can coconut milk or water")
  expect rules_out("eggs", "eggplant or egg")
}

// The rule for a choice would let each of these through.
test "a name that a choice cuts in two is still found, and a fraction isn't taken for an amount" {
  expect rules_out("pork", "hot or corn dogs") and rules_out("dairy", "white/dark chocolate")
  expect rules_out("dairy", "1 cup/½ pint oat milk") and rules_out("dairy", "½ or ¾ cup oat milk")
}

test "the flour is found in a list that's pasted with bullets" {
  expect rules_out("gluten", "1 cup rice • flour • salt")
  expect rules_out("gluten", "For the rice: flour")
}

fn is_parted_by(mark: Str) -> Bool {
  rules_out("gluten", "rice{mark}flour")
    and rules_out("gluten", "gluten-free oats{mark}udon")
    and rules_out("dairy", "butter{mark}beans")
    and rules_out("alcohol", "ginger{mark}ale")
}

test "an excuse reaches past no mark but a space, a hyphen, a quote or a percent sign" (
  drawn: Char,
) {
  for mark in ".:|*!?_=~>\t•·…—、\u{2028}{drawn}".chars {
    folded = text_search.fold("{mark}")
    is_in_name = folded.chars.all(c => unicode.is_word_char(c) or c is ' ' | '-' | '\'' | '"' | '%')
    if is_in_name and mark != '—' { continue }
    expect is_parted_by("{mark}") and is_parted_by(" {mark} ")
  }

  for dash in [" -", "- ", "--", " – "] { expect is_parted_by(dash) }
  for line in ["rice-flour", "rice\u{a0}flour", "gluten–free “pasta”", "gluten-free 100% pasta"] {
    expect not rules_out("gluten", line)
  }
}

test "chick peas are chickpeas, and shell fish is shellfish" {
  expect rules_out("chickpeas", "1 can chick peas")
  expect rules_out("cornstarch", "2 tbsp corn starch")
  expect rules_out("shell fish", "150 g shrimp")
}

test "a cook who excludes octopuses isn't offered octopus" {
  expect rules_out("octopuses", "1 octopus")
}

test "a name with an ampersand is still whole when its line is parted" {
  for name in ["half & half", "half&half", "half-&-half"] {
    for mark in [". ", ": ", " - "] { expect rules_out("dairy", "dairy-free spread{mark}{name}") }
  }
}

test "a word in two pieces counts as that word, and not as the rest of the entry" {
  expect rules_out("Chickpeas", "1 can chick peas")
  expect not rules_out("Chickpea flour", "1 can chick peas")
  expect rules_out("Chickpea flour", "200 g chick pea flour")
}

test "an entry of two words needs both of them, wherever one is broken in two" {
  (first, second) = each(("chickpea", "flour"), ("blueberry", "jam"), ("corn", "tortillas"))
  for (word, other) in [(first, second), (second, first)] {
    for at in 1..word.size {
      for written in [Text(word), "{word[..at]} {word[at..]}", "{word[..at]}-{word[at..]}"] {
        expect not rules_out("{first} {second}", "200 g {written}")
        expect rules_out("{first} {second}", "200 g {written} {other}")
      }
    }
  }
}

// Reading an entry checks that no spelling has a space or a comma.
test "a food is found whatever else is in its entry" (before: Text, after: Text) {
  expect rules_out("{before}, celery, {after}", "150 g celery")
}

// Ann brings a soup and Bo a cake of this one line, and each loves the other's dish.
fn ann_takes(exclusion: Str, line: Str) -> Text {
  var club = Club()
  soup = Dish { name: "soup", ingredients: ["1 onion"] }
  ann = club.add(Profile { name: "Ann", excluded: [exclusion], dish: soup })
  bo = club.add(Profile { name: "Bo", dish: Dish { name: "cake", ingredients: [line] } })
  club.rank(ann, bo, :love)
  club.rank(bo, ann, :love)
  Swap(club).handouts()[0].dish.name
}

test "a cook isn't handed a dish whose choice might be what they exclude" {
  (exclusion, line) = each(
    ("gluten", "200 g gluten-free flour (or plain)"),
    ("gluten", "200 g plain or 180 g gluten-free flour"),
    ("gluten", "2 cups all-purpose (or gluten-free flour)"),
    ("gluten", "500 g gluten-free pasta, or regular"),
    ("gluten", "gluten-free flour/plain"),
    ("gluten", "rice vermicelli or regular"),
    ("dairy", "1 cup oat milk or whole"),
    ("dairy", "1 cup whole or 3/4 cup oat milk"),
    ("dairy", "200 ml whole or, if you like, oat milk"),
    ("dairy", "1 cup almond milk (OR regular)"),
    ("dairy", "1 cup almond or oat milk"),
    ("dairy", "ranch or Italian dressing"),
  )

  expect ann_takes(exclusion, line) == "soup"
}

test "a cook isn't handed the very food that they exclude" {
  (exclusion, line) = each(
    ("tortillas", "10 corn tortillas"),
    ("noodles", "200 g rice noodles"),
    ("flour", "200 g rice flour"),
    ("butter", "300 g almond buttercream"),
    ("dairy", "100 g peanut butterscotch"),
  )

  expect ann_takes(exclusion, line) == "soup"
}

test "a harmless dish is still traded" {
  (exclusion, line) = each(
    ("dairy", "1/2 cup coconut milk"),
    ("dairy", "400 ml/14 fl oz coconut milk"),
    ("dairy", "2 or 3 cups oat milk"),
    ("dairy", "1 cup organic oat milk"),
    ("gluten", "10 corn tortillas"),
    ("gluten", "200 g rice noodles"),
    ("gluten", "200 g gluten-free flour"),
    ("butter", "2 tbsp almond butter"),
    ("butter", "2 cans butter beans"),
    ("eggs", "1 eggplant or 2 zucchini"),
  )

  expect ann_takes(exclusion, line) == "cake"
}

test "an excuse holds across a hyphen or a choice of amounts, and one of a single word in any choice" {
  (exclusion, line) = each(
    ("alcohol", "1 ginger-ale"),
    ("alcohol", "2 or 3 ginger ales"),
    ("gluten", "1 tbsp cornflour or arrowroot"),
    ("dairy", "dairy-free half and half"),
    ("gluten and celery", "10 corn tortillas"),
  )

  expect ann_takes(exclusion, line) == "cake"
}

test "an excuse is lost to a full stop, to a choice, or to the food itself being in the entry" {
  (exclusion, line) = each(
    ("alcohol", "ginger. Ale"),
    ("alcohol", "1 can ginger ale or soda"),
    ("dairy", "dairy-free half and half or water"),
    ("dairy", "1 cup/½ pint oat milk"),
    ("chickpeas", "1 can chick peas or lentils"),
    ("butter", "butter beans/cannellini"),
    ("gluten and tortillas", "10 corn tortillas"),
  )

  expect ann_takes(exclusion, line) == "soup"
}
