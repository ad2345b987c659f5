// The lists are checked against a shop's shelves, and through an exclusion, as a cook meets them.
import ../exclusions { Exclusion }

fn split(items: Str) -> List<Text> {
  items.split_text(", ").list().filter(item => not item.is_empty()).map(item => Text(item))
}

const choices = "gluten, wheat, dairy, cheese, eggs, nuts, peanuts, soy, sesame, fish, shellfish, "
  + "seafood, pork, beef, red meat, meat, pescatarian, vegetarian, vegan, alcohol, mushrooms, chili"

const any_meat = "meat, pescatarian, vegetarian, vegan"

table Shelf | hidden_by: Text                         | groceries: Text {
  pasta     | "gluten, wheat"                         | "rigatoni, fettuccine, linguine, tortellini, ravioli, ramen, tagliatelle, fusilli, udon, angel hair"
  bakery    | "gluten, wheat"                         | "pie crust, burger buns, baguette, pita, biscuits, bagel, naan, ciabatta, dinner rolls, hot dog buns"
  cream     | "dairy, vegan"                          | "half-and-half, half and half, half & half, labneh"
  cheese    | "cheese, dairy, vegan"                  | "Monterey Jack, parm, burrata, fontina, Alfredo sauce, Asiago, Comté, pepper jack"
  eggs      | "eggs, vegan"                           | "omelette, tartar sauce"
  beef      | "beef, red meat, {any_meat}"            | "sirloin, ground round, rib-eye, ribeye, pastrami, prime rib, beef back ribs"
  pork      | "pork, red meat, {any_meat}"            | "kielbasa, bratwurst, gammon, hot dogs, hotdogs, baby back ribs, spare ribs, mortadella, pork sirloin"
  poultry   | any_meat                                | "goose, Cornish hen, drumsticks"
  fish      | "fish, seafood, vegetarian, vegan"      | "pollock, hake, sole, flounder, herring, mahi-mahi, lox"
  shellfish | "shellfish, seafood, vegetarian, vegan" | "langoustines, scampi, cockles"
  spirits   | "alcohol"                               | "rum, whisky, whiskey, bourbon, cognac, sake, gin, tequila, port, Scotch, vermouth"
  beer      | "alcohol, gluten, wheat"                | "ale, lager, Guinness"
  nuts      | "nuts"                                  | "filberts, frangipane"
  soy       | "soy"                                   | "natto, bean curd"
  mushrooms | "mushrooms"                             | "chanterelles, morels, baby bellas"
  chili     | "chili"                                 | "poblano, ancho, Scotch bonnet"
  // Each of these has the letters or the words of a grocery above.
  produce   | ""                                      | "kale, pepitas, ginger, bunch of dill, pitaya, jackfruit, tomatillo for posole, Romano beans, ground cumin on round zucchini"
  pantry    | ""                                      | "ginger ale, extra virgin oil, Aleppo pepper, tamale husks, sorghum crumble, a shake of salt, bourbon vanilla, half an onion and half a leek"
}

// Each of these has another grocery's name in it, and in a choice it counts as that one too.
table hidden_in_a_choice_by(grocery: Str) -> Text {
  "hot dog buns"    => "pork, red meat, {any_meat}"
  "beef back ribs"  => "pork"
  "pork sirloin"    => "beef"
  "Scotch bonnet"   => "alcohol"
  "Romano beans"    => "cheese, dairy, vegan"
  "ginger ale"      => "alcohol, gluten, wheat"
  "bourbon vanilla" => "alcohol"
  else              => ""
}

fn families_hiding(line: Str) -> List<Text> {
  split(choices).filter(family => Exclusion(family).rules_out(line)).sorted()
}

fn ways_to_write(grocery: Str) -> List<Text> {
  [
    grocery,
    "1 lb {grocery}, chopped",
    "{grocery.upper_ascii()}.",
    "rice (and {grocery})",
    "2{grocery}",
  ]
}

test "a grocery is hidden by just the exclusions that it falls under, however its line is written" {
  shelf = each(Shelf.all)
  grocery = each(split(shelf.groceries))
  for line in ways_to_write(grocery) {
    expect families_hiding(line) == split(shelf.hidden_by).sorted()
  }

  expect families_hiding("rice (or {grocery})")
    == (split(shelf.hidden_by) + split(hidden_in_a_choice_by(grocery))).sorted()
}

// Pork has always hidden it too, for the "ham" in it.
test "hamburger is beef, and its bun isn't" {
  expect split("beef, red meat, {any_meat}").all(family => Exclusion(family).rules_out("hamburger"))
  expect not Exclusion("beef").rules_out("4 hamburger buns")
  expect Exclusion("beef").rules_out("1 lb hamburger, buns to serve")
  expect Exclusion("beef").rules_out("hamburger on hamburger buns")
}

test "every listed grocery is found as whole words, and never inside a longer one" {
  for family in families {
    exclusion = Exclusion(family.names[0])
    for grocery in family.groceries {
      expect exclusion.rules_out("2 {grocery}s")
      has_staple = (family.names + family.staples).any(staple => grocery.contains(staple))
      if not has_staple { expect not exclusion.rules_out("x{grocery}x") }
    }
  }
}

test "an exception isn't the grocery, and doesn't hide the grocery beside it" {
  for line in ["hamburger rolled in pepper", "1 lb hamburger 4 buns", "hamburger - buns too"] {
    expect Exclusion("beef").rules_out(line)
  }

  expect Exclusion("alcohol").rules_out("ginger, ale")
}

test "a grocery that's called free of the food is let through" {
  for line in ["gluten-free rigatoni", "gluten-free pie crust", "8 gluten-free hot dog buns"] {
    expect not Exclusion("gluten").rules_out(line)
  }

  expect not Exclusion("dairy").rules_out("1 cup dairy-free half and half")
  expect Exclusion("gluten").rules_out("rigatoni or gluten-free rigatoni")
}

// Cooks rely on these being found even inside a longer word, so none may ever be dropped.
table Staples | family: Str | names: Str {
  dairy       | "dairy"     | "milk, butter, cream, creme, yogurt, yoghurt, ghee, whey, casein, kefir, custard, bechamel, cheese, parmesan, parmigiano, pecorino, mozzarella, cheddar, ricotta, feta, paneer, gruyere, mascarpone, halloumi, brie, gouda, gorgonzola, provolone, cotija, queso, pesto"
  eggs        | "eggs"      | "egg, yolk, mayo, aioli, meringue, custard"
  gluten      | "gluten"    | "wheat, flour, barley, rye, spelt, farro, semolina, bulgur, couscous, seitan, bread, panko, crouton, pasta, noodle, spaghetti, macaroni, lasagn, penne, ziti, orzo, gnocchi, pastry, dough, filo, phyllo, tortilla, wrapper, cracker, beer, malt, soy sauce"
  nuts        | "nuts"      | "nut, almond, cashew, pecan, pistachio, macadamia, marzipan, praline, pesto"
  soy         | "soy"       | "tofu, tempeh, miso, edamame, tamari"
  fish        | "fish"      | "anchovy, salmon, tuna, cod, haddock, sardine, mackerel, trout, halibut, tilapia, bass, snapper, bonito, dashi, worcestershire"
  shellfish   | "shellfish" | "shrimp, prawn, crab, lobster, crayfish, crawfish, clam, mussel, oyster, scallop, squid, calamari, octopus"
  pork        | "pork"      | "bacon, ham, sausage, chorizo, pancetta, prosciutto, guanciale, salami, pepperoni, andouille, lard"
  beef        | "beef"      | "steak, veal, brisket, chuck, oxtail, short rib"
  meat        | "meat"      | "chicken, turkey, duck, bone broth, lamb, mutton, venison, gelatin, suet, beef, pork"
  alcohol     | "alcohol"   | "wine, beer, stout, sherry, brandy, vodka, marsala, mirin"
  mushrooms   | "mushrooms" | "shiitake, porcini, cremini, portobello"
  chili       | "chili"     | "chilli, chile, jalapeno, chipotle, habanero, cayenne, harissa, sriracha"
}

test "a staple is found inside a longer word, whatever else is on its line" (rest: Text) {
  for staples in Staples.all {
    exclusion = Exclusion(staples.family)
    for name in split(staples.names) { expect exclusion.rules_out("xx{name}xx, {rest}") }
  }
}

test "a name that a cook types is found inside a longer word, and beside any other" {
  expect Exclusion("rum").rules_out("rumtopf") and Exclusion("ale").rules_out("ginger ale")
  expect Exclusion("hamburger").rules_out("hamburger buns")
}

test "every listed grocery is found whatever else is on its line" (
  before: Text,
  after: Text,
  pick: u8,
) {
  family = families[Int(pick) % families.size]
  exclusion = Exclusion(family.names[0])
  for grocery in family.groceries {
    expect exclusion.rules_out("{before}, 150 g {grocery}, {after}")
  }
}

// A list may grow. A name that's dropped from one lets a dish through that used to be hidden.
table Listing | names: Str                       | at_least: Int {
  dairy       | "dairy, milk, lactose"           | 77
  cheese      | "cheese"                         | 48
  egg         | "egg"                            | 15
  gluten      | "gluten, wheat, celiac, coeliac" | 114
  nut         | "nut, tree nut"                  | 14
  peanut      | "peanut, groundnut"              | 3
  soy         | "soy, soya"                      | 11
  sesame      | "sesame"                         | 2
  fish        | "fish"                           | 48
  shellfish   | "shellfish"                      | 23
  seafood     | "seafood"                        | 71
  pork        | "pork"                           | 36
  beef        | "beef"                           | 28
  red_meat    | "red meat"                       | 75
  meat        | "meat, pescatarian"              | 89
  vegetarian  | "vegetarian"                     | 162
  vegan       | "vegan"                          | 253
  alcohol     | "alcohol"                        | 49
  mushroom    | "mushroom"                       | 12
  cilantro    | "cilantro, coriander"            | 1
  shrimp      | "shrimp, prawn"                  | 1
  eggplant    | "eggplant, aubergine"            | 1
  zucchini    | "zucchini, courgette"            | 1
  chili       | "chili, chilli, chile"           | 20
}

test "a family's list doesn't shrink, and each of its names hides all of it" {
  listing = each(Listing.all)
  members = Exclusion(split(listing.names)[0]).also_covers()
  expect members.size >= listing.at_least
  for name in split(listing.names) {
    exclusion = Exclusion(name)
    for member in members { expect exclusion.rules_out("150 g {member}") }
  }
}

// `name` has `food` in it, and still gets past the exclusion.
data Exception { excluded: Text, food: Text, name: Text }

fn staple_exceptions() -> List<Exception> {
  Set.of(all_staples() + split("pea, oat, apple")).keys().flat_map(food => {
    exceptions(food).map(name => Exception { excluded: food, food, name })
      + family_exceptions(food).map(name => Exception { excluded: "gluten", food, name })
  })
}

test "an exception gets past, and never takes the real food with it" {
  for Exception { excluded, food, name } in staple_exceptions() {
    exclusion = Exclusion(excluded)
    for line in ["150 g {name}", plural_of(name), "{name} {name}, {name}"] {
      expect not exclusion.rules_out(line)
    }

    for joint in [" ", ", ", " and ", " / ", "-"] {
      expect exclusion.rules_out("{name}{joint}{food}")
      expect exclusion.rules_out("{food}{joint}{name}")
    }
  }
}

type Letter = u8 where 'a' <= it <= 'z'

test "an exception of several words isn't found in a longer word, but for its plural" (
  first: Letter,
  rest: List<Letter>,
) {
  more = ([first] + rest).map(letter => "{Char(letter)}").join("")
  for Exception { excluded, name, .. } in staple_exceptions().filter(one => one.name.has(' ')) {
    exclusion = Exclusion(excluded)
    expect exclusion.rules_out("150 g {more}{name}")

    // Butternut is an exception of its own.
    is_excused = more == "s" or more == "es" or "{name}{more}".contains(" butternut")
    expect exclusion.rules_out("150 g {name}{more}") != is_excused
  }
}

// These have a food's name as a word of their own, and aren't that food.
const imitations = "coconut milk, almond milk, oat milk, soy milk, peanut butter, almond butter, "
  + "butter bean, vegan butter, coconut cream, cream of tartar"

test "a cook who types a food is offered no kind of it, though its family may be" {
  for Exception { food, name, .. } in staple_exceptions() {
    if name.words().list().has(food) or name == "cornflour" {
      for typed in [food, plural_of(food), "no {food}", "gluten and {food}"] {
        expect Exclusion(typed).rules_out("150 g {name}") != split(imitations).has(name)
      }
    }
  }
}

test "a name means the same when it's written in two pieces, in a recipe or as an exclusion" {
  names = families.flat_map(family => family.names).filter(name => not name.has(' '))
  name = each(names + split("chickpeas, blueberries, cornstarch, zaatar"))
  members = [name] + Exclusion(name).also_covers()
  for at in 1..name.size {
    for gap in [" ", "-", "'", "\u{200b}"] {
      broken = "{name[..at]}{gap}{name[at..]}"
      expect Exclusion(name).rules_out("150 g {broken}, chopped")
      expect Exclusion("{name} paste").rules_out("{broken} paste")
      exclusion = Exclusion(broken)
      expect exclusion.rules_out(name) and exclusion.rules_out(members[members.size - 1])
    }
  }
}

test "only whole words are put together, in the singular or the plural" {
  expect Exclusion("blueberry").rules_out("blue berries")
  expect Exclusion("chickpeas").rules_out("chick pea flour")
  expect not Exclusion("chickpeas").rules_out("chicken and peas")
  expect not Exclusion("ham").rules_out("fresh amaranth")
}

test "mixed seafood is hidden from a vegetarian, and from a cook who excludes shellfish" {
  for family in ["vegetarian", "vegan", "shellfish", "fish"] {
    expect Exclusion(family).rules_out("500 g mixed seafood")
  }
}

// These name a diet, and nothing that a recipe would list.
const diets = "celiac, coeliac, pescatarian, vegetarian, vegan"

test "a family's name is hidden by every family that has all its members" {
  for narrow in families {
    for wide in families.filter(wide => narrow.staples.all(staple => wide.staples.has(staple))) {
      exclusion = Exclusion(wide.names[0])
      for name in narrow.names.filter(name => not split(diets).has(name)) {
        expect exclusion.rules_out("150 g {name}")
      }
    }
  }
}

fn plural_of(name: Str) -> Text {
  if ["s", "x", "ch", "sh"].any(ending => name.ends_with(ending)) { return "{name}es" }
  if name.strip_suffix("y") is some(staple) and not "aeou".has(staple[staple.size - 1]) {
    return "{staple}ies"
  }

  "{name}s"
}

test "every listed food is found by its plural, and its plural by it" {
  for name in Set.of(families.flat_map(family => family.staples + family.groceries)) {
    if name.ends_with("s") and not name.ends_with("ss") and not name.ends_with("us") { continue }
    expect Exclusion(plural_of(name)).rules_out("150 g {name}")
    expect Exclusion(name).rules_out("150 g {plural_of(name)}")
  }
}

// Whatever gets past this family by several words: its exceptions, and a member that's said to be
// free of it.
fn excused_from(family: Family) -> List<Text> {
  exclusion = Exclusion(family.names[0])
  members = family.staples + family.groceries
  (
    family.staples.flat_map(staple => exceptions(staple) + family_exceptions(staple))
      + family.groceries.flat_map(grocery => family_exceptions(grocery))
      + [members.first(), members.last()].filter_map(
        member => "{family.names[0]}-free {try member}"
      )
  ).filter(name => name.has(' ') and not exclusion.rules_out(name))
}

table Joint | text: Str {
  word      | " or "
  capitals  | " OR "
  comma     | ", or, "
  bracket   | " (or) "
  hyphens   | "-or-"
  either    | " and/or "
  amount    | " or 3/4 cup "
  slash     | "/a "
  loose     | " / a "
}

test "no excuse of several words holds on a line with a choice, wherever that is" (
  joint: Joint,
  before: Text,
  after: Text,
) {
  choice = "{before} regular{joint.text}{after}"
  for family in families {
    exclusion = Exclusion(family.names[0])
    for excused in excused_from(family) {
      expect exclusion.rules_out("{choice} {excused}") and exclusion.rules_out("{excused} {choice}")
    }
  }
}

test "a choice of amounts leaves every excuse standing" {
  amount = each("2 or 3 cups", "1/2 cup", "½ or 1 cup", "200 g / 7 oz", "1 cup organic")
  expect families.sum(family => excused_from(family).size) >= 100
  for family in families {
    exclusion = Exclusion(family.names[0])
    for excused in excused_from(family) { expect not exclusion.rules_out("{amount} {excused}") }
  }
}
