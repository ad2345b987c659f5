// What the page knows about food, in English. Every word here is lower case and singular.

// A staple is found even inside a longer word, as milk is in buttermilk. A grocery is found only as
// whole words, side by side, so rum isn't in drumsticks. A new name is nearly always a grocery.
data Group { staples: Text, groceries: Text = "" }

const cheeses = Group {
  staples: "cheese, parmesan, parmigiano, pecorino, mozzarella, cheddar, ricotta, feta, paneer, "
    + "gruyere, mascarpone, halloumi, brie, gouda, gorgonzola, provolone, cotija, queso, "
    + "pesto",
  groceries: "monterey jack, pepper jack, pepperjack, colby, parm, burrata, fontina, alfredo, "
    + "asiago, camembert, emmental, emmentaler, emmenthal, jarlsberg, manchego, havarti, "
    + "muenster, comte, stilton, roquefort, taleggio, grana padano, romano, chevre, edam, "
    + "velveeta, boursin, bocconcini, neufchatel, quark",
}

const other_dairy = Group {
  staples: "dairy, milk, butter, cream, creme, yogurt, yoghurt, ghee, whey, casein, kefir, "
    + "custard, bechamel",
  groceries: "half and half, half n half, crema, labneh, skyr, tzatziki, raita, gelato, "
    + "dulce de leche, hollandaise, bearnaise, ranch dressing, white chocolate, ganache, "
    + "cool whip, lactose",
}

const eggs = Group {
  staples: "egg, yolk, mayo, aioli, meringue, custard",
  groceries: "omelet, omelette, frittata, quiche, hollandaise, bearnaise, tartar sauce, "
    + "caesar dressing, brioche, challah",
}

const gluten = Group {
  staples: "gluten, wheat, flour, barley, rye, spelt, farro, semolina, bulgur, couscous, seitan, "
    + "bread, panko, crouton, pasta, noodle, spaghetti, macaroni, lasagn, penne, ziti, "
    + "orzo, gnocchi, pastry, dough, filo, phyllo, tortilla, wrapper, cracker, beer, malt, "
    + "soy sauce",
  groceries: "rigatoni, fettuccine, fettucine, fettuccini, linguine, linguini, tortellini, "
    + "tortelloni, ravioli, tagliatelle, pappardelle, fusilli, rotini, farfalle, bucatini, "
    + "orecchiette, cavatappi, cannelloni, manicotti, ditalini, gemelli, conchiglie, "
    + "jumbo shell, capellini, angel hair, vermicelli, ramen, udon, soba, lo mein, "
    + "chow mein, wonton, gyoza, pierogi, pie crust, piecrust, pie shell, pizza crust, "
    + "pizza base, shortcrust, bun, baguette, pita, pitta, biscuit, bagel, brioche, "
    + "challah, ciabatta, focaccia, naan, roti, chapati, croissant, muffin, dinner roll, "
    + "crescent roll, kaiser roll, hoagie roll, burger roll, hamburger roll, hot dog roll, "
    + "pretzel, cookie, ladyfinger, matzo, matzah, saltine, stuffing mix, cake mix, "
    + "pancake mix, bisquick, durum, freekeh, roux, ale, lager, stout, guinness, shoyu, "
    + "teriyaki, hoisin",
}

const nuts = Group {
  staples: "nut, almond, cashew, pecan, pistachio, macadamia, marzipan, praline, pesto",
  groceries: "filbert, pignoli, frangipane, amaretti, nougat, baklava",
}

const soy = Group {
  staples: "soy, tofu, tempeh, miso, edamame, tamari",
  groceries: "bean curd, natto, tvp, shoyu, teriyaki, hoisin",
}

const fish = Group {
  staples: "fish, anchovy, salmon, tuna, cod, haddock, sardine, mackerel, trout, halibut, "
    + "tilapia, bass, snapper, bonito, dashi, worcestershire",
  groceries: "pollock, pollack, hake, sole, flounder, plaice, herring, kipper, pilchard, mahi, "
    + "mahimahi, grouper, perch, pike, carp, bream, branzino, barramundi, turbot, walleye, "
    + "whiting, arctic char, eel, albacore, ahi, lox, gravlax, roe, caviar, surimi, "
    + "nam pla, caesar dressing, seafood",
}

const shellfish = Group {
  staples: "shellfish, shrimp, prawn, crab, lobster, crayfish, crawfish, clam, mussel, oyster, "
    + "scallop, squid, calamari, octopus",
  groceries: "langoustine, langostino, scampi, crawdad, cockle, whelk, conch, abalone, "
    + "cuttlefish, seafood",
}

const pork = Group {
  staples: "pork, bacon, ham, sausage, chorizo, pancetta, prosciutto, guanciale, salami, "
    + "pepperoni, andouille, lard",
  groceries: "kielbasa, bratwurst, brat, liverwurst, gammon, hot dog, hotdog, frankfurter, wiener, "
    + "chipolata, linguica, baby back, babyback, back rib, spare rib, sparerib, mortadella, "
    + "bologna, soppressata, capicola, nduja, jamon, carnitas, spam, black pudding",
}

const beef = Group {
  staples: "beef, steak, veal, brisket, chuck, oxtail, short rib",
  groceries: "sirloin, hamburger, cheeseburger, ground round, top round, bottom round, "
    + "eye of round, round roast, rump roast, ribeye, rib eye, prime rib, filet mignon, "
    + "tri tip, t bone, porterhouse, silverside, topside, wagyu, pastrami, bresaola, tallow",
}

const other_red_meat = Group {
  staples: "meat, lamb, mutton, venison, gelatin, suet",
  groceries: "bison, elk, rabbit",
}

const other_meat = Group {
  staples: "chicken, turkey, duck, bone broth",
  groceries: "goose, quail, pheasant, cornish hen, game hen, drumstick, giblet, liver, tenderloin, "
    + "schmaltz, foie gras",
}

const alcohol = Group {
  staples: "wine, beer, stout, sherry, brandy, vodka, marsala, mirin",
  groceries: "rum, whisky, whiskey, whiskies, bourbon, scotch, cognac, armagnac, calvados, gin, "
    + "tequila, mezcal, ale, lager, guinness, hard cider, sake, shaoxing, soju, vermouth, "
    + "port, madeira, champagne, prosecco, burgundy, cabernet, chardonnay, chianti, merlot, "
    + "pinot, riesling, sauvignon, liqueur, amaretto, kahlua, kirsch, cointreau, "
    + "triple sec, grand marnier, limoncello, schnapps",
}

const mushrooms = Group {
  staples: "mushroom, shiitake, porcini, cremini, portobello",
  groceries: "crimini, portabella, baby bella, champignon, chanterelle, morel, enoki, maitake",
}

const chili = Group {
  staples: "chili, chilli, chile, jalapeno, chipotle, habanero, cayenne, harissa, sriracha",
  groceries: "serrano, poblano, ancho, guajillo, scotch bonnet, red pepper flake, "
    + "crushed red pepper, hot sauce, tabasco, sambal, gochujang, gochugaru",
}

const dairy: List<Group> = [other_dairy, cheeses]
const seafood: List<Group> = [fish, shellfish]
const red_meat: List<Group> = [other_red_meat, beef, pork]
const meat: List<Group> = [other_meat] + red_meat

// One of these is excluded even if it's only one word of what a cook typed.
pub const allergens: List<Text> = [
  "dairy", "milk", "lactose", "egg", "gluten", "wheat", "nut", "peanut", "soy", "sesame", "fish",
  "shellfish",
]

// Excluding any of a family's names excludes all of its members.
data Family { names: List<Text>, staples: List<Text>, groceries: List<Text> }

const families = [
  Family("dairy, milk, lactose", dairy),
  Family("cheese", [cheeses]),
  Family("egg", [eggs]),
  Family("gluten, wheat, celiac, coeliac", [gluten]),
  Family("nut, tree nut", [nuts]),
  Family("peanut, groundnut", [Group { staples: "peanut, groundnut, satay, mixed nut" }]),
  Family("soy, soya", [soy]),
  Family("sesame", [Group { staples: "sesame, tahini, hummus" }]),
  Family("fish", [fish]),
  Family("shellfish", [shellfish]),
  Family("seafood", seafood),
  Family("pork", [pork]),
  Family("beef", [beef]),
  Family("red meat", red_meat),
  Family("meat, pescatarian", meat),
  Family("vegetarian", meat + seafood),
  Family("vegan", meat + seafood + dairy + [eggs, Group { staples: "honey" }]),
  Family("alcohol", [alcohol]),
  Family("mushroom", [mushrooms]),
  Family("cilantro, coriander", [Group { staples: "cilantro, coriander" }]),
  Family("shrimp, prawn", [Group { staples: "shrimp, prawn" }]),
  Family("eggplant, aubergine", [Group { staples: "eggplant, aubergine" }]),
  Family("zucchini, courgette", [Group { staples: "zucchini, courgette" }]),
  Family("chili, chilli, chile", [chili]),
]

fn Family.new(names: Str, members: [Group]) -> Family {
  Family {
    names: listed(names),
    staples: members.flat_map(group => listed(group.staples)),
    groceries: members.flat_map(group => listed(group.groceries)),
  }
}

pub fn all_staples() -> List<Text> { families.flat_map(family => family.staples) }

// The staples that are also excluded along with this food.
pub fn staples(food: Str) -> List<Text> {
  families.filter(family => family.names.has(food)).flat_map(family => family.staples)
}

// The groceries that are.
pub fn groceries(food: Str) -> List<Text> {
  families.filter(family => family.names.has(food)).flat_map(family => family.groceries)
}

// Trying every grocery on every line would be slow, so they're filed by how they begin.
const groceries_by_start = file_groceries()

fn file_groceries() -> Map<Text, List<Text>> {
  var filed = Map<Text, List<Text>>()
  for grocery in Set.of(families.flat_map(family => family.groceries)) {
    filed.get_or_insert(start_of(grocery.cut(' ').0), []).push(grocery)
  }

  filed
}

// This is short enough to be the same for a word's plural.
fn start_of(word: Str) -> Str { word.first_bytes(3) }

// The groceries that some of these words might name.
pub fn groceries_near(words: [Str]) -> List<Text> {
  var near = List<Text>()
  for word in words {
    filed = groceries_by_start.get(start_of(word)) else continue
    for grocery in filed {
      if word.starts_with(grocery.cut(' ').0) and not near.has(grocery) { near.push(grocery) }
    }
  }

  near
}

// Each of these counts as one word in a recipe, however it's written.
pub const compounds = [
  ("half and half", "half-and-half"),
  ("half & half", "half-and-half"),
  ("half&half", "half-and-half"),
  ("half-&-half", "half-and-half"),
  ("half 'n' half", "half-and-half"),
  ("hot dog", "hot-dog"),
]

// An exception has a food's name in its own, and gets past an exclusion all the same. These ones
// have none of the food in them, so they hold even for a cook who typed that very food.
pub fn exceptions(food: Str) -> List<Text> {
  listed(match food {
    "egg" => "eggplant, veggie, reggiano"
    "nut" => "nutmeg, butternut, coconut, nutritional, minute, water chestnut"
    "milk" => "coconut milk, almond milk, oat milk, soy milk"
    "butter" => "butternut, peanut butter, almond butter, butter bean, vegan butter"
    "cream" => "coconut cream, cream of tartar"
    "ham" => "graham, bechamel, champignon"
    "lard" => "collard"
    "tamari" => "tamarind"
    "pea" => "peanut, peach, pearl"
    "oat" => "goat, coat"
    "apple" => "pineapple"
    else => ""
  })
}

// These hold only where a staple or a grocery is looked for because of its family. Rice flour gets
// past gluten and not past flour, and ginger ale gets past alcohol and not past ale.
pub fn family_exceptions(member: Str) -> List<Text> {
  listed(match member {
    "flour" => "rice flour, almond flour, chickpea flour, corn flour, cornflour"
    "noodle" => "rice noodle"
    "tortilla" => "corn tortilla"
    "romano" => "romano bean, romano pepper, romano lettuce"
    "parm" => "vegan parm"
    "alfredo" => "vegan alfredo"
    "vermicelli" => "rice vermicelli, bean vermicelli"
    "ramen" => "rice ramen"
    "muffin" => "muffin tin, muffin pan, muffin cup, muffin case, muffin liner"
    "cookie" => "cookie sheet, cookie cutter"
    "caviar" => "cowboy caviar, texas caviar, eggplant caviar"
    "hot dog" => "hot dog bun, hot dog roll, hot dog relish, veggie hot dog, vegan hot dog"
    "hotdog" => "hotdog bun, hotdog roll"
    "brat" => "brat bun"
    "bratwurst" => "bratwurst bun, bratwurst roll"
    "back rib" => "beef back rib"
    "sirloin" => "pork sirloin, lamb sirloin"
    "hamburger" => "hamburger bun, hamburger roll, hamburger relish, hamburger pickle"
    "pastrami" => "turkey pastrami"
    "quail" => "quail egg"
    "goose" => "goose egg"
    "ale" => "ginger ale"
    "bourbon" => "bourbon vanilla, bourbon biscuit"
    "scotch" => "scotch bonnet, scotch egg, scotch broth, scotch fillet"
    "port" => "port salut"
    "madeira" => "madeira cake"
    "champagne" => "champagne vinegar, champagne mango, champagne grape"
    "serrano" => "serrano ham, jamon serrano"
    else => ""
  })
}

fn listed(text: Str) -> List<Text> {
  if text.is_empty() { return [] }
  text.split(',').list().map(item => Text(item.trim()))
}
