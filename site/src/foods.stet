// What the page knows about food, in English. Every word here is lower case and singular.

const cheeses =
  "cheese, parmesan, parmigiano, pecorino, mozzarella, cheddar, ricotta, feta, paneer, "
    + "gruyere, mascarpone, halloumi, brie, gouda, gorgonzola, provolone, cotija, queso, pesto"

const dairy = "dairy, milk, butter, cream, creme, yogurt, yoghurt, ghee, whey, casein, kefir, "
  + "custard, bechamel, {cheeses}"

const eggs = "egg, yolk, mayo, aioli, meringue, custard"

const gluten =
  "gluten, wheat, flour, barley, rye, spelt, farro, semolina, bulgur, couscous, seitan, "
    + "bread, panko, crouton, pasta, noodle, spaghetti, macaroni, lasagn, penne, ziti, orzo, "
    + "gnocchi, pastry, dough, filo, phyllo, tortilla, wrapper, cracker, beer, malt, soy sauce"

const nuts = "nut, almond, cashew, pecan, pistachio, macadamia, marzipan, praline, pesto"
const soy = "soy, tofu, tempeh, miso, edamame, tamari"

const fish = "fish, anchovy, salmon, tuna, cod, haddock, sardine, mackerel, trout, halibut, "
  + "tilapia, bass, snapper, bonito, dashi, worcestershire"

const shellfish = "shellfish, shrimp, prawn, crab, lobster, crayfish, crawfish, clam, mussel, "
  + "oyster, scallop, squid, calamari, octopus"

const pork = "pork, bacon, ham, sausage, chorizo, pancetta, prosciutto, guanciale, salami, "
  + "pepperoni, andouille, lard"

const beef = "beef, steak, veal, brisket, chuck, oxtail, short rib"
const red_meat = "meat, lamb, mutton, venison, gelatin, suet, {beef}, {pork}"
const meat = "chicken, turkey, duck, bone broth, {red_meat}"

// One of these is excluded even if it's only one word of what a cook typed.
pub const allergens: List<Text> = [
  "dairy", "milk", "lactose", "egg", "gluten", "wheat", "nut", "peanut", "soy", "sesame", "fish",
  "shellfish",
]

// Excluding any of a family's names excludes all of its members.
data Family { names: Text, members: Text }

const families = [
  Family { names: "dairy, milk, lactose", members: dairy },
  Family { names: "cheese", members: cheeses },
  Family { names: "egg", members: eggs },
  Family { names: "gluten, wheat, celiac, coeliac", members: gluten },
  Family { names: "nut, tree nut", members: nuts },
  Family { names: "peanut, groundnut", members: "peanut, groundnut, satay, mixed nut" },
  Family { names: "soy, soya", members: soy },
  Family { names: "sesame", members: "sesame, tahini, hummus" },
  Family { names: "fish", members: fish },
  Family { names: "shellfish", members: shellfish },
  Family { names: "seafood", members: "{fish}, {shellfish}" },
  Family { names: "pork", members: pork },
  Family { names: "beef", members: beef },
  Family { names: "red meat", members: red_meat },
  Family { names: "meat, pescatarian", members: meat },
  Family { names: "vegetarian", members: "{meat}, {fish}, {shellfish}" },
  Family { names: "vegan", members: "{meat}, {fish}, {shellfish}, {dairy}, {eggs}, honey" },
  Family { names: "alcohol", members: "wine, beer, stout, sherry, brandy, vodka, marsala, mirin" },
  Family { names: "mushroom", members: "mushroom, shiitake, porcini, cremini, portobello" },
  Family { names: "cilantro, coriander", members: "cilantro, coriander" },
  Family { names: "shrimp, prawn", members: "shrimp, prawn" },
  Family { names: "eggplant, aubergine", members: "eggplant, aubergine" },
  Family { names: "zucchini, courgette", members: "zucchini, courgette" },
  Family {
    names: "chili, chilli, chile",
    members: "chili, chilli, chile, jalapeno, chipotle, habanero, cayenne, harissa, sriracha",
  },
]

// The foods that are also excluded along with this one.
pub fn relatives(food: Str) -> List<Text> {
  families
    .filter(family => listed(family.names).has(food))
    .flat_map(family => listed(family.members))
}

// Foods that have another's name in theirs, and none of it in them.
pub fn lookalikes(food: Str) -> List<Text> {
  listed(match food {
    "egg" => "eggplant, veggie, reggiano"
    "nut" => "nutmeg, butternut, coconut, nutritional, minute, water chestnut"
    "milk" => "coconut milk, almond milk, oat milk, soy milk"
    "butter" => "butternut, peanut butter, almond butter, butter bean, vegan butter"
    "cream" => "coconut cream, cream of tartar"
    "flour" => "rice flour, almond flour, chickpea flour, corn flour, cornflour"
    "noodle" => "rice noodle"
    "tortilla" => "corn tortilla"
    "ham" => "graham, bechamel, champignon"
    "lard" => "collard"
    "tamari" => "tamarind"
    "pea" => "peanut, peach, pearl"
    "oat" => "goat, coat"
    "apple" => "pineapple"
    else => ""
  })
}

fn listed(text: Str) -> List<Text> {
  if text.is_empty() { return [] }
  text.split(',').list().map(item => Text(item.trim()))
}
