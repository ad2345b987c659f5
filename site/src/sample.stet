// A club to try the page with. Everyone has had their turn but Grace, who's left for the visitor.
import ./ballot { Verdict }
import ./club { Club, Profile }
import ./dish { Dish }

pub const name = "The Sample Supper Club"

pub fn club() -> Club {
  var sample = Club(name)
  amara = sample.add(Profile { name: "Amara", excluded: ["shellfish"], dish: groundnut_stew })
  ben = sample.add(Profile { name: "Ben", excluded: ["cilantro"], dish: lasagne })
  chloe = sample.add(Profile { name: "Chloé", dish: bourguignon })
  dev = sample.add(Profile { name: "Dev", excluded: ["meat", "fish"], dish: dal })
  esme = sample.add(Profile { name: "Esme", excluded: ["peanuts"], dish: pie })
  farid = sample.add(Profile { name: "Farid", excluded: ["pork"], dish: enchiladas })
  grace = sample.add(Profile { name: "Grace", excluded: ["dairy"], dish: dumplings })

  take_turn(edit sample, amara, love: [dev, esme], like: [ben, farid], no_thanks: [chloe])
  take_turn(edit sample, ben, love: [amara, grace], like: [esme, chloe], no_thanks: [farid])
  take_turn(edit sample, chloe, love: [dev, ben], like: [grace, amara], no_thanks: [esme, farid])
  take_turn(edit sample, dev, love: [farid], like: [ben])
  take_turn(edit sample, esme, love: [farid], like: [chloe, grace], no_thanks: [ben, dev])
  take_turn(edit sample, farid, love: [amara], like: [esme, dev], no_thanks: [ben])
  sample
}

fn take_turn(
  edit sample: Club,
  cook: Int,
  love: [Int] = [],
  like: [Int] = [],
  no_thanks: [Int] = [],
) {
  for dish in love { sample.rank(cook, dish, Verdict.love) }
  for dish in like { sample.rank(cook, dish, Verdict.like) }
  for dish in no_thanks { sample.rank(cook, dish, Verdict.no_thanks) }
}

const groundnut_stew = Dish {
  name: "Groundnut stew",
  picture: :stew,
  ingredients: [
    "6 chicken thighs",
    "2 sweet potatoes",
    "150 g peanut butter",
    "1 can tomatoes",
    "1 onion",
    "Ginger and cayenne",
  ],
  method: "Brown the chicken, then soften the onion and ginger. Add the rest with a can of water, and simmer for 40 minutes.",
  reheating: "Thaw overnight, then simmer until piping hot.",
}

const lasagne = Dish {
  name: "Spinach lasagne",
  picture: :pasta,
  ingredients: [
    "12 lasagne sheets", "500 g spinach", "500 g ricotta", "1 egg", "700 ml passata", "Nutmeg",
  ],
  method: "Wilt the spinach, and beat it with the ricotta, egg and nutmeg. Layer with the pasta and passata, and bake for 35 minutes.",
  reheating: "Cover, and bake from frozen for 75 minutes at 180 °C.",
}

const bourguignon = Dish {
  name: "Beef bourguignon",
  picture: :pan,
  ingredients: [
    "1 kg beef chuck", "150 g bacon", "500 ml red wine", "250 g mushrooms", "12 shallots",
    "2 tbsp flour",
  ],
  method: "Brown the bacon and the floured beef. Braise in the wine for three hours, adding the shallots and mushrooms for the last one.",
  reheating: "Thaw overnight, then warm gently until piping hot.",
}

const dal = Dish {
  name: "Coconut dal",
  picture: :curry,
  ingredients: [
    "400 g red lentils", "1 can coconut milk", "2 onions", "4 garlic cloves", "Turmeric and cumin",
    "Fresh cilantro",
  ],
  method: "Fry the onions, garlic and spices. Simmer with the lentils, coconut milk and a liter of water for 25 minutes. Stir in the cilantro.",
  reheating: "Simmer from frozen with a splash of water.",
}

const pie = Dish {
  name: "Chicken and leek pie",
  picture: :pie,
  ingredients: [
    "600 g chicken",
    "3 leeks",
    "200 ml cream",
    "1 tbsp mustard",
    "1 sheet puff pastry",
    "Thyme",
  ],
  method: "Cook the chicken with the leeks and thyme, and stir in the cream and mustard. Cool, top with the pastry, and freeze unbaked.",
  reheating: "Bake from frozen for 70 minutes at 190 °C.",
}

const enchiladas = Dish {
  name: "Black bean enchiladas",
  picture: :wrap,
  ingredients: [
    "10 corn tortillas", "2 cans black beans", "2 chipotles", "1 can tomatoes", "200 g cheddar",
    "1 lime",
  ],
  method: "Blend the tomatoes, chipotles and lime juice. Roll the beans in the tortillas, and cover with the sauce and cheese.",
  reheating: "Cover, and bake from frozen for an hour at 180 °C.",
}

const dumplings = Dish {
  name: "Pork and chive dumplings",
  picture: :dumpling,
  ingredients: [
    "40 dumpling wrappers",
    "400 g ground pork",
    "150 g shrimp",
    "1 bunch chives",
    "2 tbsp soy sauce",
    "Sesame oil",
  ],
  method: "Chop the shrimp and chives, and mix with the pork and seasonings. Fill and pleat the wrappers, and freeze on a tray.",
  reheating: "Boil from frozen for 9 minutes, until cooked through.",
}
