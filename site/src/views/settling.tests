import test_tabs { BrowserTab, css, open_tab }
import ../club { Club, Profile }
import ../dish { Dish }
import ../helpers {
  batches, click_all, decline, exclude, fill_in, open_club, open_sample, open_saved, open_settled,
  question, sample_with, save_text, saved_text, settle,
}

with test_tabs

const both_settled = "dal* pie* lasagne* enchiladas* bourguignon* stew* dumplings"

fn add_ingredient(tab: BrowserTab, cook: Str, ingredient: Str) {
  tab.click("Cooks")
  tab.click("Edit {cook}")
  tab.type("Ingredients", "{tab.value("Ingredients")}\n{ingredient}")
  tab.click("Save")
}

fn settled_circles(tab: BrowserTab) -> List<Text> { tab.texts(css(".settling .circle")) }

test "the trades are settled after a yes, and a circle is undone after another" {
  tab = open_sample()
  screen = each("Swap", "Labels")
  tab.click(screen)
  tab.click("Settle these trades")
  expect question(tab).ends_with(" Grace has dishes left to sort, which count as no thanks.")
  tab.click("Cancel")
  expect saved_text(tab) == sample_with("[]")

  settle(tab)
  tab.reload()
  expect settled_circles(tab) == ["Amara → Dev → Farid → Amara", "Ben → Esme → Chloé → Ben"]
  expect not tab.is_visible("Settle these trades") and tab.count(css(".unfinished")) == 0
  expect batches(tab) == both_settled

  tab.click(screen)
  tab.click("Undo Ben's circle")
  expect question(tab).contains("circle of Ben, Esme, and Chloé, since you pressed its Undo.")
  tab.press("escape")
  expect settled_circles(tab).size == 2
  tab.click("Undo Ben's circle")
  tab.click("Undo the circle")
  expect tab.is_visible("Settle these trades")
  expect batches(tab) == "dal* pie lasagne enchiladas* bourguignon stew* dumplings"
}

test "a latecomer trades with whoever is left, and that's settled in turn" {
  tab = open_sample()
  tab.click("Labels")
  settle(tab)
  tab.click("Cooks")
  tab.click("Add a cook")
  fill_in(tab, "Hana", "Minestrone", "2 carrots\n1 can tomatoes")
  for (id, dish) in [(8, "Pork and chive dumplings"), (7, "Minestrone")] {
    tab.visit("/rank/{id}")
    expect tab.texts(css(".board h3")) == [dish]
    tab.click("Love: {dish}")
  }

  expect batches(tab) == both_settled.replace("dumplings", "Minestrone dumplings")
  tab.click("Settle these trades")
  expect question(tab).starts_with("2 cooks") and not question(tab).contains("left to sort")
  tab.click("Settle")
  expect settled_circles(tab).size == 3
  expect batches(tab) == both_settled.replace("dumplings", "Minestrone* dumplings*")
}

test "nothing is settled if the trades change during the question" {
  first = open_sample()
  first.click("Labels")
  first.click("Settle these trades")
  open_tab("/rank/7").click("Love: Beef bourguignon")
  first.click("Settle")
  expect first.has_text(css(".toast"), "The swap has changed, so nothing was settled.")
  expect settled_circles(first).is_empty()
  settle(first)
  expect batches(first) == "dal* dumplings* lasagne* enchiladas* pie stew* bourguignon*"
}

test "a ranking that changes no trade doesn't stop them from being settled" {
  first = open_sample()
  first.click("Swap")
  first.click("Settle these trades")
  open_tab("/rank/7").click("Love: Coconut dal")
  first.click("Settle")
  expect batches(first) == both_settled
}

test "a yes to Undo leaves alone a circle that has taken the place of the one that was named" {
  tab = open_settled()
  tab.click("Labels")
  tab.click("Undo Amara's circle")
  save_text(tab, sample_with("[[1,2]]"))
  tab.click("Undo the circle")
  expect tab.has_text(css(".toast"), "nothing was undone")
  expect settled_circles(tab) == ["Amara → Ben → Amara"]
}

test "an exclusion that rules out a settled dish is saved only after a yes" {
  tab = open_settled()
  saved = saved_text(tab)
  tab.click("Edit Chloé")
  exclude(tab, "spinach")
  tab.click("Save")
  expect question(tab)
    == "This undoes the settled circle of Ben, Esme, and Chloé, since Chloé excludes spinach and is taking the Spinach lasagne, which lists “500 g spinach”. Its cooks return to the table with their rankings, and their batches may change."
  decline(tab, "Keep editing")
  expect tab.count(css("dialog")) == 1 and tab.is_visible("Remove: spinach")
  expect saved_text(tab) == saved

  tab.click("Save")
  tab.click("Undo it and save")
  expect batches(tab) == "dal* lasagne bourguignon enchiladas* pie stew* dumplings"
  tab.visit("/rank/7")
  tab.click("Love: Beef bourguignon")
  expect batches(tab) == "dal* lasagne dumplings enchiladas* pie stew* bourguignon"
}

test "removing a settled cook undoes their circle and no other" {
  tab = open_settled()
  tab.click("Remove Dev")
  expect question(tab).contains("undoes the settled circle of Amara, Dev, and Farid")
  tab.click("Remove")
  expect batches(tab) == "enchiladas pie* lasagne* bourguignon* stew dumplings"
}

test "a changed recipe keeps its circle, unless it's ruled out for its taker" {
  tab = open_settled()
  add_ingredient(tab, "Ben", "50 g peanuts")
  expect tab.count(css("dialog")) == 0
  expect batches(tab) == both_settled
  expect tab.texts(css(".slip:nth-child(3) li")).last() == "50 g peanuts"

  add_ingredient(tab, "Chloé", "50 g peanuts")
  expect question(tab).contains("since Esme excludes peanuts and is taking the Beef bourguignon")
  tab.click("Undo it and save")
  expect batches(tab) == "dal* bourguignon lasagne enchiladas* pie stew* dumplings"
}

test "withdrawing a settled dish, or making it a different one, asks too" {
  (box, why, left) = each(
    (
      "No dish this month",
      "Dev's dish is withdrawn",
      "enchiladas pie* lasagne* bourguignon* stew dumplings",
    ),
    (
      "It's a different dish, so have everyone rank it again",
      "Dev's dish is a different one",
      "enchiladas pie* lasagne* dal bourguignon* stew dumplings",
    ),
  )

  tab = open_settled()
  tab.click("Edit Dev")
  tab.click(box)
  tab.click("Save")
  expect question(tab).contains("Amara, Dev, and Farid, since {why}.")
  tab.click("Undo it and save")
  expect batches(tab) == left
}

test "a renamed dish keeps its circle if it's the same, and asks if it isn't" {
  tab = open_settled()
  tab.click("Edit Dev")
  tab.type("Dish", "Dhal")
  tab.click("Save")
  tab.click("A different dish")
  tab.click("Keep editing")
  tab.click("Save")
  tab.click("The same dish")
  expect batches(tab) == both_settled.replace("dal*", "Dhal*")
}

test "nothing is asked about a circle when a cook at the table is changed or removed" {
  tab = open_settled()
  add_ingredient(tab, "Grace", "50 g peanuts")
  tab.click("Remove Grace")
  expect question(tab)
    == "Their recipe and their ranking go too, and the swap is worked out without them."
  tab.click("Remove")
  expect batches(tab) == both_settled.replace(" dumplings", "")
}

test "a yes isn't taken to be about a circle that another tab settled during the question" {
  tab = open_settled(each("[]", "[[1,4,6]]"))
  tab.click("Remove Amara")
  save_text(tab, sample_with("[[1,2]]"))
  tab.click("Remove")
  expect question(tab).contains("the settled circle of Amara and Ben")
  tab.click("Cancel")
  expect saved_text(tab) == sample_with("[[1,2]]")
}

test "a form asks about the circle as it stands when Save is pressed, and again if that changes" {
  tab = open_sample()
  tab.click("Edit Amara")
  tab.click("No dish this month")
  save_text(tab, sample_with("[[1,4,6]]"))
  tab.click("Save")
  expect question(tab).contains("the settled circle of Amara, Dev, and Farid")
  save_text(tab, sample_with("[[1,2]]"))
  tab.click("Undo it and save")
  expect question(tab).contains("the settled circle of Amara and Ben")
  expect saved_text(tab) == sample_with("[[1,2]]")
}

test "a broken circle in the saved club doesn't come back when it's mended" {
  broken = sample_with("[[1,4,6],[2,5,3]]").replace(`"excluded":[]`, `"excluded":["spinach"]`)
  tab = open_saved(broken)
  tab.reload()
  tab.click("Edit Chloé")
  tab.click("Remove: spinach")
  tab.click("Save")
  expect batches(tab) == "dal* pie lasagne enchiladas* bourguignon stew* dumplings"
}

test "a new club has nothing settled, though its cooks get the same ids" {
  tab = open_settled()
  click_all(tab, ["start your own club", "Erase this club", "Try a sample club"])
  expect batches(tab) == both_settled.replace("*", "")
}

// Each cook loves just their partner's dish.
fn open_settled_pairs(pairs: Int) -> BrowserTab {
  var club = Club()
  for id in 1..=pairs * 2 {
    club.add(Profile { name: "Cook {id}", dish: Dish { name: "Soup {id}", ingredients: ["salt"] } })
  }

  for id in 1..=pairs * 2 {
    club.rank(id, if id % 2 == 0 { id - 1 } else { id + 1 }, :love)
  }

  tab = open_club(club)
  tab.click("Labels")
  settle(tab)
  tab
}

test "more than three settled circles are folded into a line that opens" {
  tab = open_settled_pairs(4)
  tab.click(each("Swap", "Labels"))
  expect tab.texts(css(".settling > li")) == ["4 settled circles"]
  expect not tab.is_visible("Undo Cook 3's circle")
  tab.click("4 settled circles")
  expect settled_circles(tab).size == 4
  tab.click("Undo Cook 3's circle")
  tab.click("Undo the circle")
  expect settled_circles(tab)
    == ["Cook 1 → Cook 2 → Cook 1", "Cook 5 → Cook 6 → Cook 5", "Cook 7 → Cook 8 → Cook 7"]
  expect tab.is_visible("Settle these trades") and tab.count(css(".settling summary")) == 0
}

test "in a club of thirty, “Settle these trades” is on the first screen, open or folded" {
  set_time_limit(120s)
  tab = open_settled_pairs(15)
  tab.resize(360, 740)
  tab.click("15 settled circles")
  tab.click("Undo Cook 1's circle")
  tab.click("Undo the circle")
  for listed in [14, 0] {
    expect settled_circles(tab).size == listed and not tab.overflows_horizontally(css("html"))
    expect 0 < tab.bounding_box("Settle these trades").y < 600
    tab.click("14 settled circles")
  }
}
