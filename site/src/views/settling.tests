import test_tabs { BrowserTab, css, open_tab }
import ../helpers { batches, exclude, open_sample, open_settled, question, sample_with, saved_text }

with test_tabs

const both_settled = "dal* pie* lasagne* enchiladas* bourguignon* stew* dumplings"

fn add_ingredient(tab: BrowserTab, cook: Str, ingredient: Str) {
  tab.click("Cooks")
  tab.click("Edit {cook}")
  tab.type("Ingredients", "{tab.value("Ingredients")}\n{ingredient}")
  tab.click("Save")
}

test "an exclusion that rules out a settled dish is saved only after a yes (case 3)" {
  tab = open_settled()
  saved = saved_text(tab)
  tab.click("Edit Chloé")
  exclude(tab, "spinach")
  tab.click("Save")
  expect question(tab)
    == "This undoes the settled circle of Ben, Esme, and Chloé, since Chloé excludes spinach and is taking the Spinach lasagne, which lists “500 g spinach”. Its cooks return to the table with their rankings, and their batches may change."
  way = each("escape", "enter", "button")
  if way == "button" { tab.click("Keep editing") } else { tab.press(way) }
  expect tab.count(css("dialog")) == 1 and tab.is_visible("Remove: spinach")
  expect saved_text(tab) == saved

  tab.click("Save")
  tab.click("Undo it and save")
  expect batches(tab) == "dal* lasagne bourguignon enchiladas* pie stew* dumplings"
  tab.visit("/rank/7")
  tab.click("Love: Beef bourguignon")
  expect batches(tab) == "dal* lasagne dumplings enchiladas* pie stew* bourguignon"
}

test "removing a settled cook undoes their circle and no other (case 4)" {
  tab = open_settled()
  tab.click("Remove Dev")
  expect question(tab).contains("undoes the settled circle of Amara, Dev, and Farid")
  tab.click("Remove")
  expect batches(tab) == "enchiladas pie* lasagne* bourguignon* stew dumplings"
}

test "a changed recipe keeps its circle, unless it's ruled out for its taker (case 5)" {
  tab = open_settled()
  add_ingredient(tab, "Ben", "50 g peanuts")
  expect tab.count(css("dialog")) == 0
  expect batches(tab) == both_settled
  expect tab.texts(css(".slip:nth-child(3) li")).last() == "50 g peanuts"

  add_ingredient(tab, "Chloé", "50 g peanuts")
  expect question(tab).contains("since Esme excludes peanuts and is taking the Beef bourguignon")
  tab.click("Undo it and save")
  expect batches(tab) == "dal* bourguignon lasagne enchiladas* pie stew* dumplings"
}

test "withdrawing a settled dish, or making it a different one, asks too" {
  (box, why, left) = each(
    (
      "No dish this month",
      "Dev's dish is withdrawn",
      "enchiladas pie* lasagne* bourguignon* stew dumplings",
    ),
    (
      "It's a different dish, so have everyone rank it again",
      "Dev's dish is a different one",
      "enchiladas pie* lasagne* dal bourguignon* stew dumplings",
    ),
  )

  tab = open_settled()
  tab.click("Edit Dev")
  tab.click(box)
  tab.click("Save")
  expect question(tab).contains("Amara, Dev, and Farid, since {why}.")
  tab.click("Undo it and save")
  expect batches(tab) == left
}

test "a renamed dish keeps its circle if it's the same, and asks if it isn't" {
  tab = open_settled()
  tab.click("Edit Dev")
  tab.type("Dish", "Dhal")
  tab.click("Save")
  tab.click("A different dish")
  tab.click("Keep editing")
  tab.click("Save")
  tab.click("The same dish")
  expect batches(tab) == both_settled.replace("dal*", "Dhal*")
}

test "nothing is asked about a circle when a cook at the table is changed or removed" {
  tab = open_settled()
  add_ingredient(tab, "Grace", "50 g peanuts")
  tab.click("Remove Grace")
  expect question(tab)
    == "Their recipe and their ranking go too, and the swap is worked out without them."
  tab.click("Remove")
  expect batches(tab) == both_settled.replace(" dumplings", "")
}

test "a yes isn't taken to be about a circle that another tab settled during the question" {
  tab = open_settled(each("[]", "[[1,4,6]]"))
  tab.click("Remove Amara")
  tab.store(:local, "freezer-meal-swap", sample_with("[[1,2]]"))
  tab.click("Remove")
  expect question(tab).contains("the settled circle of Amara and Ben")
  tab.click("Cancel")
  expect saved_text(tab) == sample_with("[[1,2]]")
}

test "a form asks about the circle as it stands when Save is pressed, and again if that changes" {
  tab = open_sample()
  tab.click("Edit Amara")
  tab.click("No dish this month")
  tab.store(:local, "freezer-meal-swap", sample_with("[[1,4,6]]"))
  tab.click("Save")
  expect question(tab).contains("the settled circle of Amara, Dev, and Farid")
  tab.store(:local, "freezer-meal-swap", sample_with("[[1,2]]"))
  tab.click("Undo it and save")
  expect question(tab).contains("the settled circle of Amara and Ben")
  expect saved_text(tab) == sample_with("[[1,2]]")
}
