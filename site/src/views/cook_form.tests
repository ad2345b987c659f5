import test_tabs { css, open_tab }
import ../helpers {
  batches, exclude, fill_in, open_sample, open_saved, sample_with, save_text, saved_text,
}

with test_tabs

test "the first cook is added, with blank lines and stray spaces left out" {
  tab = open_tab("/")
  tab.click("Add the first cook")
  exclude(tab, "sesame")
  expect tab.texts(css(".covers")) == ["sesame also hides tahini, hummus."]
  tab.click("Soup")
  fill_in(tab, " Ada ", "Leek soup", "3 leeks\n\n  1 potato \n")
  expect tab.texts(css(".cook h2")) == ["Ada"]
  expect tab.texts(css(".cook .ingredients")) == ["3 leeks, 1 potato"]
  expect tab.texts(css(".cook .excluded")) == ["Excludes sesame"]
  expect tab.texts(css(".cook svg text")) == ["🥣"]
  expect tab.is_visible("1 cook, 1 batch to swap")
}

test "a half-filled form says what's missing, and goes to that field" {
  tab = open_sample()
  tab.click("Add a cook")
  fill_in(tab, " ", "", "")
  expect tab.texts(css("dialog .alert")) == ["Give the cook a name."] and tab.is_focused("Name")
  fill_in(tab, "BEN", "", "")
  expect tab.has_text(css("dialog .alert"), "Another cook has that name.")
  fill_in(tab, "Ben R", "", "")
  expect tab.has_text(css("dialog .alert"), "Give the dish a name") and tab.is_focused("Dish")
  fill_in(tab, "Ben R", "Toast", " \n ")
  expect tab.has_text(css("dialog .alert"), "List the ingredients")
    and tab.is_focused("Ingredients")
  expect tab.count(css(".cook")) == 7
}

test "a cook can't bring a dish that they couldn't take home" {
  tab = open_sample()
  tab.click("Edit Ben")
  exclude(tab, "dairy")
  tab.click("Save")
  expect tab.has_text(
    css("dialog .alert"),
    "You exclude dairy, and your dish lists “500 g ricotta”.",
  )
}

test "a wordy exclusion is refused, with all that was typed kept, until it's reworded" {
  tab = open_sample()
  saved = saved_text(tab)
  tab.click("Edit Esme")
  tab.type("To reheat", "An hour in the oven")
  exclude(tab, "I don't eat bacon")
  tab.click("Save")
  expect tab.texts(css("dialog .alert"))
    == ["Reword “I don't eat bacon”. Give just the food's name, in one or two words."]
  expect tab.is_focused("Excluded ingredients")
  expect tab.value("To reheat") == "An hour in the oven"
  expect saved_text(tab) == saved

  // A click on an entry puts it back in the field.
  tab.click("I don't eat bacon")
  expect tab.value("Excluded ingredients") == "I don't eat bacon"
  exclude(tab, "bacon")
  tab.click("Save")
  expect tab.texts(css(".cook .excluded"))[4] == "Excludes peanuts, bacon"
  tab.click("Labels")
  dishes = tab.texts(css(".label h2"))
  expect [dishes[4], dishes[1], dishes[2]]
    == ["Chicken and leek pie", "Beef bourguignon", "Spinach lasagne"]
}

test "closing the form asks first, if anything would be lost" {
  tab = open_sample()
  tab.click("Edit Dev")
  tab.press("escape")
  expect tab.count(css("dialog")) == 0

  tab.click("Edit Dev")
  tab.type("Dish", "Chana masala")
  tab.press("escape")
  tab.click("Keep editing")
  expect tab.value("Dish") == "Chana masala"
  tab.click("Cancel")
  tab.click("Discard")
  expect tab.count(css("dialog")) == 0
  expect tab.texts(css(".cook .dish"))[3] == "Coconut dal"
}

test "Back asks before it loses a half-typed card" {
  tab = open_tab("/rank")
  tab.click("Go to the cooks")
  tab.click("Add the first cook")
  tab.type("Ingredients", "3 leeks")
  tab.set_allowed(:dialogs, false)
  tab.back()
  expect tab.browser_messages() == ["Leave without saving this card?"]
  expect tab.value("Ingredients") == "3 leeks"
}

test "a card reopens as it was saved" {
  tab = open_tab("/")
  tab.click("Add the first cook")
  tab.click("Pie")
  tab.type("Method", "Fill.\nBake.")
  tab.type("To reheat", "An hour in the oven")
  fill_in(tab, "Ada", "Leek pie", "3 leeks\npastry")
  tab.click("Edit Ada")
  expect ["Name", "Dish", "Ingredients", "Method", "To reheat"].map(field => tab.value(field))
    == ["Ada", "Leek pie", "3 leeks\npastry", "Fill.\nBake.", "An hour in the oven"]
  expect tab.is_checked("Pie")
}

test "a cook can sit out, or leave the club once that's confirmed" {
  tab = open_sample()
  tab.click("Edit Dev")
  tab.click("No dish this month")
  tab.click("Save")
  expect tab.is_visible("7 cooks, 6 batches to swap")
  tab.click("Remove Ben")
  tab.click("Cancel")
  tab.click("Remove Amara")
  tab.click("Remove")
  expect tab.texts(css(".cook h2")) == ["Ben", "Chloé", "Dev", "Esme", "Farid", "Grace"]
}

test "two tabs with forms open both get their changes saved" {
  first = open_sample()
  second = open_tab("/")
  first.click("Edit Dev")
  second.click("Remove Dev")
  second.click("Remove")
  second.click("Add a cook")
  fill_in(first, "Dev", "Chana masala", "chickpeas")
  fill_in(second, "Hal", "Borscht", "beets")
  expect first.texts(css(".cook .dish"))[6..] == ["Chana masala", "Borscht"]
}

test "a cook who excludes gluten can bring gluten free pasta, and is offered another's" {
  tab = open_tab("/")
  tab.click("Add the first cook")
  exclude(tab, "gluten")
  fill_in(tab, "Ann", "Pasta salad", "1 lb gluten free pasta")
  expect tab.texts(css("dialog .alert")).is_empty()
  tab.click("Add a cook")
  fill_in(tab, "Bo", "Pasta bake", "1 lb gluten free pasta")
  tab.visit("/rank/1")
  expect tab.texts(css("[data-verdict=unsorted] h3")) == ["Pasta bake"]
}

test "a cook who excludes tortillas isn't offered corn tortillas" {
  tab = open_sample()
  tab.click("Edit Dev")
  exclude(tab, "tortillas")
  tab.click("Save")
  tab.visit("/rank/4")
  expect tab.texts(css(".hidden-dishes li"))
    .has("Black bean enchiladas lists “10 corn tortillas”, and you exclude tortillas.")
  expect tab.texts(css(".board h3")) == ["Spinach lasagne"]
  expect batches(tab) == "dal stew bourguignon lasagne enchiladas pie dumplings"
}

test "Escape asks before it loses an exclusion that's still being typed" {
  tab = open_sample()
  tab.click("Edit Ben")
  tab.type("Excluded ingredients", "celery")
  tab.press("escape")
  expect tab.is_visible("Discard what you've typed?")
  tab.click("Keep editing")
  tab.click("Save")
  expect tab.texts(css(".cook .excluded"))[1] == "Excludes cilantro, celery"
}

test "a change to any field is asked about before the page is left" {
  tab = open_sample()
  tab.set_allowed(:dialogs, false)
  fields = ["Name", "Excluded ingredients", "Dish", "Ingredients", "Method", "To reheat"]
  boxes = ["No dish this month", "It's a different dish, so have everyone rank it again", "Pie"]
  tab.click("Rank")
  tab.click("Cooks")
  tab.click("Edit Ben")

  // A field that's added to the form has to be added here.
  expect tab.count(css("dialog :is(textarea, input:not([type=radio]))"))
    == fields.size + boxes.size - 1

  control = each(fields[..] + boxes)
  if fields.has(control) { tab.type(control, "celery") } else { tab.click(control) }
  tab.back()
  expect tab.browser_messages() == ["Leave without saving this card?"]
}

test "a saved club with two cooks of one name opens, and one of them can be renamed" {
  tab = open_saved(sample_with("[[1,4,6]]").replace("Grace", "Dev"))
  tab.reload()
  expect tab.texts(css(".cook h2")).count(name => name == "Dev") == 2
  tab.click(css(".cook:last-child [aria-label='Edit Dev']"))
  tab.type("Name", "Dev G")
  tab.click("Save")
  expect tab.texts(css(".cook h2"))[3..] == ["Dev", "Esme", "Farid", "Dev G"]
}

test "a cook in a new club isn't replaced or removed by a tab that still shows the old one" {
  (opener, answer) = each(("Edit Amara", "Save"), ("Remove Amara", "Remove"))
  first = open_sample()
  first.click(opener)
  saved = saved_text(first)
  save_text(first, saved.replace("Amara", "Zed"))
  first.click(answer)
  expect open_tab("/").texts(css(".cook h2"))[0] == "Zed"
  expect first.has_text(css("body"), "has changed in another tab")
}
