import test_tabs { BrowserTab, css, open_tab }
import ../helpers {
  batches, click_all, decline, exclude, fill_in, open_sample, open_settled, save_text, saved_text,
}

with test_tabs

const same = "The same dish"
const different = "A different dish"

test "a form that was left open doesn't undo an exclusion from another tab, unless it's told to" {
  first = open_sample()
  first.click("Edit Esme")
  second = open_tab("/")
  second.click("Edit Esme")
  exclude(second, "bacon")
  second.click("Save")

  first.type("Dish", "Leek pie")
  first.click("Save")
  expect second.texts(css(".cook .excluded"))[4] == "Excludes peanuts, bacon"
  expect first.is_visible(
    "It's now Esme's, with Chicken and leek pie, and excludes peanuts, bacon. Saving replaces all of that."
  )

  first.click("Keep editing")
  expect first.value("Dish") == "Leek pie"
  first.click("Save")
  first.click("Replace it")
  first.click(same)
  expect first.count(css("dialog")) == 0
  expect second.texts(css(".cook .dish"))[4] == "Leek pie"
  expect second.count(css(".cook")) == 7
}

test "“Replace it” doesn't save a name that was taken during its question" {
  tab = open_sample()
  tab.click("Edit Dev")
  tab.type("Name", "Devi")
  save_text(tab, saved_text(tab).replace("Turmeric", "Saffron"))
  tab.click("Save")
  saved = saved_text(tab).replace("Grace", "DEVI")
  save_text(tab, saved)
  tab.click("Replace it")
  expect saved_text(tab) == saved and tab.value("Name") == "Devi"
  expect tab.has_text(css("dialog .alert"), "Another cook has that name.")
}

// The old name and the new one, or nothing if the page isn't asking.
fn asked(tab: BrowserTab) -> List<Text> { tab.texts(css(".dish-question b")) }

test "a cook who changes lasagne to liver is asked, and nobody gets liver for having loved lasagne" {
  tab = open_sample()
  tab.click("Edit Ben")
  fill_in(tab, "Ben", "Liver and onions", "500 g liver\n2 onions")
  expect asked(tab) == ["Spinach lasagne", "Liver and onions"]
  tab.click(different)
  tab.click("Labels")
  expect tab.texts(css(".label h2")) == [
    "Coconut dal", "Liver and onions", "Beef bourguignon", "Black bean enchiladas",
    "Chicken and leek pie", "Groundnut stew", "Pork and chive dumplings",
  ]
}

test "a dish that's said to be the same goes where it did, under its new name" {
  tab = open_sample()
  tab.click("Labels")
  makers = tab.texts(css(".label .maker"))
  tab.click("Cooks")
  tab.click("Edit Ben")
  tab.type("Dish", "Spinach lasagna")
  tab.click("Save")
  tab.click(same)
  tab.click("Labels")
  expect tab.texts(css(".label h2"))[2] == "Spinach lasagna"
  expect tab.texts(css(".label .maker")) == makers
}

test "closing the question saves nothing, and leaves the form as it was typed" {
  tab = open_sample()
  saved = saved_text(tab)
  tab.click("Edit Ben")
  fill_in(tab, "Ben", "Liver and onions", "500 g liver\n2 onions")
  decline(tab, "Keep editing")
  expect tab.count(css("dialog")) == 1
  expect (tab.value("Dish"), tab.value("Ingredients"))
    == ("Liver and onions", "500 g liver\n2 onions")
  expect not tab.is_checked("It's a different dish, so have everyone rank it again")
  expect saved_text(tab) == saved

  tab.click("Save")
  expect asked(tab) == ["Spinach lasagne", "Liver and onions"]
}

test "there's no question about a change of case, or a dish that nobody has ranked" {
  tab = open_sample()
  tab.click("Edit Ben")
  fill_in(tab, "Ben", "Liver and onions", "500 g liver\n2 onions")
  tab.press("escape")
  tab.type("Dish", "SPINACH LASAGNE")
  tab.click("Save")
  expect tab.count(css("dialog")) == 0

  tab.click("Add a cook")
  fill_in(tab, "Hal", "Borscht", "beets")
  tab.click("Edit Hal")
  fill_in(tab, "Hal", "Beet soup", "beets")
  expect tab.count(css("dialog")) == 0
  expect tab.texts(css(".cook .dish"))[7] == "Beet soup"
  tab.click("Labels")
  expect tab.texts(css(".label h2"))[2] == "SPINACH LASAGNE"
}

// In a tab of its own, Ben's dish becomes a ham hock, and Chloé loves it.
fn chloe_loves_ham_hock() -> BrowserTab {
  tab = open_tab("/")
  tab.click("Edit Ben")
  tab.click("It's a different dish, so have everyone rank it again")
  fill_in(tab, "Ben", "Ham hock", "1 ham hock")
  tab.visit("/rank/3")
  tab.click("Love: Ham hock")
  tab
}

test "replacing another tab's dish asks about that dish, though the name wasn't touched here" {
  first = open_sample()
  first.click("Edit Ben")
  first.type("Method", "Bake.")
  second = chloe_loves_ham_hock()
  saved = saved_text(second)
  first.click("Save")
  first.click("Replace it")
  expect asked(first) == ["Ham hock", "Spinach lasagne"]
  expect saved_text(first) == saved
  first.click(different)
  expect first.count(css("dialog")) == 0
  expect second.texts(css("[data-verdict=unsorted] h3")) == ["Spinach lasagne"]
}

test "“the same” isn't taken to be about a dish that another tab saved during the question" {
  first = open_sample()
  first.click("Edit Ben")
  first.type("Dish", "Spinach lasagna")
  first.click("Save")
  second = chloe_loves_ham_hock()
  first.click(same)
  first.click("Replace it")
  expect asked(first) == ["Ham hock", "Spinach lasagna"]
  expect second.texts(css("[data-verdict=love] h3")) == ["Coconut dal", "Ham hock"]
}

test "a refusal that's made in another tab, after the form has opened, brings the question" {
  first = open_sample()
  first.click("Add a cook")
  fill_in(first, "Hal", "Borscht", "beets")
  first.click("Edit Hal")
  second = open_tab("/rank/3")
  second.click("No thanks: Borscht")
  fill_in(first, "Hal", "Beet soup", "beets")
  expect asked(first) == ["Borscht", "Beet soup"]
  first.click(same)
  expect second.texts(css("section[data-verdict=no_thanks] h3")).last() == "Beet soup"
}

// The title of the question that's open over the form, if there is one.
fn titles(tab: BrowserTab) -> List<Text> { tab.texts(css("dialog:not(.cook-form) h2")) }

// His name, dish and exclusions, as they're saved.
fn devs_card() -> List<Text> {
  open_tab("/").texts(css(".cook:nth-child(4) :is(h2, .dish, .excluded)"))
}

fn exclude_celery_for_dev() {
  other = open_tab("/")
  other.click("Edit Dev")
  exclude(other, "celery")
  other.click("Save")
}

// Dev is settled, and renames his dish over a card that another tab has changed.
fn replace_with_red_dal() -> BrowserTab {
  tab = open_settled()
  tab.click("Edit Dev")
  tab.type("Dish", "Red dal")
  exclude_celery_for_dev()
  click_all(tab, ["Save", "Replace it"])
  expect titles(tab) == ["Is it the same dish?"]
  tab
}

test "nothing more is asked once a replaced card's dish is said to be the same" {
  tab = replace_with_red_dal()
  tab.click(same)
  expect tab.count(css("dialog")) == 0
  expect batches(tab) == "dal* pie* lasagne* enchiladas* bourguignon* stew* dumplings"
  expect tab.texts(css(".label h2"))[0] == "Red dal"
}

test "the circle is asked about last, and a no to that saves none of the earlier answers" {
  tab = replace_with_red_dal()
  saved = saved_text(tab)
  tab.click(different)
  expect titles(tab) == ["Undo a settled circle?"]
  tab.click("Keep editing")
  expect tab.value("Dish") == "Red dal" and saved_text(tab) == saved
  expect devs_card() == ["Dev", "Coconut dal", "Excludes meat, fish, celery"]
}

test "a yes to all three questions replaces the card, and undoes just its circle" {
  tab = replace_with_red_dal()
  click_all(tab, [different, "Undo it and save"])
  expect devs_card() == ["Dev", "Red dal", "Excludes meat, fish"]
  expect batches(tab) == "enchiladas pie* lasagne* dal bourguignon* stew dumplings"
  expect tab.texts(css(".label h2"))[3] == "Red dal"
}

test "a cook who sits out can replace another tab's card, and then close the gap" {
  tab = open_settled()
  click_all(tab, ["Edit Dev", "No dish this month"])
  exclude_celery_for_dev()
  click_all(tab, ["Save", "Replace it", "Close the gap"])
  expect tab.is_visible("The gap is closed. Print Amara's label again.")
  expect devs_card() == ["Dev", "No dish this month", "Excludes meat, fish"]
  expect batches(tab) == "enchiladas* pie* lasagne* bourguignon* stew* dumplings"
}

test "a cook whom another tab has removed is added again, with no question" {
  tab = open_settled()
  tab.click("Edit Dev")
  tab.type("Dish", "Red dal")
  click_all(open_tab("/"), ["Remove Dev", "Close the gap"])
  tab.click("Save")
  expect tab.count(css("dialog")) == 0 and tab.texts(css(".cook h2")).last() == "Dev"
  expect batches(tab) == "enchiladas* pie* lasagne* bourguignon* stew* dumplings dal"
  expect tab.texts(css(".slip:last-child :is(.taker, h2, .maker, .badge)"))
    == ["For Dev", "Red dal", "Your own batch", "At the table"]
}

test "a yes to undoing a circle is asked for again if the dish's question comes after it" {
  tab = open_settled()
  tab.click("Edit Dev")
  exclude(tab, "cheddar")
  tab.click("Save")
  save_text(tab, saved_text(tab).replace("Coconut dal", "Dhal"))
  click_all(tab, ["Undo it and save", "Replace it", same])
  expect titles(tab) == ["Undo a settled circle?"]
}

test "a name that's taken during the dish's question is refused, whatever the answer" {
  tab = open_sample()
  tab.click("Edit Dev")
  fill_in(tab, "Devi", "Red dal", "lentils")
  saved = saved_text(tab).replace("Grace", "Devi")
  save_text(tab, saved)
  tab.click(each(same, different))
  expect saved_text(tab) == saved and titles(tab).is_empty() and tab.is_focused("Name")
  expect tab.has_text(css("dialog .alert"), "Another cook has that name.")
}

test "the dish's question goes with its screen, and saves nothing" {
  tab = open_sample()
  saved = saved_text(tab)
  click_all(tab, ["Labels", "Cooks", "Edit Dev"])
  fill_in(tab, "Dev", "Red dal", "lentils")
  tab.set_allowed(:dialogs, true)
  tab.back()
  click_all(tab, ["Cooks", "Edit Dev"])
  expect titles(tab).is_empty() and saved_text(tab) == saved
  fill_in(tab, "Dev", "Dhal", "lentils")
  tab.click(same)
  expect devs_card()[1] == "Dhal"
}
