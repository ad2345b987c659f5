import test_tabs { BrowserTab, css, open_tab }
import ../exclusions { Exclusion }
import ../helpers {
  batches, click_all, decline, exclude, fill_in, open_sample, open_saved, open_settled, sample_with,
  save_text, saved_text,
}

with test_tabs

test "the first cook is added, with blank lines and stray spaces left out" {
  tab = open_tab("/")
  tab.click("Add the first cook")
  exclude(tab, "sesame")
  expect tab.texts(css(".covers")) == ["sesame also hides tahini, hummus."]
  tab.click("Soup")
  fill_in(tab, " Ada ", "Leek soup", "3 leeks\n\n  1 potato \n")
  expect tab.texts(css(".cook h2")) == ["Ada"]
  expect tab.texts(css(".cook .ingredients")) == ["3 leeks, 1 potato"]
  expect tab.texts(css(".cook .excluded")) == ["Excludes sesame"]
  expect tab.texts(css(".cook svg text")) == ["🥣"]
  expect tab.is_visible("1 cook, 1 batch to swap")
}

test "a half-filled form says what's missing, and goes to that field" {
  tab = open_sample()
  tab.click("Add a cook")
  fill_in(tab, " ", "", "")
  expect tab.texts(css("dialog .alert")) == ["Give the cook a name."] and tab.is_focused("Name")
  fill_in(tab, "BEN", "", "")
  expect tab.has_text(css("dialog .alert"), "Another cook has that name.")
  fill_in(tab, "Ben R", "", "")
  expect tab.has_text(css("dialog .alert"), "Give the dish a name") and tab.is_focused("Dish")
  fill_in(tab, "Ben R", "Toast", " \n ")
  expect tab.has_text(css("dialog .alert"), "List the ingredients")
    and tab.is_focused("Ingredients")
  expect tab.count(css(".cook")) == 7
}

test "a cook can't bring a dish that they couldn't take home" {
  tab = open_sample()
  tab.click("Edit Ben")
  exclude(tab, "dairy")
  tab.click("Save")
  expect tab.has_text(
    css("dialog .alert"),
    "You exclude dairy, and your dish lists “500 g ricotta”.",
  )
}

test "a wordy exclusion is refused, with all that was typed kept, until it's reworded" {
  tab = open_sample()
  saved = saved_text(tab)
  tab.click("Edit Esme")
  tab.type("To reheat", "An hour in the oven")
  exclude(tab, "I don't eat bacon")
  tab.click("Save")
  expect tab.texts(css("dialog .alert"))
    == ["Reword “I don't eat bacon”. Give just the food's name, in one or two words."]
  expect tab.is_focused("Excluded ingredients")
  expect tab.value("To reheat") == "An hour in the oven"
  expect saved_text(tab) == saved

  // A click on an entry puts it back in the field.
  tab.click("I don't eat bacon")
  expect tab.value("Excluded ingredients") == "I don't eat bacon"
  exclude(tab, "bacon")
  tab.click("Save")
  expect tab.texts(css(".cook .excluded"))[4] == "Excludes peanuts, bacon"
  tab.click("Labels")
  dishes = tab.texts(css(".label h2"))
  expect [dishes[4], dishes[1], dishes[2]]
    == ["Chicken and leek pie", "Beef bourguignon", "Spinach lasagne"]
}

test "the form says when both words of a food have to be there" {
  tab = open_sample()
  tab.click("Edit Esme")
  exclude(tab, "Goat cheese")
  exclude(tab, "no nuts")

  // This one is only typed, since Save would take it without its being entered.
  tab.type("Excluded ingredients", "mushrooms bacon")
  notes = ["Goat cheese", "mushrooms bacon"].map(
    food => "{food} hides only ingredients that have both words. Two foods go in separately."
  )

  expect tab.texts(css(".both-words")) == notes
  tab.press("enter")
  expect tab.texts(css(".both-words")) == notes
  tab.click("Remove: mushrooms bacon")
  expect tab.texts(css(".both-words")) == notes[..1]
  tab.click("Save")
  expect tab.texts(css(".cook .excluded"))[4] == "Excludes peanuts, Goat cheese, no nuts"
}

test "a list of foods is taken whole, with or without a comma before its last one" {
  for list in ["olives, celery and bacon", "olives, celery, and bacon"] {
    tab = open_tab("/", browser: list)
    tab.click("Try a sample club")
    tab.click("Edit Esme")
    exclude(tab, list)
    expect tab.texts(css(".effect b")) == ["Groundnut stew, Beef bourguignon"]
    expect tab.count(css(".both-words")) == 0
    tab.click("Save")
    expect tab.count(css("dialog")) == 0
  }
}

test "an exclusion that's typed but not entered is saved all the same" {
  tab = open_sample()
  tab.click("Edit Ben")
  tab.type("Excluded ingredients", "celery")
  tab.click("Save")
  expect tab.texts(css(".cook .excluded"))[1] == "Excludes cilantro, celery"
}

test "the form says which dishes an exclusion hides, so that a misspelled one shows" {
  tab = open_sample()
  tab.click("Edit Chloé")
  exclude(tab, "tomatto")
  expect tab.texts(css(".effect b")) == ["none"]
  exclude(tab, "tomato")
  expect tab.texts(css(".effect b")) == ["Groundnut stew, Black bean enchiladas"]
}

test "closing the form asks first, if anything would be lost" {
  tab = open_sample()
  tab.click("Edit Dev")
  tab.press("escape")
  expect tab.count(css("dialog")) == 0

  tab.click("Edit Dev")
  tab.type("Dish", "Chana masala")
  tab.press("escape")
  tab.click("Keep editing")
  expect tab.value("Dish") == "Chana masala"
  tab.click("Cancel")
  tab.click("Discard")
  expect tab.count(css("dialog")) == 0
  expect tab.texts(css(".cook .dish"))[3] == "Coconut dal"
}

test "Back asks before it loses a half-typed card" {
  tab = open_tab("/rank")
  tab.click("Go to the cooks")
  tab.click("Add the first cook")
  tab.type("Ingredients", "3 leeks")
  tab.set_allowed(:dialogs, false)
  tab.back()
  expect tab.browser_messages() == ["Leave without saving this card?"]
  expect tab.value("Ingredients") == "3 leeks"
}

test "a card reopens as it was saved" {
  tab = open_tab("/")
  tab.click("Add the first cook")
  tab.click("Pie")
  tab.type("Method", "Fill.\nBake.")
  tab.type("To reheat", "An hour in the oven")
  fill_in(tab, "Ada", "Leek pie", "3 leeks\npastry")
  tab.click("Edit Ada")
  expect ["Name", "Dish", "Ingredients", "Method", "To reheat"].map(field => tab.value(field))
    == ["Ada", "Leek pie", "3 leeks\npastry", "Fill.\nBake.", "An hour in the oven"]
  expect tab.is_checked("Pie")
}

test "a cook can sit out, or leave the club once that's confirmed" {
  tab = open_sample()
  tab.click("Edit Dev")
  tab.click("No dish this month")
  tab.click("Save")
  expect tab.is_visible("7 cooks, 6 batches to swap")
  tab.click("Remove Ben")
  tab.click("Cancel")
  tab.click("Remove Amara")
  tab.click("Remove")
  expect tab.texts(css(".cook h2")) == ["Ben", "Chloé", "Dev", "Esme", "Farid", "Grace"]
}

test "two tabs with forms open both get their changes saved" {
  first = open_sample()
  second = open_tab("/")
  first.click("Edit Dev")
  second.click("Remove Dev")
  second.click("Remove")
  second.click("Add a cook")
  fill_in(first, "Dev", "Chana masala", "chickpeas")
  fill_in(second, "Hal", "Borscht", "beets")
  expect first.texts(css(".cook .dish"))[6..] == ["Chana masala", "Borscht"]
}

test "a cook who excludes gluten can bring gluten free pasta, and is offered another's" {
  tab = open_tab("/")
  tab.click("Add the first cook")
  exclude(tab, "gluten")
  fill_in(tab, "Ann", "Pasta salad", "1 lb gluten free pasta")
  expect tab.texts(css("dialog .alert")).is_empty()
  tab.click("Add a cook")
  fill_in(tab, "Bo", "Pasta bake", "1 lb gluten free pasta")
  tab.visit("/rank/1")
  expect tab.texts(css("[data-verdict=unsorted] h3")) == ["Pasta bake"]
}

test "a cook who excludes tortillas isn't offered corn tortillas (case 4)" {
  tab = open_sample()
  tab.click("Edit Dev")
  exclude(tab, "tortillas")
  tab.click("Save")
  tab.visit("/rank/4")
  expect tab.texts(css(".hidden-dishes li"))
    .has("Black bean enchiladas lists “10 corn tortillas”, and you exclude tortillas.")
  expect tab.texts(css(".board h3")) == ["Spinach lasagne"]
  expect batches(tab) == "dal stew bourguignon lasagne enchiladas pie dumplings"
}

test "the form warns of a second food that an entry doesn't hide" {
  tab = open_sample()
  tab.click("Edit Esme")
  exclude(tab, "eggs mushrooms")
  exclude(tab, "olives.celery")
  expect tab.texts(css(".both-words")) == [
    "eggs mushrooms doesn't hide “mushrooms” by itself. Two foods go in separately.",
    "olives celery hides only ingredients that have both words. Two foods go in separately.",
  ]
}

test "each of two foods in one entry is hidden, or else the form says that they go in separately" {
  set_time_limit(2m)
  tab = open_tab("/")
  tab.click("Add the first cook")
  foods = ["eggs", "pork", "olives", "bok-choy", "花生"]
  gap = each(" ", " - ", ".", ":", "|", "、", "/", " and ", " & ")
  for first in foods {
    for second in foods.filter(food => food != first) {
      entry = "{first}{gap}{second}"
      tab.type("Excluded ingredients", entry)
      hides_both = [first, second].all(food => Exclusion(entry).rules_out("150 g {food}"))
      expect tab.count(css(".both-words")) == if hides_both { 0 } else { 1 }
    }
  }
}

test "a cook who types pea and presses Enter excludes peas" {
  tab = open_sample()
  tab.click("Edit Ben")
  exclude(tab, "pea")
  tab.click("Save")
  expect tab.texts(css(".cook .excluded"))[1] == "Excludes cilantro, pea"
}

test "an exclusion is saved as it was typed, however it's entered" {
  set_time_limit(2m)
  key = each("enter", "tab", "none")
  tab = open_tab("/")
  tab.click("Add the first cook")
  exclude(tab, "fish")
  fill_in(tab, "Ada", "Rice", "rice")

  // These are the start, the middle, the end or the whole of a suggestion, or of none.
  var typed: List<Text> = ["fish"]
  for food in ["fish", "pea", "room", "shell", "ant", "Nuts", "eggs", "celery"] {
    tab.click("Edit Ada")
    tab.type("Excluded ingredients", food)
    if key != "none" { tab.press(key) }
    tab.click("Save")
    if not typed.has(food) { typed.push(food) }
    expect tab.texts(css(".cook .excluded")) == ["Excludes {typed.join(", ")}"]
  }
}

test "a suggestion can be picked by the keys or the mouse" {
  tab = open_sample()
  tab.click("Edit Ben")
  tab.type("Excluded ingredients", "ses")
  tab.click(css("[role=option]", text: "sesame"))
  tab.type("Excluded ingredients", "shell")
  tab.press("down")
  tab.press("enter")
  tab.click("Save")
  expect tab.texts(css(".cook .excluded"))[1] == "Excludes cilantro, sesame, shellfish"
}

test "Escape asks before it loses an exclusion that's still being typed" {
  tab = open_sample()
  tab.click("Edit Ben")
  tab.type("Excluded ingredients", "celery")
  tab.press("escape")
  expect tab.is_visible("Discard what you've typed?")
  tab.click("Keep editing")
  tab.click("Save")
  expect tab.texts(css(".cook .excluded"))[1] == "Excludes cilantro, celery"
}

test "a change to any field is asked about before the page is left" {
  tab = open_sample()
  tab.set_allowed(:dialogs, false)
  fields = ["Name", "Excluded ingredients", "Dish", "Ingredients", "Method", "To reheat"]
  boxes = ["No dish this month", "It's a different dish, so have everyone rank it again", "Pie"]
  tab.click("Rank")
  tab.click("Cooks")
  tab.click("Edit Ben")

  // A field that's added to the form has to be added here.
  expect tab.count(css("dialog :is(textarea, input:not([type=radio]))"))
    == fields.size + boxes.size - 1

  control = each(fields[..] + boxes)
  if fields.has(control) { tab.type(control, "celery") } else { tab.click(control) }
  tab.back()
  expect tab.browser_messages() == ["Leave without saving this card?"]
}

test "a form that was left open doesn't undo an exclusion from another tab, unless it's told to" {
  first = open_sample()
  first.click("Edit Esme")
  second = open_tab("/")
  second.click("Edit Esme")
  exclude(second, "bacon")
  second.click("Save")

  first.type("Dish", "Leek pie")
  first.click("Save")
  expect second.texts(css(".cook .excluded"))[4] == "Excludes peanuts, bacon"
  expect first.is_visible(
    "It's now Esme's, with Chicken and leek pie, and excludes peanuts, bacon. Saving replaces all of that."
  )

  first.click("Keep editing")
  expect first.value("Dish") == "Leek pie"
  first.click("Save")
  first.click("Replace it")
  first.click(same)
  expect first.count(css("dialog")) == 0
  expect second.texts(css(".cook .dish"))[4] == "Leek pie"
  expect second.count(css(".cook")) == 7
}

test "“Replace it” doesn't save a name that was taken during its question" {
  tab = open_sample()
  tab.click("Edit Dev")
  tab.type("Name", "Devi")
  save_text(tab, saved_text(tab).replace("Turmeric", "Saffron"))
  tab.click("Save")
  saved = saved_text(tab).replace("Grace", "DEVI")
  save_text(tab, saved)
  tab.click("Replace it")
  expect saved_text(tab) == saved and tab.value("Name") == "Devi"
  expect tab.has_text(css("dialog .alert"), "Another cook has that name.")
}

test "a saved club with two cooks of one name opens, and one of them can be renamed" {
  tab = open_saved(sample_with("[[1,4,6]]").replace("Grace", "Dev"))
  tab.reload()
  expect tab.texts(css(".cook h2")).count(name => name == "Dev") == 2
  tab.click(css(".cook:last-child [aria-label='Edit Dev']"))
  tab.type("Name", "Dev G")
  tab.click("Save")
  expect tab.texts(css(".cook h2"))[3..] == ["Dev", "Esme", "Farid", "Dev G"]
}

test "a cook in a new club isn't replaced or removed by a tab that still shows the old one" {
  (opener, answer) = each(("Edit Amara", "Save"), ("Remove Amara", "Remove"))
  first = open_sample()
  first.click(opener)
  saved = saved_text(first)
  save_text(first, saved.replace("Amara", "Zed"))
  first.click(answer)
  expect open_tab("/").texts(css(".cook h2"))[0] == "Zed"
  expect first.has_text(css("body"), "has changed in another tab")
}

const same = "The same dish"
const different = "A different dish"

// The old name and the new one, or nothing if the page isn't asking.
fn asked(tab: BrowserTab) -> List<Text> { tab.texts(css(".dish-question b")) }

test "a cook who changes lasagne to liver is asked, and nobody gets liver for having loved lasagne" {
  tab = open_sample()
  tab.click("Edit Ben")
  fill_in(tab, "Ben", "Liver and onions", "500 g liver\n2 onions")
  expect asked(tab) == ["Spinach lasagne", "Liver and onions"]
  tab.click(different)
  tab.click("Labels")
  expect tab.texts(css(".label h2")) == [
    "Coconut dal", "Liver and onions", "Beef bourguignon", "Black bean enchiladas",
    "Chicken and leek pie", "Groundnut stew", "Pork and chive dumplings",
  ]
}

test "a dish that's said to be the same goes where it did, under its new name" {
  tab = open_sample()
  tab.click("Labels")
  makers = tab.texts(css(".label .maker"))
  tab.click("Cooks")
  tab.click("Edit Ben")
  tab.type("Dish", "Spinach lasagna")
  tab.click("Save")
  tab.click(same)
  tab.click("Labels")
  expect tab.texts(css(".label h2"))[2] == "Spinach lasagna"
  expect tab.texts(css(".label .maker")) == makers
}

test "closing the question saves nothing, and leaves the form as it was typed" {
  tab = open_sample()
  saved = saved_text(tab)
  tab.click("Edit Ben")
  fill_in(tab, "Ben", "Liver and onions", "500 g liver\n2 onions")
  decline(tab, "Keep editing")
  expect tab.count(css("dialog")) == 1
  expect (tab.value("Dish"), tab.value("Ingredients"))
    == ("Liver and onions", "500 g liver\n2 onions")
  expect not tab.is_checked("It's a different dish, so have everyone rank it again")
  expect saved_text(tab) == saved

  tab.click("Save")
  expect asked(tab) == ["Spinach lasagne", "Liver and onions"]
}

test "there's no question about a change of case, or a dish that nobody has ranked" {
  tab = open_sample()
  tab.click("Edit Ben")
  fill_in(tab, "Ben", "Liver and onions", "500 g liver\n2 onions")
  tab.press("escape")
  tab.type("Dish", "SPINACH LASAGNE")
  tab.click("Save")
  expect tab.count(css("dialog")) == 0

  tab.click("Add a cook")
  fill_in(tab, "Hal", "Borscht", "beets")
  tab.click("Edit Hal")
  fill_in(tab, "Hal", "Beet soup", "beets")
  expect tab.count(css("dialog")) == 0
  expect tab.texts(css(".cook .dish"))[7] == "Beet soup"
  tab.click("Labels")
  expect tab.texts(css(".label h2"))[2] == "SPINACH LASAGNE"
}

// In a tab of its own, Ben's dish becomes a ham hock, and Chloé loves it.
fn chloe_loves_ham_hock() -> BrowserTab {
  tab = open_tab("/")
  tab.click("Edit Ben")
  tab.click("It's a different dish, so have everyone rank it again")
  fill_in(tab, "Ben", "Ham hock", "1 ham hock")
  tab.visit("/rank/3")
  tab.click("Love: Ham hock")
  tab
}

test "replacing another tab's dish asks about that dish, though the name wasn't touched here" {
  first = open_sample()
  first.click("Edit Ben")
  first.type("Method", "Bake.")
  second = chloe_loves_ham_hock()
  saved = saved_text(second)
  first.click("Save")
  first.click("Replace it")
  expect asked(first) == ["Ham hock", "Spinach lasagne"]
  expect saved_text(first) == saved
  first.click(different)
  expect first.count(css("dialog")) == 0
  expect second.texts(css("[data-verdict=unsorted] h3")) == ["Spinach lasagne"]
}

test "“the same” isn't taken to be about a dish that another tab saved during the question" {
  first = open_sample()
  first.click("Edit Ben")
  first.type("Dish", "Spinach lasagna")
  first.click("Save")
  second = chloe_loves_ham_hock()
  first.click(same)
  first.click("Replace it")
  expect asked(first) == ["Ham hock", "Spinach lasagna"]
  expect second.texts(css("[data-verdict=love] h3")) == ["Coconut dal", "Ham hock"]
}

test "a refusal that's made in another tab, after the form has opened, brings the question" {
  first = open_sample()
  first.click("Add a cook")
  fill_in(first, "Hal", "Borscht", "beets")
  first.click("Edit Hal")
  second = open_tab("/rank/3")
  second.click("No thanks: Borscht")
  fill_in(first, "Hal", "Beet soup", "beets")
  expect asked(first) == ["Borscht", "Beet soup"]
  first.click(same)
  expect second.texts(css("section[data-verdict=no_thanks] h3")).last() == "Beet soup"
}

test "the form says that halal and poultry are found only by name, and still saves them" {
  tab = open_sample()
  tab.click("Edit Farid")
  expect tab.count(css(".by-name")) == 0
  for food in ["halal", "nuts", "goat cheese"] { exclude(tab, food) }
  tab.type("Excluded ingredients", "poultry")
  expect tab.texts(css(".by-name")) == [
    "Found only by that name: halal, poultry. A diet or a group of foods has to be entered food by food.",
  ]
  expect tab.texts(css(".both-words"))
    == ["goat cheese hides only ingredients that have both words. Two foods go in separately."]
  tab.click("Save")
  expect tab.texts(css(".cook .excluded"))[5] == "Excludes pork, halal, nuts, goat cheese, poultry"
}

// What the note about foods that are found only by name should call each, if it names it at all.
table Entered        | typed: Str    | noted: Str? {
  diet               | "halal"       | "halal"
  group              | "nightshades" | "nightshades"
  member             | "bacon"       | "bacon"
  filler             | "no olives"   | "no olives"
  hyphenated         | "bok-choy"    | "bok-choy"
  foreign            | "花生"        | "花生"
  family             | "eggs"        | none
  family_with_filler | "nut allergy" | none
  two_word_family    | "red meat"    | none
  broken_family      | "shell fish"  | none
  both_words         | "goat cheese" | none
  word_left_out      | "peanut oil"  | none
}

test "each food is named once unless it's a family or has a warning, whatever it's entered with" (
  first: Entered,
  second: Entered,
  third: Entered,
) {
  set_time_limit(2m)
  tab = open_tab("/")
  tab.click("Add the first cook")
  exclude(tab, "{first.typed} and {second.typed}")
  tab.type("Excluded ingredients", third.typed)
  names = Set.of([first, second, third].filter_map(food => food.noted)).keys()
  note = tab.texts(css(".by-name b"))
  if names.is_empty() { expect note.is_empty() } else { expect note == [names.join(", ")] }
}

test "the note names a food once, as it was typed, and goes when the food does" {
  tab = open_sample()
  tab.click("Edit Farid")
  tab.type("Excluded ingredients", "Jalapeño")
  expect tab.texts(css(".by-name b")) == ["Jalapeño"]
  tab.type("Excluded ingredients", "")
  expect tab.count(css(".by-name")) == 0
  for food in ["Halal", "halal"] { exclude(tab, food) }
  expect tab.texts(css(".by-name b")) == ["halal"]
  for food in ["Halal", "halal"] { tab.click("Remove: {food}") }
  expect tab.count(css(".by-name")) == 0
}

// The title of the question that's open over the form, if there is one.
fn titles(tab: BrowserTab) -> List<Text> { tab.texts(css("dialog:not(.cook-form) h2")) }

// His name, dish and exclusions, as they're saved.
fn devs_card() -> List<Text> {
  open_tab("/").texts(css(".cook:nth-child(4) :is(h2, .dish, .excluded)"))
}

fn exclude_celery_for_dev() {
  other = open_tab("/")
  other.click("Edit Dev")
  exclude(other, "celery")
  other.click("Save")
}

// Dev is settled, and renames his dish over a card that another tab has changed.
fn replace_with_red_dal() -> BrowserTab {
  tab = open_settled()
  tab.click("Edit Dev")
  tab.type("Dish", "Red dal")
  exclude_celery_for_dev()
  click_all(tab, ["Save", "Replace it"])
  expect titles(tab) == ["Is it the same dish?"]
  tab
}

test "nothing more is asked once a replaced card's dish is said to be the same" {
  tab = replace_with_red_dal()
  tab.click(same)
  expect tab.count(css("dialog")) == 0
  expect batches(tab) == "dal* pie* lasagne* enchiladas* bourguignon* stew* dumplings"
  expect tab.texts(css(".label h2"))[0] == "Red dal"
}

test "the circle is asked about last, and a no to that saves none of the earlier answers" {
  tab = replace_with_red_dal()
  saved = saved_text(tab)
  tab.click(different)
  expect titles(tab) == ["Undo a settled circle?"]
  tab.click("Keep editing")
  expect tab.value("Dish") == "Red dal" and saved_text(tab) == saved
  expect devs_card() == ["Dev", "Coconut dal", "Excludes meat, fish, celery"]
}

test "a yes to all three questions replaces the card, and undoes just its circle" {
  tab = replace_with_red_dal()
  click_all(tab, [different, "Undo it and save"])
  expect devs_card() == ["Dev", "Red dal", "Excludes meat, fish"]
  expect batches(tab) == "enchiladas pie* lasagne* dal bourguignon* stew dumplings"
  expect tab.texts(css(".label h2"))[3] == "Red dal"
}

test "a cook who sits out can replace another tab's card, and then close the gap" {
  tab = open_settled()
  click_all(tab, ["Edit Dev", "No dish this month"])
  exclude_celery_for_dev()
  click_all(tab, ["Save", "Replace it", "Close the gap"])
  expect tab.is_visible("The gap is closed. Print Amara's label again.")
  expect devs_card() == ["Dev", "No dish this month", "Excludes meat, fish"]
  expect batches(tab) == "enchiladas* pie* lasagne* bourguignon* stew* dumplings"
}

test "a cook whom another tab has removed is added again, with no question" {
  tab = open_settled()
  tab.click("Edit Dev")
  tab.type("Dish", "Red dal")
  click_all(open_tab("/"), ["Remove Dev", "Close the gap"])
  tab.click("Save")
  expect tab.count(css("dialog")) == 0 and tab.texts(css(".cook h2")).last() == "Dev"
  expect batches(tab) == "enchiladas* pie* lasagne* bourguignon* stew* dumplings dal"
  expect tab.texts(css(".slip:last-child :is(.taker, h2, .maker, .badge)"))
    == ["For Dev", "Red dal", "Your own batch", "At the table"]
}

test "a yes to undoing a circle is asked for again if the dish's question comes after it" {
  tab = open_settled()
  tab.click("Edit Dev")
  exclude(tab, "cheddar")
  tab.click("Save")
  save_text(tab, saved_text(tab).replace("Coconut dal", "Dhal"))
  click_all(tab, ["Undo it and save", "Replace it", same])
  expect titles(tab) == ["Undo a settled circle?"]
}

test "a name that's taken during the dish's question is refused, whatever the answer" {
  tab = open_sample()
  tab.click("Edit Dev")
  fill_in(tab, "Devi", "Red dal", "lentils")
  saved = saved_text(tab).replace("Grace", "Devi")
  save_text(tab, saved)
  tab.click(each(same, different))
  expect saved_text(tab) == saved and titles(tab).is_empty() and tab.is_focused("Name")
  expect tab.has_text(css("dialog .alert"), "Another cook has that name.")
}

test "the dish's question goes with its screen, and saves nothing" {
  tab = open_sample()
  saved = saved_text(tab)
  click_all(tab, ["Labels", "Cooks", "Edit Dev"])
  fill_in(tab, "Dev", "Red dal", "lentils")
  tab.set_allowed(:dialogs, true)
  tab.back()
  click_all(tab, ["Cooks", "Edit Dev"])
  expect titles(tab).is_empty() and saved_text(tab) == saved
  fill_in(tab, "Dev", "Dhal", "lentils")
  tab.click(same)
  expect devs_card()[1] == "Dhal"
}
