import test_tabs { css, open_tab }
import ../helpers { exclude, fill_in, open_sample }

with test_tabs

test "a list of foods is taken whole, with or without a comma before its last one" {
  for list in ["olives, celery and bacon", "olives, celery, and bacon"] {
    tab = open_tab("/", browser: list)
    tab.click("Try a sample club")
    tab.click("Edit Esme")
    exclude(tab, list)
    expect tab.texts(css(".effect b")) == ["Groundnut stew, Beef bourguignon"]
    expect tab.count(css(".both-words")) == 0
    tab.click("Save")
    expect tab.count(css("dialog")) == 0
  }
}

test "an exclusion that's typed but not entered is saved all the same" {
  tab = open_sample()
  tab.click("Edit Ben")
  tab.type("Excluded ingredients", "celery")
  tab.click("Save")
  expect tab.texts(css(".cook .excluded"))[1] == "Excludes cilantro, celery"
}

test "a cook who types pea and presses Enter excludes peas" {
  tab = open_sample()
  tab.click("Edit Ben")
  exclude(tab, "pea")
  tab.click("Save")
  expect tab.texts(css(".cook .excluded"))[1] == "Excludes cilantro, pea"
}

test "an exclusion is saved as it was typed, however it's entered" {
  set_time_limit(2m)
  key = each("enter", "tab", "none")
  tab = open_tab("/")
  tab.click("Add the first cook")
  exclude(tab, "fish")
  fill_in(tab, "Ada", "Rice", "rice")

  // These are the start, the middle, the end or the whole of a suggestion, or of none.
  var typed: List<Text> = ["fish"]
  for food in ["fish", "pea", "room", "shell", "ant", "Nuts", "eggs", "celery"] {
    tab.click("Edit Ada")
    tab.type("Excluded ingredients", food)
    if key != "none" { tab.press(key) }
    tab.click("Save")
    if not typed.has(food) { typed.push(food) }
    expect tab.texts(css(".cook .excluded")) == ["Excludes {typed.join(", ")}"]
  }
}

test "a suggestion can be picked by the keys or the mouse" {
  tab = open_sample()
  tab.click("Edit Ben")
  tab.type("Excluded ingredients", "ses")
  tab.click(css("[role=option]", text: "sesame"))
  tab.type("Excluded ingredients", "shell")
  tab.press("down")
  tab.press("enter")
  tab.click("Save")
  expect tab.texts(css(".cook .excluded"))[1] == "Excludes cilantro, sesame, shellfish"
}

test "the form says which dishes an exclusion hides, so that a misspelled one shows" {
  tab = open_sample()
  tab.click("Edit Chloé")
  exclude(tab, "tomatto")
  expect tab.texts(css(".effect b")) == ["none"]
  exclude(tab, "tomato")
  expect tab.texts(css(".effect b")) == ["Groundnut stew, Black bean enchiladas"]
}

test "the form says when both words of a food have to be there" {
  tab = open_sample()
  tab.click("Edit Esme")
  exclude(tab, "Goat cheese")
  exclude(tab, "no nuts")

  // This one is only typed, since Save would take it without its being entered.
  tab.type("Excluded ingredients", "mushrooms bacon")
  notes = ["Goat cheese", "mushrooms bacon"].map(
    food => "{food} hides only ingredients that have both words. Two foods go in separately."
  )

  expect tab.texts(css(".both-words")) == notes
  tab.press("enter")
  expect tab.texts(css(".both-words")) == notes
  tab.click("Remove: mushrooms bacon")
  expect tab.texts(css(".both-words")) == notes[..1]
  tab.click("Save")
  expect tab.texts(css(".cook .excluded"))[4] == "Excludes peanuts, Goat cheese, no nuts"
}

test "the form warns of a second food that an entry doesn't hide" {
  tab = open_sample()
  tab.click("Edit Esme")
  exclude(tab, "eggs mushrooms")
  exclude(tab, "olives.celery")
  expect tab.texts(css(".both-words")) == [
    "eggs mushrooms doesn't hide “mushrooms” by itself. Two foods go in separately.",
    "olives celery hides only ingredients that have both words. Two foods go in separately.",
  ]
}

test "each of two foods in one entry is hidden, or else the form says that they go in separately" {
  set_time_limit(2m)
  tab = open_tab("/")
  tab.click("Add the first cook")
  foods = ["eggs", "pork", "olives", "bok-choy", "花生"]
  gap = each(" ", " - ", ".", ":", "|", "、", "/", " and ", " & ")
  for first in foods {
    for second in foods.filter(food => food != first) {
      entry = "{first}{gap}{second}"
      tab.type("Excluded ingredients", entry)
      hides_both = [first, second].all(food => Exclusion(entry).rules_out("150 g {food}"))
      expect tab.count(css(".both-words")) == if hides_both { 0 } else { 1 }
    }
  }
}

test "the form says that halal and poultry are found only by name, and still saves them" {
  tab = open_sample()
  tab.click("Edit Farid")
  expect tab.count(css(".by-name")) == 0
  for food in ["halal", "nuts", "goat cheese"] { exclude(tab, food) }
  tab.type("Excluded ingredients", "poultry")
  expect tab.texts(css(".by-name")) == [
    "Found only by that name: halal, poultry. A diet or a group of foods has to be entered food by food.",
  ]
  expect tab.texts(css(".both-words"))
    == ["goat cheese hides only ingredients that have both words. Two foods go in separately."]
  tab.click("Save")
  expect tab.texts(css(".cook .excluded"))[5] == "Excludes pork, halal, nuts, goat cheese, poultry"
}

// What the note about foods that are found only by name should call each, if it names it at all.
table Entered        | typed: Str    | noted: Str? {
  diet               | "halal"       | "halal"
  group              | "nightshades" | "nightshades"
  member             | "bacon"       | "bacon"
  filler             | "no olives"   | "no olives"
  hyphenated         | "bok-choy"    | "bok-choy"
  foreign            | "花生"        | "花生"
  family             | "eggs"        | none
  family_with_filler | "nut allergy" | none
  two_word_family    | "red meat"    | none
  broken_family      | "shell fish"  | none
  both_words         | "goat cheese" | none
  word_left_out      | "peanut oil"  | none
}

test "each food is named once unless it's a family or has a warning, whatever it's entered with" (
  first: Entered,
  second: Entered,
  third: Entered,
) {
  set_time_limit(2m)
  tab = open_tab("/")
  tab.click("Add the first cook")
  exclude(tab, "{first.typed} and {second.typed}")
  tab.type("Excluded ingredients", third.typed)
  names = Set.of([first, second, third].filter_map(food => food.noted)).keys()
  note = tab.texts(css(".by-name b"))
  if names.is_empty() { expect note.is_empty() } else { expect note == [names.join(", ")] }
}

test "the note names a food once, as it was typed, and goes when the food does" {
  tab = open_sample()
  tab.click("Edit Farid")
  tab.type("Excluded ingredients", "Jalapeño")
  expect tab.texts(css(".by-name b")) == ["Jalapeño"]
  tab.type("Excluded ingredients", "")
  expect tab.count(css(".by-name")) == 0
  for food in ["Halal", "halal"] { exclude(tab, food) }
  expect tab.texts(css(".by-name b")) == ["halal"]
  for food in ["Halal", "halal"] { tab.click("Remove: {food}") }
  expect tab.count(css(".by-name")) == 0
}
