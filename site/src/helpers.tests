import json
import test_tabs { BrowserTab, open_tab }
import ./sample

pub fn open_sample() -> BrowserTab {
  tab = open_tab("/")
  tab.click("Try a sample club")
  tab
}

// Fills in the form that's open, and saves it.
pub fn fill_in(tab: BrowserTab, name: Str, dish: Str, ingredients: Str) {
  tab.type("Name", name)
  tab.type("Dish", dish)
  tab.type("Ingredients", ingredients)
  tab.click("Save")
}

pub fn exclude(tab: BrowserTab, food: Str) {
  tab.type("Excluded ingredients", food)
  tab.press("enter")
}

// The sample club as a file, with these circles settled. Its own are [1,4,6] and [2,5,3].
pub fn sample_with(settled: Str) -> Text {
  json.encode(sample.club().saved()).replace(`"settled":[]`, `"settled":` + settled)
}
