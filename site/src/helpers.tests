import json
import test_tabs { BrowserTab, css, open_tab }
import ./sample

pub fn open_sample() -> BrowserTab {
  tab = open_tab("/")
  tab.click("Try a sample club")
  tab
}

pub fn click_all(tab: BrowserTab, controls: [Str]) {
  for control in controls { tab.click(control) }
}

// Fills in the form that's open, and saves it.
pub fn fill_in(tab: BrowserTab, name: Str, dish: Str, ingredients: Str) {
  tab.type("Name", name)
  tab.type("Dish", dish)
  tab.type("Ingredients", ingredients)
  tab.click("Save")
}

pub fn exclude(tab: BrowserTab, food: Str) {
  tab.type("Excluded ingredients", food)
  tab.press("enter")
}

// The sample club as a file, with these circles settled. Its own are [1,4,6] and [2,5,3].
pub fn sample_with(settled: Str) -> Text {
  json.encode(sample.club().saved()).replace(`"settled":[]`, `"settled":` + settled)
}

pub fn open_settled(settled: Str = "[[1,4,6],[2,5,3]]") -> BrowserTab {
  tab = open_tab("/")
  tab.store(:local, "freezer-meal-swap", sample_with(settled))
  tab
}

pub fn saved_text(tab: BrowserTab) -> Text { tab.stored(:local, "freezer-meal-swap") else "" }

pub fn question(tab: BrowserTab) -> Text {
  tab.texts(css("dialog.confirm p, .gap-question p")).join(" ")
}

// Goes to the labels, and gives the last word of each one's dish, with a star if it's settled.
pub fn batches(tab: BrowserTab) -> Text {
  tab.click("Labels")
  dishes = tab.texts(css(".label h2"))
  List
    .filled_by(dishes.size, at => {
      stars = tab.count(css(".slip:nth-child({at + 1}) .settled"))
      "{dishes[at].words().list().last() else ""}{"*".repeat(stars)}"
    })
    .join(" ")
}

pub fn open_file(tab: BrowserTab, bytes: [u8]) {
  tab.add_file("club.json", "application/json", bytes)
  tab.type(css("input[type=file]"), "club.json")
}
