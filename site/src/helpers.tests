import json
import test_tabs { BrowserTab, css, open_tab }
import ./club { Club }
import ./sample

pub fn open_sample() -> BrowserTab {
  tab = open_tab("/")
  tab.click("Try a sample club")
  tab
}

pub fn click_all(tab: BrowserTab, controls: [Str]) {
  for control in controls { tab.click(control) }
}

// Fills in the form that's open, and saves it.
pub fn fill_in(tab: BrowserTab, name: Str, dish: Str, ingredients: Str) {
  tab.type("Name", name)
  tab.type("Dish", dish)
  tab.type("Ingredients", ingredients)
  tab.click("Save")
}

pub fn exclude(tab: BrowserTab, food: Str) {
  tab.type("Excluded ingredients", food)
  tab.press("enter")
}

// The sample club as a file, with these circles settled. Its own are [1,4,6] and [2,5,3].
pub fn sample_with(settled: Str) -> Text {
  json.encode(sample.club().saved()).replace(`"settled":[]`, `"settled":` + settled)
}

pub const storage_key = "freezer-meal-swap"

pub fn saved_text(tab: BrowserTab) -> Text { tab.stored(:local, storage_key) else "" }

// The page hears of it as it would of another tab's change.
pub fn save_text(tab: BrowserTab, text: Str) { tab.store(:local, storage_key, text) }

pub fn open_saved(text: Str) -> BrowserTab {
  tab = open_tab("/")
  save_text(tab, text)
  tab
}

pub fn open_club(club: Club) -> BrowserTab { open_saved(json.encode(club.saved())) }

pub fn open_settled(settled: Str = "[[1,4,6],[2,5,3]]") -> BrowserTab {
  open_saved(sample_with(settled))
}

// The tab has to be showing the swap or the labels.
pub fn settle(tab: BrowserTab) { click_all(tab, ["Settle these trades", "Settle"]) }

// Both of these return what the question says.
pub fn ask_about_next_month(tab: BrowserTab) -> ignorable Text {
  click_all(tab, ["Cooks", "Club options", "Start next month"])
  question(tab)
}

pub fn start_next_month(tab: BrowserTab) -> ignorable Text {
  asked = ask_about_next_month(tab)
  tab.click("Clear the dishes")
  asked
}

// Tries each way of saying no. Enter is one, since the focus has to start on this button.
pub fn decline(tab: BrowserTab, button: Str) {
  way = each("escape", "enter", "button")
  if way == "button" { tab.click(button) } else { tab.press(way) }
}

pub fn question(tab: BrowserTab) -> Text {
  tab.texts(css("dialog.confirm p, .gap-question p")).join(" ")
}

// Goes to the labels, and gives the last word of each one's dish, with a star if it's settled.
pub fn batches(tab: BrowserTab) -> Text {
  tab.click("Labels")
  dishes = tab.texts(css(".label h2"))
  List
    .filled_by(dishes.size, at => {
      stars = tab.count(css(".slip:nth-child({at + 1}) .settled"))
      "{dishes[at].words().list().last() else ""}{"*".repeat(stars)}"
    })
    .join(" ")
}

pub fn open_file(tab: BrowserTab, bytes: [u8]) {
  tab.add_file("club.json", "application/json", bytes)
  tab.type(css("input[type=file]"), "club.json")
}
