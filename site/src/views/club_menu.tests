import test_tabs { css }
import ../helpers { click_all, fill_in, open_sample, start_next_month }

with test_tabs

test "the club's name goes on the labels" {
  tab = open_sample()
  click_all(tab, ["Club options", "Name the club"])
  tab.type("Club name", " Ladle Society ")
  tab.click("Save")
  expect tab.texts(css("h1")) == ["Ladle Society"]
  tab.click("Labels")
  expect tab.texts(css(".label footer span")) == List.filled(7, "Ladle Society")
}

test "next month keeps the cooks and their exclusions, and forgets dishes and rankings" {
  tab = open_sample()
  start_next_month(tab)
  expect tab.is_visible("7 cooks, 0 batches to swap")
  expect tab.texts(css(".excluded"))[0] == "Excludes shellfish"

  for (name, dish) in [("Amara", "Jollof"), ("Dev", "Sambar"), ("Ben", "Prawns")] {
    tab.click("Add {name}'s dish")
    fill_in(tab, name, dish, dish)
  }

  tab.click("Rank")
  expect tab.texts(css(".turn p")) == ["1 dish to sort", "2 dishes to sort", "2 dishes to sort"]
  expect tab.is_visible("Sitting out, with no dish to trade: Chloé, Esme, Farid, and Grace.")
}

test "a club is erased only once that's confirmed" {
  tab = open_sample()
  click_all(tab, ["Club options", "Start a new club"])
  tab.click("Cancel")
  expect tab.count(css(".cook")) == 7
  tab.click("start your own club")
  tab.click("Erase this club")
  tab.reload()
  expect tab.is_visible("Add the first cook")
}
