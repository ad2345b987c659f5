import test_tabs { css, open_tab }
import ../helpers { batches, fill_in, open_file, open_sample, open_settled }
import ../sample

with test_tabs

test "a backup takes the club and its rankings to another device" {
  laptop = open_sample()
  laptop.click("Download a backup")
  phone = open_tab("/", browser: "phone")
  open_file(phone, laptop.downloads()[0].body)
  for tab in [laptop, phone] { tab.click("Labels") }
  expect phone.count(css(".label")) == 7
  expect phone.texts(css(".label")) == laptop.texts(css(".label"))
}

test "a backup replaces a club only once that's confirmed" {
  tab = open_sample()
  var other = sample.club()
  other.dismiss(copy other.cooks[0])
  open_file(tab, json.encode(other.saved()).bytes)
  tab.click("Cancel")
  expect tab.count(css(".cook")) == 7
  open_file(tab, json.encode(other.saved()).bytes)
  tab.click("Replace the club")
  expect tab.count(css(".cook")) == 6
}

test "a file that isn't a backup changes nothing" {
  twins = json.encode(sample.club().saved()).replace(`"id":2`, `"id":1`)
  for text in ["", "Dear diary", "\{}", twins] {
    tab = open_tab("/", browser: "for {text.size}")
    tab.click("Try a sample club")
    open_file(tab, text.bytes)
    expect tab.has_text(css(".toast"), "That file isn't a Freezer Meal Swap backup")
    expect tab.count(css(".cook")) == 7
  }
}

test "a hand-edited ranking that repeats a dish, or names a stranger, still makes a sound board" {
  tab = open_tab("/")
  text = json.encode(sample.club().saved())
  expect text.contains(`"love":[4,5]`)
  open_file(tab, text.replace(`"love":[4,5]`, `"love":[5,99,1,4,5]`).bytes)
  tab.visit("/rank/1")
  expect tab.texts(css("[data-verdict=love] h3")) == ["Chicken and leek pie", "Coconut dal"]
}

test "a backup with a wordy exclusion opens, hides what it did, and asks for it to be reworded" {
  tab = open_tab("/")
  text = json.encode(sample.club().saved())
    .replace(`["peanuts"]`, `["severe peanut allergy"]`)
    .replace("150 g peanut butter", "peanut oil")
  open_file(tab, text.bytes)
  tab.reload()
  expect tab.count(css(".cook")) == 7
  expect tab.texts(css(".cook .alert")) == [
    "“severe peanut allergy” needs rewording, and may not hide what it should. Edit this card, and give just the food's name.",
  ]
  expect tab.count(css(".cook:nth-child(5) .alert")) == 1
  tab.visit("/rank/5")
  expect tab.texts(css("[data-verdict=like] h3"))
    == ["Beef bourguignon", "Pork and chive dumplings"]
  expect tab.texts(css(".hidden-dishes li"))
    == ["Groundnut stew lists “peanut oil”, and you exclude severe peanut allergy."]
}

test "cooks can be added to a backup whose ids have run out, and they trade" {
  next_id = each("9223372036854775807", "9223372036854775806")
  tab = open_tab("/")
  open_file(tab, `{"name":"x","cooks":[],"next_id":N}`.replace("N", next_id).bytes)
  tab.click("Add the first cook")
  fill_in(tab, "Ann", "Soup", "4 carrots")
  tab.click("Add a cook")
  fill_in(tab, "Bo", "Stew", "2 onions")
  tab.reload()
  expect tab.texts(css("h1")) == ["x"]
  expect tab.texts(css(".cook h2")) == ["Ann", "Bo"]

  for (cook, dish) in [("Ann", "Stew"), ("Bo", "Soup")] {
    tab.click("Rank")
    tab.click("Start {cook}'s turn")
    tab.click("Love: {dish}")
  }

  tab.click("Labels")
  expect tab.texts(css(".label h2")) == ["Stew", "Soup"]
}

test "a backup's broken circle is undone, and stays so once it's mended" {
  tab = open_settled()
  tab.click("Download a backup")
  text = tab.downloads()[0].body.utf8() else panic("it's JSON")
  open_file(tab, text.replace(`"excluded":[]`, `"excluded":["spinach"]`).bytes)
  tab.click("Replace the club")
  expect batches(tab) == "dal* lasagne bourguignon enchiladas* pie stew* dumplings"
  tab.click("Cooks")
  tab.click("Edit Chloé")
  tab.click("Remove: spinach")
  tab.click("Save")
  expect batches(tab) == "dal* pie lasagne enchiladas* bourguignon stew* dumplings"
}
