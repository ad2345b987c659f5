import test_tabs { BrowserTab, css, open_tab, wait }
import ../helpers { click_all, exclude, open_sample, sample_with, save_text, settle }

with test_tabs

fn open_labels() -> BrowserTab {
  tab = open_sample()
  tab.click("Labels")
  tab
}

test "each cook has one label, with the recipe of the dish that they take" {
  tab = open_labels()
  expect tab.texts(css(".label .taker"))
    == ["For Amara", "For Ben", "For Chloé", "For Dev", "For Esme", "For Farid", "For Grace"]
  expect tab.texts(css(".label .maker")) == [
    "Made by Dev", "Made by Esme", "Made by Ben", "Made by Farid", "Made by Chloé", "Made by Amara",
    "Your own batch",
  ]
  expect tab.texts(css(".label h2"))[0] == "Coconut dal"
  expect tab.texts(css(".slip:first-child li")) == [
    "400 g red lentils", "1 can coconut milk", "2 onions", "4 garlic cloves", "Turmeric and cumin",
    "Fresh cilantro",
  ]
  expect tab.texts(css(".label .method"))[0].starts_with("Fry the onions")
  expect tab.texts(css(".label .reheating"))[0] == "Simmer from frozen with a splash of water."
}

test "the labels have the date that's chosen, or a line to write one on" {
  tab = open_labels()
  tab.type("Frozen on", "2027-03-09")
  expect tab.texts(css(".frozen")) == List.filled(7, "Frozen on Mar 9, 2027")
  tab.type("Frozen on", "")
  expect tab.texts(css(".frozen"))[0] == "Frozen on ____________"
}

test "a date that's set or cleared is saved, and shows in another tab" {
  (typed, shown) = each(("2027-01-09", "Jan 9, 2027"), ("", "____________"))
  tab = open_labels()
  other = open_tab("/labels")
  tab.type("Frozen on", typed)
  tab.reload()
  expect tab.value("Frozen on") == typed and other.value("Frozen on") == typed
  expect tab.texts(css(".frozen"))[0] == "Frozen on {shown}"
}

test "the date is today's until something is settled, and then stays, even after an undo" {
  tab = open_labels()
  wait(24h)
  tab.visit(each("/labels", "/swap"))
  settle(tab)
  for cook in ["Amara", "Ben"] { click_all(tab, ["Undo {cook}'s circle", "Undo the circle"]) }

  wait(24h)
  tab.visit("/labels")
  expect tab.value("Frozen on") == "2027-03-02"
}

test "printing saves the date that's on the labels, though midnight has passed since they opened" {
  tab = open_labels()
  wait(24h)
  tab.click(each("Print", "Print Ben's label"))
  tab.reload()
  expect tab.value("Frozen on") == "2027-03-01"
}

test "settling keeps a date that was chosen" {
  tab = open_labels()
  tab.type("Frozen on", "2027-01-09")
  tab.click("Swap")
  settle(tab)
  tab.click("Labels")
  expect tab.value("Frozen on") == "2027-01-09"
}

test "settling saves the date that's on show, or else the clock's at the yes" {
  (screen, saved) = each(("Labels", "2027-03-01"), ("Swap", "2027-03-03"))
  tab = open_sample()
  tab.click(screen)
  wait(24h)
  tab.click("Settle these trades")
  wait(24h)
  tab.click("Settle")
  tab.visit("/labels")
  expect tab.value("Frozen on") == saved
}

test "if another tab drops the date during the question, settling saves the one shown, or today's" {
  (typed, saved) = each(("2027-01-09", "2027-01-09"), ("", "2027-03-02"))
  tab = open_labels()
  tab.type("Frozen on", typed)
  tab.click("Settle these trades")
  save_text(tab, sample_with("[]"))
  wait(24h)
  tab.click("Settle")
  expect tab.value("Frozen on") == saved
}

test "a date can be typed a key at a time, and one part of it retyped" {
  tab = open_labels()
  tab.resize(1280, 900)
  tab.focus("Frozen on")
  for key in "0 1 0 9 2 0 2 8".words() { tab.press(key) }
  expect tab.value("Frozen on") == "2028-01-09"
  for key in "backspace 2 0 2 9".words() { tab.press(key) }
  tab.reload()
  expect tab.value("Frozen on") == "2029-01-09"
}

test "the labels follow an exclusion that's added after the replay" {
  tab = open_labels()
  tab.click("Cooks")
  tab.click("Edit Amara")
  exclude(tab, "Lentils")
  tab.click("Save")
  tab.click("Labels")
  expect tab.texts(css(".label h2"))[0] == "Chicken and leek pie"
}

test "only the labels are printed" {
  tab = open_labels()
  others = [
    css("h1"),
    css(".brand"),
    css(".unfinished"),
    css(".settling"),
    css(".slip:first-child .badge"),
  ]
  expect others.all(other => tab.is_visible(other))
  tab.set_printing(true)
  expect not others.any(other => tab.is_visible(other))
  expect tab.is_visible("For Grace")
}

test "one label is printed by itself, and then they all can be again" {
  tab = open_labels()
  tab.click("Print Grace's label")
  tab.set_printing(true)
  expect tab.texts(css(".taker")) == ["For Grace"] and not tab.is_visible("Close")
  expect tab.texts(css(".label h2")) == ["Pork and chive dumplings"]
  tab.set_printing(false)
  tab.click("Close")
  tab.set_printing(true)
  expect tab.texts(css(".taker")).size == 7
}

test "a label's picture stays beside a long dish name" {
  tab = open_sample()
  tab.click("Edit Dev")
  tab.type("Dish", "Grandmother's slow-cooked coconut dal with Kartoffelgemüseauflaufüberraschung")
  tab.click("Save")
  tab.click("The same dish")
  tab.click("Labels")
  for width in [360, 1280] {
    tab.resize(width, 900)
    for is_printing in [false, true] {
      tab.set_printing(is_printing)
      name = tab.bounding_box(css(".slip:first-child h2"))
      picture = tab.bounding_box(css(".slip:first-child header svg"))
      expect picture.x >= name.x + name.width and picture.y < name.y + name.height
    }
  }
}
