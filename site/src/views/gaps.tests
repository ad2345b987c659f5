import test_tabs { BrowserTab, css, open_tab, wait }
import ../club { Club, Profile }
import ../dish { Dish }
import ../helpers {
  ask_about_next_month, batches, click_all, decline, exclude, open_club, open_file, open_sample,
  open_settled, question, sample_with, save_text, saved_text, settle, start_next_month,
}

with test_tabs

const no_gap = "The gap can't be closed"

const nothing_saved =
  "That circle or one of its cards has changed in another tab, so nothing was saved."

test "removing a settled cook can close the gap, and the smaller circle is filed" {
  tab = open_settled()
  tab.click("Remove Dev")
  expect question(tab).contains("Amara would take Farid's Black bean enchiladas.")
  expect not question(tab).contains(no_gap)
  tab.click("Close the gap")
  wait(1m)
  expect tab.has_text(css(".toast"), "Print Amara's label again.") and tab.count(css("dialog")) == 0

  tab.reload()
  expect batches(tab) == "enchiladas* pie* lasagne* bourguignon* stew* dumplings"
  tab.click("Swap")
  expect tab.texts(css(".settling .circle"))
    == ["Amara → Farid → Amara", "Ben → Esme → Chloé → Ben"]
  expect tab.texts(css(".caption h2")) == ["A circle of 2 is settled"]
  expect tab.texts(css(".caption li"))[0] == "Amara has settled on Farid's Black bean enchiladas."
  tab.click("Skip to the end")
  expect tab.texts(css("tbody tr > :nth-child(4)"))
    == ["No. 3", "No. 3", "No. 1", "No. 2", "No. 1", "Kept their own"]

  start_next_month(tab)
  tab.visit("/past/1")
  expect tab.texts(css(".taker")).size == 6 and tab.texts(css(".taker"))[0] == "For Amara"
  expect tab.texts(css(".label h2"))[0] == "Black bean enchiladas"
  expect tab.texts(css(".maker"))[0] == "Made by Farid"
}

const reminder = "The gap is closed. Print Amara's label again."

test "the notice to print a label again goes with its month" {
  tab = open_settled()
  click_all(tab, ["Remove Dev", "Close the gap"])
  expect tab.is_visible(reminder)
  if each(true, false) {
    start_next_month(tab)
  } else {
    click_all(tab, ["Club options", "Start a new club", "Erase this club"])
  }

  wait(1s)
  expect not tab.is_visible(reminder)
}

table Sequel    | ends_the_month: Bool {
  next_month    | true
  new_club      | true
  old_backup    | true
  same_backup   | true
  sample_club   | true
  declined      | false
  refused       | false
  edited        | false
  undone        | false
  other_screens | false
}

fn go_on(tab: BrowserTab, sequel: Sequel) {
  match sequel {
    :next_month => start_next_month(tab)
    :new_club => click_all(tab, ["start your own club", "Erase this club"])
    :old_backup | :same_backup => {
      backup = if sequel == :old_backup { sample_with("[[1,4,6]]") } else { saved_text(tab) }
      tab.click("Open a backup")
      open_file(tab, backup.bytes)
      tab.click("Replace the club")
    }
    :sample_club => {
      for cook in tab.texts(css(".cook h2")) { click_all(tab, ["Remove {cook}", "Remove"]) }
      tab.click("Try a sample club")
    }
    :declined => {
      ask_about_next_month(tab)
      tab.click("Cancel")
    }
    :refused => {
      ask_about_next_month(tab)
      save_text(tab, saved_text(tab).replace("Grace", "Gail"))
      tab.click("Clear the dishes")
    }
    :edited => sit_out(tab, "Grace")
    :undone => click_all(tab, ["Labels", "Undo Ben's circle", "Undo the circle"])
    :other_screens => click_all(tab, ["Labels", "Past months", "Cooks"])
  }
}

test "every such notice goes just when the month is cleared or the club replaced, in any tab" {
  sequel = each(Sequel.all)
  tab = open_settled()
  click_all(tab, ["Remove Dev", "Close the gap", "Remove Esme", "Close the gap"])
  if each(true, false) {
    go_on(tab, sequel)
  } else {
    tab.click("Past months")
    go_on(open_tab("/"), sequel)
  }

  wait(1m)
  expect tab.count(css(".toast")) == if sequel.ends_the_month { 0 } else { 2 }
}

test "a gap that's closed in a later club has its notice, until that's dismissed" {
  tab = open_settled()
  go_on(tab, :old_backup)
  click_all(tab, ["Remove Dev", "Close the gap"])
  wait(1h)
  expect tab.is_visible(reminder)
  tab.click(each("OK", "Dismiss"))
  wait(1s)
  expect not tab.is_visible(reminder)
}

test "closing the question about a removal saves nothing, and it can be asked again" {
  tab = open_settled()
  saved = saved_text(tab)
  tab.click("Remove Dev")
  decline(tab, "Cancel")
  expect tab.count(css("dialog")) == 0 and saved_text(tab) == saved
  tab.click("Remove Dev")
  expect tab.is_visible("Close the gap") and saved_text(tab) == saved
}

test "the question goes with its screen" {
  tab = open_settled()
  click_all(tab, ["Labels", "Cooks", "Remove Dev"])
  tab.back()
  tab.click("Cooks")
  expect tab.count(css("dialog")) == 0 and tab.is_visible("Remove Dev")
}

fn sit_out(tab: BrowserTab, cook: Str) {
  click_all(tab, ["Edit {cook}", "No dish this month", "Save"])
}

test "a cook with no dish this month can close the gap, and stays in the club" {
  tab = open_settled()
  tab.click("Edit Amara")
  tab.type("Name", "Amara O")
  exclude(tab, "celery")
  click_all(tab, ["No dish this month", "Save", "Close the gap"])
  expect tab.has_text(css(".toast"), "Print Farid's label again.") and tab.count(css("dialog")) == 0

  tab.reload()
  expect tab.texts(css(".cook:first-child :is(h2, .dish, .excluded)"))
    == ["Amara O", "No dish this month", "Excludes shellfish, celery"]
  expect batches(tab) == "pie* lasagne* enchiladas* bourguignon* dal* dumplings"
  expect tab.texts(css(".taker"))
    == ["For Ben", "For Chloé", "For Dev", "For Esme", "For Farid", "For Grace"]
}

test "closing the question leaves the form as typed, and the circle can still be undone" {
  tab = open_settled()
  saved = saved_text(tab)
  sit_out(tab, "Esme")
  expect question(tab).contains("Ben would take Chloé's Beef bourguignon.")
  decline(tab, "Keep editing")
  expect tab.count(css("dialog")) == 1 and tab.is_checked("No dish this month")
  expect saved_text(tab) == saved

  click_all(tab, ["Save", "Undo it and save"])
  expect batches(tab) == "dal* bourguignon lasagne enchiladas* stew* dumplings"
}

test "the other edits that undo a circle can't close a gap" {
  tab = open_settled()
  tab.click("Edit Dev")
  if each(true, false) {
    tab.click("It's a different dish, so have everyone rank it again")
  } else {
    exclude(tab, "cheddar")
  }

  tab.click("Save")
  expect tab.is_visible("Undo it and save")
  expect not tab.is_visible("Close the gap") and not question(tab).contains(no_gap)
}

test "the form stays open, and nothing is saved, if another tab changes what was asked about" {
  settled = sample_with("[[1,4,6],[2,5,3]]")
  changed = each(
    sample_with("[[2,5,3]]"),
    settled.replace("Black bean enchiladas", "Tacos"),
    settled.replace(`["shellfish"]`, `["cheddar"]`),
    settled.replace("Turmeric", "Saffron"),
  )

  tab = open_settled()
  sit_out(tab, "Dev")
  save_text(tab, changed)
  tab.click("Close the gap")
  expect tab.has_text(css(".toast"), nothing_saved) and saved_text(tab) == changed
  expect tab.count(css("dialog")) == 1 and tab.is_checked("No dish this month")
}

test "a name that's taken during the question is refused, whatever the answer" {
  first = open_settled()
  first.click("Edit Dev")
  first.type("Name", "Devi")
  click_all(first, ["No dish this month", "Save"])
  second = open_tab("/")
  second.click("Edit Grace")
  second.type("Name", "Devi")
  second.click("Save")
  saved = saved_text(second)

  first.click(each("Close the gap", "Undo it and save"))
  expect saved_text(first) == saved
  expect first.has_text(css("dialog .alert"), "Another cook has that name.")
  expect first.value("Name") == "Devi" and first.is_checked("No dish this month")
  expect first.count(css("dialog")) == 1 and first.count(css(".toast")) == 0
  expect first.is_focused("Name")
  expect batches(second) == "dal* pie* lasagne* enchiladas* bourguignon* stew* dumplings"
}

test "a circle of two can only be undone" {
  tab = open_settled()
  click_all(tab, ["Remove Dev", "Close the gap", "Remove Farid"])
  expect not tab.is_visible("Close the gap") and not question(tab).contains(no_gap)
  tab.click("Remove")
  expect batches(tab) == "stew pie* lasagne* bourguignon* dumplings"
}

test "nobody is offered a spare batch that they refused or can't eat" {
  tab = open_settled()
  cook = each("Ben", "Chloé", "Farid")
  if each(true, false) { tab.click("Remove {cook}") } else { sit_out(tab, cook) }
  expect not tab.is_visible("Close the gap") and question(tab).contains(no_gap)
}

test "nobody is removed if another tab has undone the circle" {
  first = open_settled()
  first.click("Remove Dev")
  second = open_tab("/labels")
  click_all(second, ["Undo Amara's circle", "Undo the circle"])
  saved = saved_text(second)
  first.click("Close the gap")
  expect first.has_text(css(".toast"), nothing_saved) and saved_text(first) == saved
  expect batches(first) == "dal pie* lasagne* enchiladas bourguignon* stew dumplings"
}

test "a removal asks again, and offers to close the gap, if another tab has settled the cook" {
  first = open_sample()
  first.click("Remove Dev")
  expect not first.is_visible("Close the gap")
  settle(open_tab("/labels"))
  saved = saved_text(first)
  first.click("Remove")
  expect saved_text(first) == saved
  first.click("Close the gap")
  expect not first.texts(css(".cook h2")).has("Dev")
  expect batches(first) == "enchiladas* pie* lasagne* bourguignon* stew* dumplings"
}

// Ann takes Bo's pie, Bo Cy's chili, Cy Di's curry and Di Ann's soup.
fn open_circle_of_four(cy_likes_soup: Bool = false) -> BrowserTab {
  var club = Club()
  for (name, dish) in [("Ann", "soup"), ("Bo", "pie"), ("Cy", "chili"), ("Di", "curry")] {
    club.add(Profile { name, dish: Dish { name: dish, ingredients: ["1 onion"] } })
  }

  for (id, dish_id) in [(1, 2), (1, 4), (1, 3), (2, 3), (3, 4), (4, 1)] {
    club.rank(id, dish_id, :love)
  }

  if cy_likes_soup { club.rank(3, 1, :like) }
  tab = open_club(club)
  tab.click("Labels")
  settle(tab)
  tab.click("Cooks")
  tab
}

test "the spare batch is passed along, though its taker ranked another higher" {
  (choice, left) = each(("Close the gap", "chili* curry* soup*"), ("Remove", "curry chili soup"))
  tab = open_circle_of_four()
  click_all(tab, ["Remove Bo", choice])
  expect batches(tab) == left
}

test "a second gap can be closed, and what's left undone" {
  tab = open_circle_of_four()
  click_all(tab, ["Remove Bo", "Close the gap", "Remove Cy"])
  expect question(tab).contains("Ann would take Di's curry.")
  tab.click("Close the gap")
  expect batches(tab) == "curry* soup*"
  click_all(tab, ["Undo Ann's circle", "Undo the circle"])
  expect batches(tab) == "curry soup"
}

test "of two tabs that each close a gap in one circle, the second saves nothing" {
  first = open_circle_of_four(cy_likes_soup: true)
  second = open_tab("/")
  first.click("Remove Bo")
  second.click("Remove Di")
  expect question(second).contains("Cy would take Ann's soup.")
  first.click("Close the gap")
  second.click("Close the gap")
  expect second.has_text(css(".toast"), nothing_saved)
  expect batches(second) == "chili* curry* soup*"
}
