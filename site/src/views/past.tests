import test_tabs { BrowserTab, css, open_tab, wait }
import time
import ../club { Club, Profile }
import ../dish { Dish }
import ../helpers {
  ask_about_next_month, click_all, exclude, fill_in, open_club, open_file, open_sample,
  open_settled, question, sample_with, save_text, saved_text, start_next_month,
}

with test_tabs

fn months(tab: BrowserTab) -> List<Text> {
  tab.click("Past months")
  tab.texts(css(".month h2"))
}

fn bring_dishes(tab: BrowserTab, cooks: [Str]) {
  tab.click("Cooks")
  for cook in cooks {
    tab.click("Add {cook}'s dish")
    fill_in(tab, cook, "{cook}'s soup", "4 carrots")
  }
}

test "a month is filed as it stood, and outlasts changes to the club and a backup" {
  tab = open_settled()
  tab.click("Labels")
  tab.type("Frozen on", "2027-01-09")
  tab.reload()
  labels = tab.texts(css(".label"))
  expect start_next_month(tab)
    .ends_with("The labels are filed first, under Past months, as frozen on January 9, 2027.")
  tab.click("Remove Dev")
  tab.click("Remove")
  tab.click("Edit Ben")
  tab.click("No dish this month")
  exclude(tab, "leeks")
  tab.click("Save")
  tab.click("Download a backup")
  phone = open_tab("/", browser: "phone")
  open_file(phone, tab.downloads()[0].body)

  for each_tab in [tab, phone] {
    expect start_next_month(each_tab).ends_with("There are no labels to file.")
    expect months(each_tab) == ["January 9, 2027"]
    each_tab.click("January 9, 2027")
    expect each_tab.texts(css(".label")) == labels
    expect each_tab.texts(css(".frozen")) == List.filled(7, "Frozen on Jan 9, 2027")
    expect each_tab.texts(css(".label h2"))[..2] == ["Coconut dal", "Chicken and leek pie"]
    expect each_tab.texts(css(".maker"))[0] == "Made by Dev"
    expect each_tab.texts(css(".method"))[0].starts_with("Fry the onions")
  }
}

test "trades that aren't settled are filed after a warning, under today's date" {
  tab = open_sample()
  expect start_next_month(tab)
    .ends_with("Some trades aren't settled, and will be filed as they stand.")
  wait(48h)
  expect months(tab) == ["March 1, 2027"]
}

test "the date that was printed is the one that's named and filed" {
  (button, short, long) = each(
    ("Print", "Mar 1", "March 1"),
    ("Print Ben's label", "Mar 1", "March 1"),
    ("Labels", "Mar 31", "March 31"),
  )

  tab = open_sample()
  tab.click("Labels")
  tab.click(button)
  wait(24h * 30)
  tab.reload()
  expect tab.texts(css(".frozen")) == List.filled(7, "Frozen on {short}, 2027")
  expect tab.count(css(".settled")) == 0
  expect start_next_month(tab).contains("{long}, 2027")
  expect months(tab) == ["{long}, 2027"]
}

type Step = nothing | look | print_sheet | print_one | print_past_month | type_date | clear_date

// Ann and Ben have a soup each, and one month is on file.
fn open_second_month() -> BrowserTab {
  var club = Club()
  for name in ["Ann", "Ben"] { club.add(Profile { name, dish: soup }) }

  _ = club.start_next_month(copy club, time.Date.parse("2027-02-01"))
  for cook in copy club.cooks { club.save(cook, Profile { name: cook.name, dish: soup }) }

  open_club(club)
}

const soup = Dish { name: "Soup", ingredients: ["1 onion"] }

fn take_step(tab: BrowserTab, step: Step) {
  match step {
    :nothing => {}
    :look => tab.click("Labels")
    :print_sheet => click_all(tab, ["Labels", "Print"])
    :print_one => click_all(tab, ["Labels", "Print Ben's label", "Close"])
    :print_past_month => {
      click_all(tab, ["Past months", "February 1, 2027", "Print"])
      click_all(tab, ["Print Ben's label", "Print it again", "Close"])
    }
    :type_date | :clear_date => {
      tab.click("Labels")
      tab.type("Frozen on", if step == :type_date { "2027-03-20" } else { "" })
    }
  }

  tab.click("Cooks")
}

test "after any two days, a month is named and filed by the date first printed or last typed" {
  steps = [each(Step.all), each(Step.all)]
  tab = open_second_month()
  var kept: Text? = none
  for at, step in steps {
    take_step(tab, step)
    match step {
      :print_sheet | :print_one => kept = kept else "March {at + 1}, 2027"
      :type_date => kept = "March 20, 2027"
      :clear_date => kept = "Undated month"
      else => {}
    }

    wait(24h)
  }

  // The question is left open overnight.
  asked = ask_about_next_month(tab)
  wait(24h)
  tab.click("Clear the dishes")
  title = kept else "March 3, 2027"
  expect months(tab) == [title, "February 1, 2027"]
  expect asked.ends_with(if title == "Undated month" { "with no date." } else { "on {title}." })
}

test "a new month has nothing settled and no saved date, and one dish makes no labels to file" {
  tab = open_settled()
  tab.click("Labels")
  tab.type("Frozen on", "")
  start_next_month(tab)
  bring_dishes(tab, ["Amara"])
  start_next_month(tab)
  bring_dishes(tab, ["Amara", "Dev", "Farid"])
  tab.click("Labels")
  expect tab.value("Frozen on") == "2027-03-01" and tab.count(css(".settled")) == 0
  expect months(tab) == ["Undated month"]
}

const nothing_cleared = "The club has changed in another tab, so nothing was cleared or filed."

test "a yes doesn't erase a recipe of the month that another tab has started" {
  first = open_settled()
  ask_about_next_month(first)
  second = open_tab("/")
  start_next_month(second)
  second.click("Add Ben's dish")
  fill_in(second, "Ben", "Soup", "1 onion")
  first.click("Clear the dishes")
  expect first.texts(css(".cook .ingredients")) == ["1 onion"]
  expect first.has_text(css(".toast"), nothing_cleared)
  expect months(first).size == 1 and first.is_visible("7 labels")
}

test "a yes files and clears nothing after any change to the saved club, and can be given again" {
  (was, now) = each(
    ("The Sample Supper Club", "Ladle Society"),
    ("Grace", "Gail"),
    ("Sesame oil", "Chili oil"),
    (`["dairy"]`, `["celery"]`),
    (`"no_thanks":[3]`, `"no_thanks":[]`),
    ("[[1,4,6],[2,5,3]]", "[[1,4,6]]"),
    (`"unsaved"`, `"blank"`),
    (`"past":[]`, `"past":[{"club_name":"x","labels":[]}]`),
  )

  tab = open_settled()
  ask_about_next_month(tab)
  changed = sample_with("[[1,4,6],[2,5,3]]").replace(was, now)
  save_text(tab, changed)
  tab.click("Clear the dishes")
  expect saved_text(tab) == changed and tab.has_text(css(".toast"), nothing_cleared)
  start_next_month(tab)
  expect tab.is_visible("7 cooks, 0 batches to swap")
}

test "printing in another tab stops a yes only when it saves the date" {
  first = open_sample()
  second = open_tab("/labels")
  ask_about_next_month(first)
  second.click("Print")
  saved = saved_text(second)
  first.click("Clear the dishes")
  expect first.has_text(css(".toast"), nothing_cleared) and saved_text(first) == saved

  ask_about_next_month(first)
  second.click("Print")
  expect saved_text(second) == saved
  first.click("Clear the dishes")
  expect months(first) == ["March 1, 2027"] and first.is_visible("7 labels")
}

test "a yes doesn't save over a club that has become unreadable" {
  tab = open_settled()
  ask_about_next_month(tab)
  save_text(tab, "Dear diary")
  tab.click("Clear the dishes")
  expect saved_text(tab) == "Dear diary" and tab.has_text(css(".toast"), nothing_cleared)
}

// The second month has the earlier date.
fn two_months() -> BrowserTab {
  tab = open_sample()
  start_next_month(tab)
  bring_dishes(tab, ["Amara", "Dev"])
  tab.click("Labels")
  tab.type("Frozen on", "2027-01-09")
  start_next_month(tab)
  tab
}

test "the last month to be filed is listed first, and one is deleted only after a yes" {
  tab = two_months()
  expect months(tab) == ["January 9, 2027", "March 1, 2027"]
  tab.click("Delete March 1, 2027")
  tab.click("Cancel")
  expect months(tab).size == 2
  tab.click("Delete March 1, 2027")
  tab.click("Delete")
  tab.reload()
  expect months(tab) == ["January 9, 2027"]
  for address in ["/past/0", "/past/2"] {
    tab.visit(address)
    expect tab.is_visible("That month isn't on file")
  }
}

test "two tabs that delete one month don't delete two" {
  first = two_months()
  second = open_tab("/past")
  first.click("Past months")
  for tab in [first, second] { tab.click("Delete March 1, 2027") }
  for tab in [first, second] { tab.click("Delete") }
  expect second.has_text(css(".toast"), "none was deleted")
  expect months(first) == ["January 9, 2027"]
}

test "only a past month's labels are printed, with the name that the club had" {
  tab = open_sample()
  start_next_month(tab)
  tab.click("Club options")
  tab.click("Name the club")
  tab.type("Club name", "Ladle Society")
  tab.click("Save")
  tab.visit("/past/1")
  expect tab.texts(css(".label footer span"))[0] == "The Sample Supper Club"
  expect tab.is_visible("Print")
  tab.set_printing(true)
  expect tab.is_visible("For Grace") and not tab.is_visible("Print")
}

test "a new club has no past months" {
  tab = open_sample()
  start_next_month(tab)
  tab.click("start your own club")
  tab.click("Erase this club")
  expect months(tab).is_empty()
}

test "past months outlast the last cook, and aren't replaced without a question" {
  tab = open_sample()
  backup = saved_text(tab)
  start_next_month(tab)
  for cook in ["Amara", "Ben", "Chloé", "Dev", "Esme", "Farid", "Grace"] {
    click_all(tab, ["Remove {cook}", "Remove"])
  }

  expect tab.is_visible("Download a backup")
  open_file(tab, backup.bytes)
  expect question(tab).ends_with("with any past months.")
  tab.click("Cancel")
  tab.click("Try a sample club")
  expect tab.count(css(".cook")) == 7 and months(tab) == ["March 1, 2027"]
}
