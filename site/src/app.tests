import json
import test_tabs { css, open_tab, wait }
import ./club { Club, Profile }
import ./dish { Dish, Picture }
import ./helpers {
  click_all, open_club, open_sample, open_saved, open_settled, save_text, settle, start_next_month,
  storage_key,
}
import ./sample

with test_tabs

test "the sample club lists its cooks, and is still there after a reload" {
  tab = open_sample()
  tab.reload()
  expect tab.texts(css(".cook h2")) == ["Amara", "Ben", "Chloé", "Dev", "Esme", "Farid", "Grace"]
  expect tab.texts(css(".cook .dish"))[3] == "Coconut dal"
  expect tab.texts(css(".cook .excluded"))[2..4] == ["Eats everything", "Excludes meat, fish"]
  expect tab.is_visible("7 cooks, 7 batches to swap")
}

test "the example in README.md runs as it's shown" {
  tab = open_sample()
  click_all(tab, ["Take turns ranking", "Start Grace's turn"])
  expect tab.count(css(".board h3")) == 3
  click_all(tab, ["Love: Beef bourguignon", "No thanks: Coconut dal", "No thanks: Groundnut stew"])
  click_all(tab, ["Done", "Find the circles", "Skip to the end"])
  expect tab.texts(css(".circles li"))
    == ["Amara → Dev → Farid → Amara", "Ben → Grace → Chloé → Ben", "Esme kept their own"]
  click_all(tab, ["Make the labels", "Print"])
  expect tab.texts(css(".label :is(.taker, h2, .maker)")).chunks(3).map(label => label.join(", "))
    == [
      "For Amara, Coconut dal, Made by Dev",
      "For Ben, Pork and chive dumplings, Made by Grace",
      "For Chloé, Spinach lasagne, Made by Ben",
      "For Dev, Black bean enchiladas, Made by Farid",
      "For Esme, Chicken and leek pie, Your own batch",
      "For Farid, Groundnut stew, Made by Amara",
      "For Grace, Beef bourguignon, Made by Chloé",
    ]
}

test "an unknown address leads back to the start" {
  tab = open_tab("/nowhere")
  tab.click("Back to the cooks")
  expect tab.is_visible("Try a sample club")
}

const screens: List<Text> = ["/", "/rank", "/rank/1", "/swap", "/labels", "/past"]

// Each cook likes every dish but loves the next cook's, so they all trade in one circle.
fn big_club(cooks: Int) -> Club {
  var club = Club("A club with a name that's a good deal longer than it needs to be")
  for at in 0..cooks {
    ingredients = List.filled_by(15, line => "{at + line} cups of finely chopped carrots, washed")
    dish = Dish {
      name: "Kartoffelgemüseauflaufüberraschung {at}",
      picture: Picture.all[at % 13],
      ingredients,
    }

    club.add(Profile {
      name: "{at} Featherstonehaugh-Cholmondeley",
      excluded: ["vegan", "nuts", "celery"],
      dish,
    })
  }

  for id in 1..=cooks {
    for other in 1..=cooks {
      if other != id {
        club.rank(id, other, if other == id % cooks + 1 { :love } else { :like })
      }
    }
  }

  club
}

test "a saved cook whose own dish is now found to clash sits out, and no ranking is lost" {
  saved = json.encode(sample.club().saved()).replace("Sesame oil", "1 ball burrata")
  tab = open_saved(saved)
  tab.reload()
  expect tab.is_visible("7 cooks, 6 batches to swap")
  expect tab.is_visible("Sitting out, since this dish has “1 ball burrata” in it.")
  tab.click("Edit Grace")
  tab.type("Ingredients", "400 g ground pork")
  tab.click("Save")
  tab.visit("/rank/2")
  expect tab.texts(css("[data-verdict=love] h3")) == ["Groundnut stew", "Pork and chive dumplings"]
}

test "a club of thirty ranks and trades in one circle" {
  set_time_limit(120s)
  tab = open_club(big_club(30))
  tab.visit("/rank/1")
  tab.press_in("Move Kartoffelgemüseauflaufüberraschung 3", "space")
  tab.press("up")
  tab.press("space")
  expect tab.texts(css("[data-verdict=like] h3"))[0].ends_with(" 3")
  tab.click("Done")
  expect tab.is_visible("30 of 30 cooks are ready.")
  tab.click("Swap")
  tab.click("Skip to the end")
  expect tab.texts(css(".stats dd")) == ["30", "30", "0"]
  tab.click("Labels")
  expect tab.count(css(".label")) == 30
}

test "a club of thirty is settled, and its month filed" {
  set_time_limit(120s)
  tab = open_club(big_club(30))
  tab.click("Labels")
  settle(tab)
  expect tab.count(css(".slip .settled")) == 30
  start_next_month(tab)
  tab.visit("/past/1")
  expect tab.count(css(".label")) == 30
}

test "a gap in a circle of thirty is closed on a phone, and the reminder isn't printed" {
  set_time_limit(120s)
  tab = open_club(big_club(30))
  tab.resize(360, 740)
  tab.click("Labels")
  settle(tab)
  tab.click("Cooks")
  tab.click("Remove 0 Featherstonehaugh-Cholmondeley")
  expect not tab.overflows_horizontally(css("dialog"))
  expect tab.bounding_box(css("#gap-closing")).y > 0
  tab.click("Close the gap")
  tab.click("Labels")
  expect tab.count(css(".slip .settled")) == 29
  expect tab.texts(css(".label h2")).last() == "Kartoffelgemüseauflaufüberraschung 1"

  reminder = "The gap is closed. Print 29 Featherstonehaugh-Cholmondeley's label again."
  expect tab.is_visible(reminder)
  tab.set_printing(true)
  expect not tab.is_visible(reminder)
}

test "every screen fits a phone, even with long names" {
  tab = open_club(big_club(3))
  tab.resize(360, 740)
  for screen in screens {
    tab.visit(screen)
    if screen == "/swap" { tab.click("Skip to the end") }
    expect not tab.overflows_horizontally(css("html"))
  }
}

test "the settled screens and the past months fit a phone too" {
  set_time_limit(120s)
  tab = open_club(big_club(3))
  tab.resize(360, 740)
  tab.click("Labels")
  settle(tab)
  for screen in screens {
    tab.visit(screen)
    expect not tab.overflows_horizontally(css("html"))
  }

  start_next_month(tab)
  for screen in ["/past", "/past/1"] {
    tab.visit(screen)
    expect not tab.overflows_horizontally(css("html"))
  }
}

test "a question's title has room above its text, on a phone and a laptop" {
  set_time_limit(120s)
  tab = open_settled()
  tab.resize(each(360, 1280), 800)
  for controls in [
    "Club options, Start next month",
    "start your own club",
    "Remove Ben",
    "Remove Dev",
    "Labels, Undo Ben's circle",
  ] {
    click_all(tab, controls.split_text(", ").list())
    wait(1s)
    title = tab.bounding_box(css("dialog h2"))
    expect tab.bounding_box(css("dialog h2 + p")).y >= title.y + title.height + 8.0
    tab.press("escape")
  }
}

test "random use doesn't break any screen" {
  set_time_limit(5m)
  for screen in screens {
    tab = open_tab("/", browser: screen)
    tab.click("Try a sample club")
    tab.visit(screen)
    tab.run_random_steps(30)
  }
}

const unreadable = "The club that's saved in this browser can't be read."

test "a saved club that's been cut short isn't passed off as no club" {
  tab = open_tab("/")
  expect not tab.has_text(css("main"), unreadable)
  save_text(tab, json.encode(sample.club().saved()).first_bytes(500))
  tab.reload()
  expect tab.has_text(css("main"), unreadable)
}

test "every screen says so while the saved club can't be read, whatever is wrong with it" {
  saved = json.encode(sample.club().saved())
  damaged = each(
    Text("Dear diary"),
    saved.replace(`"id":2`, `"id":1`),
    saved.replace(`"love":[4,5]`, `"love":[4,3]`),
    saved.replace(`"curry"`, `"tagine"`),
  )

  tab = open_saved(damaged)
  for screen in screens {
    tab.visit(screen)
    expect tab.has_text(css("main"), unreadable)
  }

  tab.click("Cooks")
  tab.click("Try a sample club")
  expect not tab.has_text(css("main"), unreadable)
  expect tab.stored(:local, "{storage_key}.unread") == damaged
}
