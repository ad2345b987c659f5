import test_tabs { BrowserTab, css, open_tab, wait }
import ../helpers { open_sample, open_settled }

with test_tabs

const cooks: List<Text> = ["Amara", "Ben", "Chloé", "Dev", "Esme", "Farid", "Grace"]

fn open_replay() -> BrowserTab {
  tab = open_sample()
  tab.click("Swap")
  tab
}

fn numbers(tab: BrowserTab, selector: Str, attribute: Str) -> List<F64> {
  var text = tab.attribute(css(selector), attribute) else ""
  for mark in ["px", ";", "(", ")"] { text = text.replace(mark, " ") }
  text.words().list().filter_map(word => word.to_float())
}

// The name on the plate that's nearest to a point of the drawing.
fn cook_at(tab: BrowserTab, point: [F64]) -> Text {
  nearest = List.filled_by(cooks.size, seat => seat + 1).min_by(nth => {
    plate = ".seat:nth-of-type({nth}) .plate"
    (numbers(tab, plate, "cx")[0] - point[0]).hypot(numbers(tab, plate, "cy")[0] - point[1])
  }) else panic("there are plates")

  tab.texts(css(".seat:nth-of-type({nearest}) .name"))[0]
}

// Whose plate each cook's arrowhead is at, or a dash for a cook who has no arrow.
fn arrows(tab: BrowserTab) -> Text {
  List
    .filled_by(cooks.size, seat => {
      head = ".seat:nth-of-type({seat + 1}) .head"
      if tab.count(css(head)) == 0 { "-" } else { cook_at(tab, numbers(tab, head, "transform")) }
    })
    .join(" ")
}

// Whose plate each cook's tub is on.
fn tubs(tab: BrowserTab) -> Text {
  List
    .filled_by(cooks.size, dish => {
      cook_at(tab, numbers(tab, ".tub:nth-of-type({cooks.size + dish + 1})", "style"))
    })
    .join(" ")
}

test "the drawing shows who points where, and the tubs change plates circle by circle" {
  tab = open_replay()
  expect arrows(tab) == "Dev Amara Dev Farid Farid Amara Grace"
  tab.click("Next step")
  expect tab.texts(css("[data-standing=in_circle] .name")) == ["Amara", "Dev", "Farid"]
  expect tubs(tab) == cooks.join(" ")

  tab.click("Next step")
  expect tubs(tab) == "Farid Ben Chloé Amara Esme Dev Grace"
  expect tab.texts(css(".caption li")) == [
    "Amara takes Dev's Coconut dal.",
    "Dev takes Farid's Black bean enchiladas.",
    "Farid takes Amara's Groundnut stew.",
  ]

  tab.click("Next step")
  expect arrows(tab) == "- Grace Ben - Chloé - Grace"
  tab.click("Skip to the end")
  expect arrows(tab) == "- - - - - - -"
  expect tubs(tab) == "Farid Chloé Esme Amara Ben Dev Grace"
}

test "playing can be paused or stepped out of, and stops at the end" {
  tab = open_replay()
  expect tab.is_disabled("Previous step")
  tab.click("Play")
  wait(4s)
  tab.click("Pause")
  wait(1m)
  expect tab.texts(css(".step")) == ["Step 3 of 8"]

  tab.click("Play")
  tab.click("Previous step")
  wait(1m)
  expect tab.texts(css(".step")) == ["Step 3 of 8"]

  tab.click("Play")
  wait(1m)
  expect tab.texts(css(".step")) == ["Step 8 of 8"] and tab.is_disabled("Next step")
  tab.click("Replay")
  expect tab.texts(css(".step")) == ["Step 1 of 8"] and tab.is_visible("Pause")
}

test "the replay says who hasn't ranked, and starts over when they do so in another tab" {
  tab = open_replay()
  expect tab.has_text(css(".unfinished"), "Grace has dishes left to sort")
  tab.click("Play")
  wait(7s)

  other = open_tab("/rank/7")
  for dish in ["Beef bourguignon", "Coconut dal", "Groundnut stew"] { other.click("Love: {dish}") }
  wait(10s)
  expect tab.count(css(".unfinished")) == 0
  expect tab.texts(css(".step")) == ["Step 1 of 8"]
  tab.click("Skip to the end")
  expect tubs(tab) == "Farid Chloé Grace Amara Esme Dev Ben"
}

test "the results wait for the end of the replay, and give each cook's dish and choice" {
  tab = open_replay()
  expect not tab.is_visible("Who takes what")
  tab.click("Skip to the end")
  expect tab.is_visible("Who takes what")
  expect tab.texts(css(".stats dd")) == ["6", "3", "1"]
  expect tab.texts(css("td b")) == [
    "Coconut dal",
    "Chicken and leek pie",
    "Spinach lasagne",
    "Black bean enchiladas",
    "Beef bourguignon",
    "Groundnut stew",
    "Pork and chive dumplings",
  ]
  expect tab.texts(css("tbody tr > :nth-child(1)")) == cooks
  expect tab.texts(css("tbody tr > :nth-child(3)"))
    == ["Dev", "Esme", "Ben", "Farid", "Chloé", "Amara", "Grace"]
  expect tab.texts(css("tbody tr > :nth-child(4)"))
    == ["No. 1", "No. 3", "No. 2", "No. 1", "No. 2", "No. 1", "Kept their own"]
}

test "a circle that has traded is listed, and can be watched again" {
  tab = open_replay()
  tab.click("Skip to the end")
  expect tab.texts(css(".circles li"))
    == ["Amara → Dev → Farid → Amara", "Grace kept their own", "Ben → Esme → Chloé → Ben"]
  tab.click("Ben → Esme → Chloé → Ben")
  expect tab.texts(css("[data-standing=in_circle] .name")) == ["Ben", "Chloé", "Esme"]
  expect tab.count(css(".circles li")) == 2
}

test "the results show who's settled, and count settled dishes in everyone's choice" {
  tab = open_settled("[[1,4,6]]")
  tab.click("Swap")
  tab.click("Skip to the end")
  expect tab.texts(css("tbody tr > :nth-child(4)"))
    == ["No. 1", "No. 3", "No. 2", "No. 1", "No. 2", "No. 1", "Kept their own"]
  expect tab.texts(css("tbody tr > :nth-child(5)")) == [
    "Settled", "At the table", "At the table", "Settled", "At the table", "Settled", "At the table",
  ]
}

test "the replay shows a settled circle trade first, and then the table" {
  tab = open_settled("[[2,5,3]]")
  tab.click("Swap")
  expect tab.texts(css(".caption h2")) == ["A circle of 3 is settled"]
  expect tab.texts(css(".caption li"))[0] == "Ben has settled on Esme's Chicken and leek pie."
  expect arrows(tab) == "- Esme Ben - Chloé - -"
  tab.click("Next step")
  expect tab.texts(css(".caption h2")) == ["The settled circle trades"]
  expect tubs(tab) == "Amara Chloé Esme Dev Ben Farid Grace"
  tab.click("Next step")
  expect tab.texts(css(".caption h2")) == ["Everyone still at the table points to their favorite"]
  expect tab.count(css(".caption li")) == 4
  expect arrows(tab) == "Dev - - Farid - Amara Grace"
  tab.click("Skip to the end")
  expect tab.texts(css(".circles li"))
    == ["Ben → Esme → Chloé → Ben", "Amara → Dev → Farid → Amara", "Grace kept their own"]
}
