import test_tabs { BrowserTab, css, open_tab, wait }
import ../helpers { exclude, fill_in, open_sample, open_settled, sample_with, saved_text }

with test_tabs

const stew = "Groundnut stew"
const beef = "Beef bourguignon"
const dal = "Coconut dal"

fn graces_turn() -> BrowserTab {
  tab = open_sample()
  tab.click("Take turns ranking")
  tab.click("Start Grace's turn")
  tab
}

fn column(tab: BrowserTab, name: Str) -> List<Text> {
  tab.texts(css("section[data-verdict={name}] h3"))
}

// Picks a dish up with the mouse, and holds it over the top of a column.
fn carry(tab: BrowserTab, dish: Str, to: Str) {
  tab.point_at(css(".board h3", text: dish), 10, 8)
  tab.pointer_down()
  for y in [30.0, 5.0] {
    tab.point_at(css("section[data-verdict={to}] ul"), 100, y)
    wait(300ms)
  }
}

test "excluded dishes are left out, with the reason" {
  tab = graces_turn()
  expect column(tab, "unsorted") == [stew, beef, dal]
  expect tab.texts(css(".hidden-dishes li")) == [
    "Spinach lasagne lists “500 g ricotta”, and you exclude dairy.",
    "Chicken and leek pie lists “200 ml cream”, and you exclude dairy.",
    "Black bean enchiladas lists “200 g cheddar”, and you exclude dairy.",
  ]
}

test "the buttons sort dishes, which are numbered through love and then like" {
  tab = graces_turn()
  tab.click("Like: {stew}")
  tab.click("No thanks: {beef}")
  tab.click("Finish later")
  expect tab.is_visible("6 of 7 cooks are ready.")
  tab.click("Grace: 1 dish to sort")
  tab.click("Love: {dal}")
  tab.reload()
  expect (column(tab, "love"), column(tab, "like"), column(tab, "no_thanks"))
    == ([dal], [stew], [beef])
  expect tab.texts(css(".place")) == ["1", "2"]
  expect tab.texts(css(".count")) == ["0", "1", "1", "1"]
  tab.click("Done")
  expect tab.is_visible("Everyone has ranked")
}

test "a dish lands where it's dragged, and stays put if the drag is called off" {
  tab = graces_turn()
  tab.resize(1280, 900)
  for dish in [stew, dal] {
    carry(tab, dish, "love")
    tab.pointer_up()
    wait(500ms)
  }

  expect column(tab, "love") == [dal, stew]

  carry(tab, dal, "no_thanks")
  tab.press("escape")
  tab.pointer_up()
  wait(500ms)
  expect column(tab, "love") == [dal, stew]

  carry(tab, dal, "unsorted")
  tab.pointer_up()
  wait(500ms)
  expect column(tab, "unsorted") == [beef, dal]
}

test "the keys move a dish too" {
  tab = graces_turn()
  tab.click("Like: {stew}")
  tab.click("Like: {dal}")
  tab.press_in("Move {dal}", "space")
  tab.press("up")
  tab.press("space")
  tab.reload()
  expect column(tab, "like") == [dal, stew]
}

test "a ranked dish is hidden by a later exclusion" {
  tab = open_sample()
  tab.click("Edit Chloé")
  exclude(tab, "lentils")
  tab.click("Save")
  tab.visit("/rank/3")
  expect column(tab, "love") == ["Spinach lasagne"]
  expect tab.texts(css(".place")) == ["1", "2", "3"]
}

test "a different dish goes back to everyone who can eat it" {
  tab = open_sample()
  tab.click("Edit Ben")
  tab.click("It's a different dish, so have everyone rank it again")
  fill_in(tab, "Ben", "Ham hock", "1 ham hock")
  tab.click("Rank")
  expect tab.texts(css(".turn p")) == [
    "1 dish to sort", "Ready", "1 dish to sort", "Ready", "1 dish to sort", "Ready",
    "4 dishes to sort",
  ]
  expect tab.texts(css("h1")) == ["Pass it to Amara"]
}

test "there's nothing to rank in an empty club" {
  tab = open_tab("/rank/1")
  tab.click("See whose turn it is")
  expect tab.is_visible("It takes two dishes to swap")
}

test "a pasta that's named by its shape is left out for a cook who excludes gluten" {
  tab = open_tab("/")
  tab.click("Add the first cook")
  fill_in(tab, "Ann", "Soup", "4 carrots")
  tab.click("Add a cook")
  fill_in(tab, "Bo", "Pasta bake", "1 lb rigatoni")
  tab.visit("/rank/1")
  tab.click("Love: Pasta bake")
  tab.visit("/rank/2")
  tab.click("Love: Soup")
  tab.click("Labels")
  expect tab.texts(css(".label h2")) == ["Pasta bake", "Soup"]

  tab.click("Cooks")
  tab.click("Edit Ann")
  exclude(tab, "gluten")
  tab.click("Save")
  tab.visit("/rank/1")
  expect column(tab, "love").is_empty()
  expect tab.texts(css(".hidden-dishes li"))
    == ["Pasta bake lists “1 lb rigatoni”, and you exclude gluten."]
  tab.click("Labels")
  expect tab.texts(css(".label h2")) == ["Soup", "Pasta bake"]
}

test "a settled cook's turn shows their dish, and nothing on it can be moved" {
  tab = open_settled()
  tab.click("Rank")
  expect tab.texts(css(".turn p"))
    == List<Text>.filled(6, "Settled") + ["No other dish is at the table"]
  expect tab.is_visible("7 of 7 cooks are ready.")
  tab.click("Ben: Settled")
  expect tab.texts(css(".taking h2")) == ["Chicken and leek pie"] and tab.is_visible("Made by Esme")
  expect tab.count(css("main :is(.board, button)")) == 0
  tab.visit("/rank/7")
  expect tab.texts(css(".count")) == ["0", "0", "0", "0"] and tab.count(css(".hidden-dishes")) == 0
}

test "a board offers only what's at the table, and keeps the rankings of what's settled" {
  tab = open_settled("[[1,4,6]]")
  tab.click("Rank")
  expect tab.texts(css(".turn p"))[6] == "1 dish to sort"
  tab.visit("/rank/3")
  expect column(tab, "love") == ["Spinach lasagne"]
  expect tab.texts(css(".place")) == ["1", "2"]
  tab.visit("/rank/7")
  expect column(tab, "unsorted") == [beef] and tab.count(css(".hidden-dishes li")) == 2
  tab.click("Love: {beef}")
  expect saved_text(tab) == sample_with("[[1,4,6]]").replace(`"love":[]`, `"love":[3]`)
}

test "a long recipe takes three lines of a card, until the rest is asked for" {
  tab = open_sample()
  tab.resize(1280, 900)
  tab.click("Edit Dev")
  fill_in(tab, "Dev", dal, "400 g red lentils, well rinsed\n".repeat(20))
  tab.click("Edit Amara")
  fill_in(tab, "Amara", stew, "1 yam")
  tab.visit("/rank/7")
  long = css(".ingredients", showing: "lentils")
  line = tab.bounding_box(css(".ingredients", text: "1 yam")).height
  expect (tab.bounding_box(long).height / line).round() == 3.0
  expect not tab.is_visible("Show all: {stew}")
  tab.click("Show all: {dal}")
  expect tab.bounding_box(long).height > 10.0 * line
  tab.click("Show less: {dal}")
  expect (tab.bounding_box(long).height / line).round() == 3.0
  expect column(tab, "unsorted") == [stew, beef, dal]
}
