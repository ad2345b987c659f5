import json
import ./club { Club, Leaving, Profile, SavedClub }
import ./helpers { sample_with }
import ./sample
import ./swaps { Swap }

fn read(text: Str) -> Club { json.decode<SavedClub>(text).open() }

fn makers(club: Club) -> Text {
  Swap(club).handouts().map(handout => handout.maker.name).join(" ")
}

test "a club that was saved before there was settling opens with nothing settled" {
  club = read(
    `{"name":"x","cooks":[{"id":1,"name":"Ada","excluded":[],"ballot":{"love":[],"like":[],"no_thanks":[]}}],"next_id":2}`
  )
  expect club.cooks.size == 1 and club.settled.is_empty()
}

test "a settled circle trades as it was agreed, though its cooks could do better" {
  club = read(sample_with("[[1,2]]"))
  expect makers(club) == "Ben Amara Chloé Dev Farid Esme Grace"
  expect Swap(club).handouts().map(handout => handout.is_settled)
    == [true, true, false, false, false, false, false]
}

test "a saved circle that breaks a rule is undone, and the others stay" {
  broken = each(
    // It isn't a circle of this club's cooks.
    "[]",
    "[7]",
    "[2,5,3,2,5,3]",
    "[2,5,99]",
    "[2,5]",  // Esme refused the lasagne.
    "[2,7]",  // Grace hasn't sorted it.
  )

  expect read(sample_with("[{broken},[1,4,6]]")).settled == [[1, 4, 6]]
  expect read(sample_with("[{broken},[2,5,3]]")).settled == [[2, 5, 3]]
}

test "of two saved circles that share a cook, the first stays" {
  expect read(sample_with("[[1,4,6],[1,2],[4,6,1]]")).settled == [[1, 4, 6]]
}

test "a saved circle is undone if one of its cooks can't eat what they take, or has to sit out" {
  text = sample_with("[[1,4,6],[2,5,3]]").replace(`["cilantro"]`, each(`["leeks"]`, `["nutmeg"]`))
  expect read(text).settled == [[1, 4, 6]]
}

test "a settled cook's ranking can't be changed, and the others' can" {
  var club = read(sample_with("[[1,4,6]]"))
  before = copy club
  club.rank(1, 4, :no_thanks)
  club.rank(1, 2, none)
  expect club == before
  club.rank(7, 3, :love)
  expect makers(club) == "Dev Grace Ben Farid Esme Amara Chloé"
}

test "whatever circles a file has, it opens, and then reads back the same" (drawn: List<List<u8>>) {
  circles = drawn.map(circle => circle.map(id => Int(id) % 9))
  club = read(sample_with(json.encode(circles)))
  expect club.cooks == sample.club().cooks and Swap(club).handouts().size == 7
  expect read(json.encode(club.saved())) == club
}

test "a gap is closed wherever the leaver stands in their circle" {
  (circle, left) = each(("[1,4,6]", [1, 6]), ("[4,6,1]", [6, 1]), ("[6,1,4]", [6, 1]))
  var club = read(sample_with("[{circle},[2,5,3]]"))
  gap = club.gap_left_by(4) else panic("Amara likes the enchiladas")
  expect (gap.taker, gap.maker, gap.dish) == ("Amara", "Farid", "Black bean enchiladas")
  expect club.close_gap(copy club.cooks[3], :removed, gap)
  expect club.settled[0] == left and club.settled[1..] == [[2, 5, 3]]
  expect makers(club) == "Farid Esme Ben Chloé Amara Grace"
  expect club.cooks[0].ballot.wanted() == [5, 2, 6]
}

test "there's no gap to close at the table, or in a circle of two" {
  club = read(sample_with("[[1,2]]"))
  expect club.gap_left_by(each(1, 2, 4, 7, 99)) is none
}

test "a gap isn't closed with a batch that its taker refused, hasn't sorted or can't eat" {
  var club = read(sample_with("[[1,4,6],[2,5,3]]"))
  expect club.gap_left_by(2) is none  // Chloé refused the pie.
  expect club.gap_left_by(6) is none  // Dev hasn't sorted the stew, which has meat in it.
  unsorted = sample_with("[[1,4,6]]").replace(`"like":[2,6]`, `"like":[2]`)
  expect read(unsorted).gap_left_by(4) is none

  // Amara likes the enchiladas, but excludes their cheese once she's settled on the dal.
  gap = club.gap_left_by(4) else panic("Amara likes the enchiladas")
  amara = copy club.cooks[0]
  club.save(amara, Profile { name: "Amara", excluded: ["cheddar"], dish: amara.dish })
  before = copy club
  expect club.gap_left_by(4) is none
  expect not club.close_gap(copy club.cooks[3], :removed, gap) and club == before
}

test "a gap isn't closed once what the question named has changed" {
  text = sample_with("[[1,4,6]]")
  asked = read(text)
  gap = asked.gap_left_by(4) else panic("Amara likes the enchiladas")
  (was, now) = each(
    ("[[1,4,6]]", "[]"),
    ("[[1,4,6]]", "[[4,6]]"),
    ("Amara", "Ama"),
    ("Farid", "Fred"),
    ("Black bean enchiladas", "Tacos"),
    ("Coconut dal", "Dhal"),
  )

  changed = read(text.replace(was, now))
  var club = copy changed
  leaving = each(Leaving.removed, Leaving.sitting_out("Dev", []))
  expect not club.close_gap(asked.cooks[3], leaving, gap) and club == changed
}
