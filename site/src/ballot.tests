test "every loved dish comes before every liked one, and a refused one isn't wanted" {
  var ballot = Ballot()
  ballot.place(1, :like)
  ballot.place(2, :no_thanks)
  ballot.place(3, :love)
  ballot.place(4, :like)
  expect ballot.wanted() == [3, 1, 4]
}

test "a dish goes above the one that's named, or last if that's in another column" {
  var ballot = Ballot()
  for dish in 1..=3 { ballot.place(dish, :love) }
  ballot.place(3, :love, before: 2)
  expect ballot.love == [1, 3, 2]
  ballot.place(1, :like)
  ballot.place(4, :love, before: 1)
  expect ballot.love == [3, 2, 4] and ballot.like == [1]
  ballot.unsort(2)
  expect ballot.wanted() == [3, 4, 1]
}
