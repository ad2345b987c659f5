import ./club { Club }
import ./sample

test "the sample's replay goes circle by circle" {
  swap = Swap(sample.club())
  expect scenes(swap.outcome).map(scene => scene.caption(swap).title) == [
    "Everyone points to their favorite",
    "A circle of 3 closes",
    "The circle trades",
    "Those who missed out point again",
    "Grace keeps their own",
    "Those who missed out point again",
    "A circle of 3 closes",
    "The circle trades",
  ]
}

test "only those whose favorite has gone are said to point again" {
  swap = Swap(sample.club())
  expect Scene { circle: 1, beat: :pointing }.caption(swap).lines == [
    "Ben points to Grace's Pork and chive dumplings.",
    "Chloé points to Ben's Spinach lasagne.",
    "Esme points to Chloé's Beef bourguignon.",
  ]
  expect Scene { circle: 2, beat: :pointing }.caption(swap).lines
    == ["Ben points to Esme's Chicken and leek pie."]
}

test "a circle's captions say what each member wants, and then that they take it" {
  swap = Swap(sample.club())
  wants = [
    "Ben wants Esme's Chicken and leek pie.",
    "Esme wants Chloé's Beef bourguignon.",
    "Chloé wants Ben's Spinach lasagne.",
  ].map(line => Text(line))
  expect Scene { circle: 2, beat: :closed }.caption(swap).lines == wants
  expect Scene { circle: 2, beat: :traded }.caption(swap).lines
    == wants.map(line => line.replace("wants", "takes"))
  expect Scene { circle: 1, beat: :traded }.caption(swap).lines == [
    "Nothing that Grace asked for is on the table, so Grace takes home the Pork and chive dumplings.",
  ]
}

test "an empty club has no scenes" { expect scenes(Swap(Club()).outcome).is_empty() }

type Seat = Size where it < 5

test "each seat always has one tub, and ends with the one that it takes" (wishes: [List<Seat>; 5]) {
  outcome = trading.trade(wishes.map(list => list.map(seat => Size(seat))))
  all = scenes(outcome)
  for scene in all {
    expect List.filled_by(5, dish => Int(scene.holder(outcome, dish))).sorted() == [0, 1, 2, 3, 4]
  }

  last = all[all.size - 1]
  for seat, dish in outcome.takes {
    expect last.holder(outcome, dish) == seat and last.target(outcome, seat) is none
  }
}
