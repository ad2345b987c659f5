// How cooks get their ids.
part of club

// The counter of ids stops here. Only a hand-edited backup comes near it.
const counter_end = Int.max_value()

// No two cooks share an id, so a ranking can't be about the wrong dish.
fn has_good_ids(cooks: [Cook], next_id: Int) -> Bool {
  (cooks.all(cook => cook.id < next_id)) and every later in 0..cooks.size {
    every earlier in 0..later {
      cooks[earlier].id < cooks[later].id
        or (next_id == counter_end and cooks[earlier].id != cooks[later].id)
    }
  }
}

// An id that nobody has had, or once those have run out, the first that nobody has now.
fn Club.free_id(self) -> Int {
  claim result < counter_end and every cook in @cooks { cook.id != result }

  if @next_id < counter_end { return @next_id }
  taken = @cooks.map(cook => cook.id).sorted()
  var id = 1
  for at, other in taken {
    invariant id <= at + 1 and not taken[..at].has(id)

    if other == id { id += 1 }
  }

  id
}
