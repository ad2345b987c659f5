// Changing who has ranked what.
part of club

// With no verdict, the dish goes back among those that are still to be sorted. A settled cook's
// ranking stays as it is.
pub fn Club.rank(edit self, id: Int, dish_id: Int, verdict: Verdict?, before: Int? = none) {
  claim @has_members_of(old self)
  claim every at, cook in @cooks { cook.has_card_of(old @cooks[at]) }
  claim every at, cook in @cooks {
    earlier = old @cooks[at].ballot
    if cook.id != id or @is_settled(id) {
      cook.ballot == earlier
    } else if verdict is some(column) {
      cook.ballot.has_placed(earlier, dish_id, column, before)
    } else {
      cook.ballot.has_unsorted(earlier, dish_id)
    }
  }

  if @is_settled(id) { return }
  at = @cooks.find_where(cook => cook.id == id) else return
  if verdict is some(column) {
    @cooks[at].ballot.place(dish_id, column, before)
  } else {
    @cooks[at].ballot.unsort(dish_id)
  }
}

fn Club.unsort_everywhere(edit self, dish_id: Int) {
  proved require not @is_settled(dish_id)
  claim identical(self, Club { ..old self, cooks: @cooks }) and @cooks.size == old @cooks.size
  claim every at, cook in @cooks {
    cook.has_card_of(old @cooks[at]) and cook.ballot.has_unsorted(old @cooks[at].ballot, dish_id)
  }

  for edit cook in @cooks { cook.ballot.unsort(dish_id) }
}

pub fn Club.is_ranked(self, dish_id: Int) -> Bool {
  claim result == any cook in @cooks {
    any verdict: Verdict { cook.ballot.column(verdict).has(dish_id) }
  }

  @cooks.any(cook => cook.ballot.verdict_on(dish_id) is not none)
}
