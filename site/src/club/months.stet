// This month's date, starting the next, and the months on file.
part of club

// Saves the date that the labels have, unless one is saved already.
pub fn Club.keep_date(edit self, frozen_on: time.Date?) {
  claim @frozen_on.has_kept(old @frozen_on, frozen_on)
  claim identical(self, Club { ..old self, frozen_on: @frozen_on })

  if @frozen_on == :unsaved { @frozen_on = FrozenOn.of(frozen_on) }
}

// The labels are filed. The cooks and their exclusions carry over, and nothing else about them
// does. Returns false if the club is no longer the one that was seen.
pub fn Club.start_next_month(edit self, seen: Club, today: time.Date?) -> Bool {
  claim result == (old self == seen)
  claim if not result { identical(self, old self) }

  // What's filed is the month that was seen.
  claim if result and Month.of(seen, Swap(seen), today) is some(month) {
    @past == old @past + [month]
  } else {
    @past == old @past
  }

  claim @has_members_of(old self)
  claim if result {
    every at, cook in @cooks {
      cook.name == old @cooks[at].name
        and cook.excluded == old @cooks[at].excluded
        and cook.dish is none
        and cook.ballot.wanted().is_empty()
        and cook.ballot.no_thanks.is_empty()
    }
  }

  claim if result { @settled.is_empty() and @frozen_on == :unsaved }

  if self != seen { return false }
  if Month.of(seen, Swap(seen), today) is some(month) { @past.push(month) }
  @settled.clear()
  @frozen_on = :unsaved
  for edit cook in @cooks { (cook.dish, cook.ballot) = (none, Ballot()) }
  true
}

// Returns false if the month that was seen is no longer at that position.
pub fn Club.delete_month(edit self, at: Size, seen: Month) -> Bool {
  claim result == ((old @past).get(at) == seen)
  claim @past == if result { (old @past)[..at] + (old @past)[at + 1..] } else { old @past }

  if @past.get(at) != seen { return false }
  _ = @past.remove(at)
  true
}
