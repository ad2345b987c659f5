// A month's labels, as they're printed and as they're filed.
import time
import ./club { Club }
import ./dish { Dish }
import ./swaps { Handout, Swap }

// "Frozen on" is today's date until one is saved. A blank one is printed as a line to write on.
pub type FrozenOn = unsaved | blank | day(time.Date)

pub fn FrozenOn.of(date: time.Date?) -> FrozenOn {
  if date is some(day) { :day(day) } else { :blank }
}

// Everywhere, `today` is the clock's date. A date that's called `frozen_on` is the one on the
// labels, and is none if it's blank.
pub fn FrozenOn.date(self, today: time.Date?) -> time.Date? {
  match self {
    :unsaved => today
    :blank => none
    :day(day) => day
  }
}

// It no longer follows the clock. It's the date that was saved already, or else the one given.
pub spec fn FrozenOn.has_kept(self, earlier: FrozenOn, frozen_on: time.Date?) -> Bool {
  every today: time.Date? {
    @date(today) == if earlier == :unsaved { frozen_on } else { earlier.date(today) }
  }
}

// A label has its own copy of all that it says, so that it can outlast its cooks.
pub data Label { taker_id: Int, taker: Text, maker_id: Int, maker: Text, dish: Dish }

pub fn Label.of(handout: Handout) -> Label {
  Label {
    taker_id: handout.taker.id,
    taker: handout.taker.name,
    maker_id: handout.maker.id,
    maker: handout.maker.name,
    dish: handout.dish,
  }
}

pub data Month { club_name: Text, frozen_on: time.Date?, labels: List<Label> }

// It takes two dishes to have labels.
pub fn Month.of(club: Club, swap: Swap, today: time.Date?) -> Month? {
  claim (result is none) == (swap.entrants.size < 2)
  claim if result is some(month) {
    month.frozen_on == club.frozen_on.date(today)
      and month.labels.size == swap.entrants.size
      and every seat, label in month.labels {
        from = swap.entrants[swap.outcome.takes[seat]]
        label.taker == swap.entrants[seat].cook.name
          and label.maker == from.cook.name
          and label.dish == from.dish
      }
  }

  if swap.entrants.size < 2 { return none }
  labels = swap.handouts().map(handout => Label.of(handout))
  Month { club_name: club.name, frozen_on: club.frozen_on.date(today), labels }
}
