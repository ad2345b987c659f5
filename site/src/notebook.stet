// The club as it's saved in this browser. Other files change it only by calling the functions here.
import storage
import ./club { Club }
import ./swap { Swap }

live store = storage.slot("freezer-meal-swap", Club())

pub live club = @store.value

// The swap is never saved. It's worked out from the rankings, so it can't be out of date.
pub live swap = Swap(@club)

pub fn replace_club(other: Club) { @store.set(other) }
