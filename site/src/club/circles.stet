// Keeping the circles that are settled, and undoing one.
part of club

pub fn Club.add_settled(edit self, circles: [List<Int>], frozen_on: time.Date?) {
  proved require every circle in circles { is_sound(circle, @cooks) }
  proved require are_apart(@settled + circles)
  claim @settled == old @settled + circles and @cooks == old @cooks
  claim @frozen_on.has_kept(old @frozen_on, frozen_on)

  @settled.extend(circles)
  @keep_date(frozen_on)
}

// Why a settled circle would be undone.
pub type Reason =
  | asked
  | removed(cook: Text)
  | withdrawn(cook: Text)
  | replaced(cook: Text)
  | ruled_out(taker: Text, dish: Text, clash: Clash)

// What the page asks about. A yes holds only for these very cooks, and this reason.
pub data Undoing { circle: List<Int>, names: List<Text>, reason: Reason }

// Every circle that was settled still is, unless undoing it was agreed to, and none is new.
spec fn Club.has_circles_of(self, earlier: Club, agreed: Undoing?) -> Bool {
  (every circle in earlier.settled { @settled.has(circle) or agreed?.circle == circle })
    and every circle in @settled { earlier.settled.has(circle) }
}

// This is none for a cook who isn't settled.
pub fn Club.undoing(self, id: Int, reason: Reason) -> Undoing? {
  claim (result is not none) == @is_settled(id)
  claim every circle in @settled { circle.has(id) == (result?.circle == circle) }
  claim if result is some(undoing) { undoing.reason == reason }

  circle = try @settled.first_where(circle => circle.has(id))
  names = circle.map(member => @cook(member)?.name else panic("a settled cook is in the club"))
  Undoing { circle, names, reason }
}

// Returns false if the circle is no longer as it was agreed to.
pub fn Club.undo(edit self, agreed: Undoing) -> Bool {
  claim @has_circles_of(old self, agreed) and @cooks == old @cooks
  claim if result {
    every id in agreed.circle { not @is_settled(id) }
  } else {
    identical(self, old self)
  }

  id = agreed.circle.first() else return false
  if @undoing(id, :asked) != agreed { return false }
  @release(id)
  true
}

spec fn Club.circles_without(self, id: Int) -> [List<Int>] {
  @settled.filter(circle => not circle.has(id))
}

// Sends this cook's whole circle back to the table.
fn Club.release(edit self, id: Int) {
  claim identical(self, Club { ..old self, settled: @settled })
  claim @settled == (old self).circles_without(id)

  @settled.retain(circle => not circle.has(id))
}
