// One cook's ranking. A dish is known by the id of the cook who brought it.
import json { Json }

pub table Verdict | label: Str {
  love            | "Love"
  like            | "Like"
  no_thanks       | "No thanks"
}

// Each column is in order, best first. A dish that's in none of them hasn't been sorted yet.
pub type Ballot {
  pub readonly love: List<Int>,
  pub readonly like: List<Int>,
  pub readonly no_thanks: List<Int>,
}
  // No dish is in two columns.
  // allow(slow-guard): A ballot has a few dozen dishes at most.
  claim every dish in @love { not @like.has(dish) and not @no_thanks.has(dish) }
  // allow(slow-guard): The same goes for this one.
  claim every dish in @like { not @no_thanks.has(dish) }

pub Ballot is Json

pub fn Ballot.new() -> Ballot { Ballot { love: [], like: [], no_thanks: [] } }

pub fn Ballot.column(self, verdict: Verdict) -> List<Int> {
  claim every dish: Int { result.has(dish) == (@verdict_on(dish) == verdict) }

  match verdict {
    :love => @love
    :like => @like
    :no_thanks => @no_thanks
  }
}

pub fn Ballot.verdict_on(self, dish: Int) -> Verdict? {
  claim (result == :love) == @love.has(dish)
  claim (result == :like) == @like.has(dish)
  claim (result == :no_thanks) == @no_thanks.has(dish)

  if @love.has(dish) { return :love }
  if @like.has(dish) { return :like }
  if @no_thanks.has(dish) { return :no_thanks }
  none
}

// Lower is better: down Love, and then down Like. Any other dish comes after those.
pub spec fn Ballot.place_of(self, dish: Int) -> Int {
  @love.find(dish) else (@love.size + (@like.find(dish) else @like.size))
}

pub spec fn Ballot.asks_for(self, dish: Int) -> Bool { @love.has(dish) or @like.has(dish) }

// The dishes that the cook would trade for, best first.
pub fn Ballot.wanted(self) -> List<Int> {
  claim every dish: Int { (result.find(dish) else result.size) == @place_of(dish) }
  claim every dish: Int { result.has(dish) == (@love.has(dish) or @like.has(dish)) }
  claim every dish in result { not @no_thanks.has(dish) }

  @love + @like
}

spec fn without(column: [Int], dish: Int) -> [Int] { column.filter(other => other != dish) }

// This is the earlier ballot with one dish taken out, and all the others where they were.
pub spec fn Ballot.has_unsorted(self, earlier: Ballot, dish: Int) -> Bool {
  every verdict: Verdict { @column(verdict) == without(earlier.column(verdict), dish) }
}

// This is the earlier ballot with one dish moved, and all the others in the order that they had.
pub spec fn Ballot.has_placed(
  self,
  earlier: Ballot,
  dish: Int,
  verdict: Verdict,
  before: Int?,
) -> Bool {
  every each: Verdict {
    others = without(earlier.column(each), dish)
    at = others.find_where(other => before == other) else others.size
    @column(each) == if each == verdict { others[..at] + [dish] + others[at..] } else { others }
  }
}

// Puts a dish just above `before`, or at the foot of the column if `before` isn't there.
pub fn Ballot.place(edit self, dish: Int, verdict: Verdict, before: Int? = none) {
  claim @has_placed(old self, dish, verdict, before)
  claim @verdict_on(dish) == verdict
  claim every other: Int {
    other == dish or @verdict_on(other) == (old self).verdict_on(other)
  }

  @unsort(dish)
  match verdict {
    :love => insert(edit @love, dish, before)
    :like => insert(edit @like, dish, before)
    :no_thanks => insert(edit @no_thanks, dish, before)
  }
}

pub fn Ballot.unsort(edit self, dish: Int) {
  claim @has_unsorted(old self, dish)
  claim @verdict_on(dish) is none
  claim every other: Int {
    other == dish or @verdict_on(other) == (old self).verdict_on(other)
  }

  @love.retain(other => other != dish)
  @like.retain(other => other != dish)
  @no_thanks.retain(other => other != dish)
}

fn insert(edit column: List<Int>, dish: Int, before: Int?) {
  claim every other: Int {
    column.has(other) == (other == dish or (old column).has(other))
  }

  column.insert(column.find_where(other => before == other) else column.size, dish)
}
