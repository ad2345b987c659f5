// What one cook sees when it's their turn to rank.
import ./ballot { Verdict }
import ./club { Cook }
import ./dish { Clash, lists_none_of }
import ./swaps { Entrant }

pub data Hidden { entrant: Entrant, clash: Clash }

pub type Turn {
  pub readonly cook: Cook,
  pub readonly offered: List<Entrant>,
  pub readonly hidden: List<Hidden>,
}
  // A cook is never offered their own dish, or one that lists something they excluded.
  claim every entrant in @offered {
    entrant.cook.id != @cook.id and lists_none_of(entrant.dish, @cook.excluded)
  }

pub fn Turn.new(cook: Cook, entrants: [Entrant]) -> Turn {
  claim result.cook == cook
  claim every entrant in result.offered { entrants.has(entrant) }

  // Every other dish is offered.
  claim every entrant in entrants {
    if entrant.cook.id != cook.id and lists_none_of(entrant.dish, cook.excluded) {
      result.offered.has(entrant)
    }
  }

  var offered = List<Entrant>(), hidden = List<Hidden>()
  for entrant in entrants {
    if entrant.cook.id == cook.id { continue }
    if entrant.dish.clash(cook.excluded) is some(clash) {
      hidden.push(Hidden { entrant, clash })
    } else {
      offered.push(entrant)
    }
  }

  Turn { cook, offered, hidden }
}

pub fn Turn.unsorted(self) -> List<Entrant> {
  @offered.filter(entrant => @cook.ballot.verdict_on(entrant.cook.id) is none)
}

pub fn Turn.column(self, verdict: Verdict) -> List<Entrant> {
  order = @cook.ballot.column(verdict)
  @offered
    .filter(entrant => order.has(entrant.cook.id))
    .sorted_by(entrant => order.find(entrant.cook.id) else panic("it's in the column"))
}

// The dishes that the cook will point to, in order.
fn Turn.wishes(self) -> List<Entrant> { @column(:love) + @column(:like) }

pub fn Turn.is_done(self) -> Bool { @unsorted().is_empty() }

// Where a dish comes among the cook's wishes, counting from 1.
pub fn Turn.choice_number(self, dish_id: Int) -> Int? {
  at = try @wishes().find_where(wish => wish.cook.id == dish_id)
  at + 1
}
