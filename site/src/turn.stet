// What one cook sees when it's their turn to rank.
import ./ballot { Verdict }
import ./club { Cook }
import ./dish { Clash, lists_none_of }
import ./swaps { Entrant }

pub data Hidden { entrant: Entrant, clash: Clash }

pub type Turn {
  pub readonly cook: Cook,
  pub readonly offered: List<Entrant>,
  pub readonly hidden: List<Hidden>,
}
  // A cook is never offered their own dish, or one that lists something they excluded.
  claim every entrant in @offered {
    entrant.cook.id != @cook.id and lists_none_of(entrant.dish, @cook.excluded)
  }

pub fn Turn.new(cook: Cook, entrants: [Entrant]) -> Turn {
  claim result.cook == cook
  claim every entrant in result.offered { entrants.has(entrant) }

  // Every other dish is offered.
  claim every entrant in entrants {
    if entrant.cook.id != cook.id and lists_none_of(entrant.dish, cook.excluded) {
      result.offered.has(entrant)
    }
  }

  // The rest are listed as hidden.
  claim every entrant in entrants {
    if entrant.cook.id != cook.id and not lists_none_of(entrant.dish, cook.excluded) {
      any each in result.hidden { each.entrant == entrant }
    }
  }

  var offered = List<Entrant>(), hidden = List<Hidden>()
  for entrant in entrants {
    if entrant.cook.id == cook.id { continue }
    if entrant.dish.clash(cook.excluded) is some(clash) {
      hidden.push(Hidden { entrant, clash })
    } else {
      offered.push(entrant)
    }
  }

  Turn { cook, offered, hidden }
}

pub fn Turn.unsorted(self) -> List<Entrant> {
  claim every entrant in result { @offered.has(entrant) }
  claim every entrant in @offered {
    result.has(entrant) == (@cook.ballot.verdict_on(entrant.cook.id) is none)
  }

  @offered.filter(entrant => @cook.ballot.verdict_on(entrant.cook.id) is none)
}

// The dishes are in the order that the swap goes by.
spec fn Turn.is_best_first(self, dishes: [Entrant]) -> Bool {
  every later in 0..dishes.size {
    every earlier in 0..later {
      @cook.ballot.place_of(dishes[earlier].cook.id) <= @cook.ballot.place_of(dishes[later].cook.id)
    }
  }
}

pub fn Turn.column(self, verdict: Verdict) -> List<Entrant> {
  claim every entrant in result { @offered.has(entrant) }
  claim every entrant in @offered {
    result.has(entrant) == (@cook.ballot.verdict_on(entrant.cook.id) == verdict)
  }

  claim verdict == :no_thanks or @is_best_first(result)

  order = @cook.ballot.column(verdict)
  @offered
    .filter(entrant => order.has(entrant.cook.id))
    .sorted_by(entrant => order.find(entrant.cook.id) else panic("it's in the column"))
}

// The dishes that the cook will point to, in order.
fn Turn.wishes(self) -> List<Entrant> {
  claim every entrant in result { @offered.has(entrant) }
  claim every entrant in @offered {
    result.has(entrant) == @cook.ballot.wanted().has(entrant.cook.id)
  }

  claim @is_best_first(result)

  @column(:love) + @column(:like)
}

pub fn Turn.is_done(self) -> Bool {
  claim result == every entrant in @offered { @cook.ballot.verdict_on(entrant.cook.id) is not none }

  @unsorted().is_empty()
}

// Where a dish comes among the cook's wishes, counting from 1.
pub fn Turn.choice_number(self, dish_id: Int) -> Int? {
  claim (result is none) == every wish in @wishes() { wish.cook.id != dish_id }
  claim if result is some(number) {
    @wishes().get(number - 1) is some(wish) and wish.cook.id == dish_id
  }

  at = try @wishes().find_where(wish => wish.cook.id == dish_id)
  at + 1
}
