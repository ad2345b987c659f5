// The swap retold one scene at a time. It only reads what `trading` recorded, and decides nothing.
import ./swaps { Entrant, Swap, is_favorite_left }
import ./trading { Circle, Outcome }

pub type Beat = pointing | closed | traded

pub data Scene { circle: Size, beat: Beat }

spec fn Scene.is_before(self, other: Scene) -> Bool {
  @circle < other.circle or (@circle == other.circle and Int(@beat) < Int(other.beat))
}

// A scene is left out if it would look like the one before it.
pub fn scenes(outcome: Outcome) -> List<Scene> {
  // Every circle is seen to trade, and one of several cooks is picked out first.
  claim every number, circle in outcome.circles {
    result.has(Scene { circle: number, beat: :traded })
      and (circle.members.size <= 1 or result.has(Scene { circle: number, beat: :closed }))
  }

  // The replay only goes forward, and ends when the last circle has traded.
  claim every scene in result { scene.circle < outcome.circles.size }
  claim every at in 1..result.size { result[at - 1].is_before(result[at]) }
  claim if result.last() is some(scene) { scene.circles_done() == outcome.circles.size }

  var all = List<Scene>()
  for at, circle in outcome.circles {
    if not newly_pointing(outcome, at).is_empty() {
      all.push(Scene { circle: at, beat: :pointing })
    }

    if circle.members.size > 1 { all.push(Scene { circle: at, beat: :closed }) }
    all.push(Scene { circle: at, beat: :traded })
  }

  all
}

// The seats that have had to choose again since the last circle left. That's all who are at the
// table at first, and they wait until the settled circles have gone.
fn newly_pointing(outcome: Outcome, circle: Size) -> List<Size> {
  List<Size>.filled_by(outcome.takes.size, seat => seat).filter(seat => {
    if circle < outcome.settled { return false }
    if circle == outcome.settled { return not outcome.is_settled(seat) }
    before = outcome.circles[circle - 1].points_to[seat]
    outcome.circle_of[seat] >= circle and outcome.circles[circle].points_to[seat] != before
  })
}

// The position of the first scene that picks a circle out.
pub fn closing_of(all: [Scene], circle: Size) -> Size {
  all.find_where(scene => scene.circle == circle and scene.beat != :pointing)
    else panic("every circle trades")
}

pub type Standing = waiting | in_circle | gone

pub fn Scene.standing(self, outcome: Outcome, seat: Size) -> Standing {
  circle = outcome.circle_of[seat]
  if circle < @circle { return :gone }
  if circle == @circle and @beat != :pointing { :in_circle } else { :waiting }
}

// How many circles have traded by this scene.
pub fn Scene.circles_done(self) -> Size {
  if @beat == :traded { @circle + 1 } else { @circle }
}

// The seat that a dish is at, which is its maker's until their circle has traded.
pub fn Scene.holder(self, outcome: Outcome, dish: Size) -> Size {
  if outcome.circle_of[dish] >= @circles_done() { return dish }
  outcome.takes.find(dish) else panic("every dish is taken")
}

// The seat that a cook is pointing at, or none if they've traded. While a settled circle trades,
// nobody else points.
pub fn Scene.target(self, outcome: Outcome, seat: Size) -> Size? {
  if outcome.circle_of[seat] < @circles_done() { return none }
  if @circle < outcome.settled and outcome.circle_of[seat] != @circle { return none }
  outcome.circles[@circle].points_to[seat]
}

// What any scene says of one cook agrees with the swap, and with the cook's ranking.
pub proof fn shows_the_swap(swap: Swap, scene: Scene, seat: Size) {
  spec outcome = swap.outcome

  require scene.circle < outcome.circles.size and seat < swap.entrants.size

  spec is_member = outcome.circles[scene.circle].members.has(seat)
  spec has_gone = outcome.circle_of[seat] < scene.circle
  spec has_traded = has_gone or (is_member and scene.beat == :traded)

  // Just the circle's members are picked out.
  claim (scene.standing(outcome, seat) == :in_circle) == (is_member and scene.beat != :pointing)
  claim (scene.standing(outcome, seat) == :gone) == has_gone

  // The settled circles trade first. Then a cook at the table points to their favorite until they
  // trade. In any circle, a cook points to the dish that they take.
  spec is_waiting = scene.circle < outcome.settled and not is_member
  claim if outcome.is_settled(seat) and scene.circle >= outcome.settled { has_gone }
  claim (scene.target(outcome, seat) is none) == (has_traded or is_waiting)
  claim if scene.target(outcome, seat) is some(target) {
    (outcome.is_settled(seat)
        or is_favorite_left(swap.entrants, outcome.circle_of, scene.circle, seat, target))
      and (not is_member or target == outcome.takes[seat])
  }

  // They hold their own tub until then, and afterward the one that they take home.
  claim scene.holder(outcome, if has_traded { outcome.takes[seat] } else { seat }) == seat
}

pub data Caption { title: Text, lines: List<Text> }

pub fn Scene.caption(self, swap: Swap) -> Caption {
  circle = swap.outcome.circles[@circle]
  is_settled = @circle < swap.outcome.settled
  match @beat {
    :pointing => Caption {
      title: if @circle == 0 {
        "Everyone points to their favorite"
      } else if @circle == swap.outcome.settled {
        "Everyone still at the table points to their favorite"
      } else {
        "Those who missed out point again"
      },
      lines: newly_pointing(swap.outcome, @circle)
        .map(seat => sentence(swap, seat, "points to", circle.points_to[seat])),
    }
    :closed if is_settled => Caption {
      title: "A circle of {circle.members.size} is settled",
      lines: circle.members.map(
        seat => sentence(swap, seat, "has settled on", circle.points_to[seat])
      ),
    }
    :closed => Caption {
      title: "A circle of {circle.members.size} closes",
      lines: circle.members.map(seat => sentence(swap, seat, "wants", circle.points_to[seat])),
    }
    :traded if circle.members.size == 1 => keeping(swap.entrants[circle.members[0]])
    :traded => Caption {
      title: if is_settled { "The settled circle trades" } else { "The circle trades" },
      lines: circle.members.map(seat => sentence(swap, seat, "takes", swap.outcome.takes[seat])),
    }
  }
}

pub fn summary(swap: Swap, circle: Circle) -> Text {
  names = circle.members.map(seat => swap.entrants[seat].cook.name)
  if names.size == 1 { "{names[0]} kept their own" } else { "{names.join(" → ")} → {names[0]}" }
}

fn sentence(swap: Swap, seat: Size, verb: Str, dish: Size) -> Text {
  maker = swap.entrants[dish]
  what = if dish == seat { "their own dish" } else { "{maker.cook.name}'s {maker.dish.name}" }
  "{swap.entrants[seat].cook.name} {verb} {what}."
}

// This doesn't say who refused what, since the whole club is watching.
fn keeping(entrant: Entrant) -> Caption {
  name = entrant.cook.name
  Caption {
    title: "{name} keeps their own",
    lines: [
      "Nothing that {name} asked for is on the table, so {name} takes home the {entrant.dish.name}.",
    ],
  }
}
