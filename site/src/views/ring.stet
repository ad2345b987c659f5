// One scene of the replay, drawn as cooks round a table.
import unicode
import ../replay { Scene }
import ../seating { Point, plate_radius }
import ../swaps { Swap }
import ./tub { TubShape, hue }

pub view Ring(swap: Swap, scene: Scene) {
  live seats = swap.entrants.size
  live reach = seating.radius(@seats) + 90.0

  <svg
    class="ring"
    data-beat={scene.beat.name}
    viewBox="{-@reach} {-@reach} {2.0 * @reach} {2.0 * @reach}"
    role="img"
    aria-label="The cooks round a table. {scene.caption(swap).title}."
  >
    <circle class="table" r={seating.radius(@seats)}/>
    for seat, entrant in swap.entrants key entrant.cook.id {
      <g
        class="seat tinted"
        style.--hue={hue(entrant.cook.id)}
        data-standing={scene.standing(swap.outcome, seat).name}
      >
        if scene.target(swap.outcome, seat) is some(target) {
          <Pointing key={target} arrow={seating.arrow(seat, target, @seats)}/>
        }
        <Plate name={entrant.cook.name} at={seating.place(seat, @seats)}/>
      </g>
    }

    // The tubs come last, so that they slide over everything else.
    for dish, entrant in swap.entrants key entrant.cook.id {
      at = seating.place(scene.holder(swap.outcome, dish), @seats)
      <g
        class="tub"
        data-standing={scene.standing(swap.outcome, dish).name}
        style.translate="{at.x.round_to(1)}px {at.y.round_to(1)}px"
      >
        <title>{entrant.dish.name}</title>
        <TubShape picture={entrant.dish.picture} cook_id={entrant.cook.id}/>
      </g>
    }
  </svg>
}

view Plate(name: Str, at: Point) {
  <circle class="plate" cx={at.x} cy={at.y} r={plate_radius}/>
  <text
    class="name"
    x={at.x}
    y={if at.y < -1.0 { at.y - plate_radius - 12.0 } else { at.y + plate_radius + 25.0 }}
  >
    {unicode.truncate(name, 12)}
  </text>
}

view Pointing(arrow: seating.Arrow) {
  <g class="arrow">
    <path
      class="shaft"
      pathLength="1"
      d="M{pair(arrow.start)} C{pair(arrow.first_pull)} {pair(arrow.last_pull)} {pair(arrow.tip)}"
    />
    <path
      class="head"
      d="M8 0L-7 7.5V-7.5Z"
      transform="translate({pair(arrow.tip)}) rotate({arrow.heading()})"
    />
  </g>
}

fn pair(point: Point) -> Text { "{point.x.to_fixed(1)} {point.y.to_fixed(1)}" }
