// One scene of the replay, drawn as cooks round a table.
import unicode
import ../replay { Scene }
import ../seating { Point, plate_radius }
import ../swaps { Swap }
import ./tub { TubShape, hue }

pub view Ring(swap: Swap, scene: Scene) {
  live seats = swap.entrants.size
  live reach = seating.radius(@seats) + seating.name_size(@seats) * 4.5

  <svg
    class="ring"
    class.over={scene.circles_done() == swap.outcome.circles.size}
    data-beat={scene.beat.name}
    viewBox="{-@reach} {-@reach} {2.0 * @reach} {2.0 * @reach}"
    role="img"
    aria-label="The cooks round a table. {scene.caption(swap).title}."
  >
    <circle class="table" r={seating.radius(@seats)}/>
    for seat, entrant in swap.entrants key entrant.cook.id {
      <g
        class="seat tinted"
        style.--hue={hue(entrant.cook.id)}
        data-standing={scene.standing(swap.outcome, seat).name}
      >
        if scene.target(swap.outcome, seat) is some(target) {
          <Pointing key={target} arrow={seating.arrow(seat, target, @seats)}/>
        }
        <Plate name={entrant.cook.name} seat={seat} seats={@seats}/>
      </g>
    }

    // The tubs come last, so that they slide over everything else.
    for dish, entrant in swap.entrants key entrant.cook.id {
      at = seating.place(scene.holder(swap.outcome, dish), @seats)
      <g
        class="tub"
        data-standing={scene.standing(swap.outcome, dish).name}
        style.translate="{at.x.round_to(1)}px {at.y.round_to(1)}px"
      >
        <title>{entrant.dish.name}</title>
        <TubShape picture={entrant.dish.picture} cook_id={entrant.cook.id}/>
      </g>
    }
  </svg>
}

view Plate(name: Str, seat: Size, seats: Size) {
  plate = seating.place(seat, seats)
  label = seating.name_place(seat, seats)

  <circle class="plate" cx={plate.x} cy={plate.y} r={plate_radius}/>
  <text class="name" x={label.x} y={label.y} font-size={seating.name_size(seats)}>
    {unicode.truncate(name, 11)}
  </text>
}

view Pointing(arrow: seating.Arrow) {
  <g class="arrow">
    <path
      class="shaft"
      pathLength="1"
      d="M{pair(arrow.start)} C{pair(arrow.first_pull)} {pair(arrow.last_pull)} {pair(arrow.tip)}"
    />
    <path
      class="head"
      d="M8 0L-7 7.5V-7.5Z"
      transform="translate({pair(arrow.tip)}) rotate({arrow.heading()})"
    />
  </g>
}

fn pair(point: Point) -> Text { "{point.x.to_fixed(1)} {point.y.to_fixed(1)}" }
