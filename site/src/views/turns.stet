// The second step: who has had their turn. It doesn't show how anyone ranked.
import avatar { Avatar }
import icons { Icon }
import locale
import ../notebook
import ../turn { Turn }
import ./frame { Frame, TooFewDishes }
import ./tub { hue }

view Turns() at "/rank" in Frame {
  live next = notebook.turns.first_where(turn => not turn.is_done())
  live done = notebook.turns.count(turn => turn.is_done())
  live absent =
    notebook.club.cooks.filter(cook => not notebook.turns.any(turn => turn.cook.id == cook.id))

  <title>"Rank · Freezer Meal Swap"</title>
  if notebook.turns.size < 2 {
    <TooFewDishes/>
  } else {
    <header>
      <hgroup>
        <h1>
          if @next is some(turn) { "Pass it to {turn.cook.name}" } else { "Everyone has ranked" }
        </h1>
        <p>"{@done} of {notebook.turns.size} cooks are ready."</p>
      </hgroup>
      if @next is some(turn) {
        <a class="button primary" href="/rank/{turn.cook.id}">
          "Start {turn.cook.name}'s turn"<Icon name={icons.arrow_right}/>
        </a>
      } else {
        <a class="button primary" href="/swap">
          "Find the circles"<Icon name={icons.arrow_right}/>
        </a>
      }
    </header>
    <ul class="tiles">
      for turn in notebook.turns key turn.cook.id { <TurnCard turn={turn}/> }
    </ul>
    if not @absent.is_empty() {
      <p class="alert">
        "Sitting out, with no dish to trade: {locale.list(@absent.map(cook => cook.name))}."
      </p>
    }
    <p class="advice muted">
      "Rank the dishes as you really feel, since no other order can get you a better one."
    </p>
  }
}

view TurnCard(turn: Turn) {
  <li class="tinted" style.--hue={hue(turn.cook.id)}>
    <a
      class="turn paper"
      class.waiting={not turn.is_done()}
      href="/rank/{turn.cook.id}"
      aria-label="{turn.cook.name}: {progress(turn)}"
    >
      <Avatar class="face" name={turn.cook.name}/>
      <div><h2>{turn.cook.name}</h2><p>{progress(turn)}</p></div>
      <Icon
        class="mark"
        name={if turn.is_done() { icons.circle_check } else { icons.chevron_right }}
      />
    </a>
  </li>
}

fn progress(turn: Turn) -> Text {
  if turn.offered.is_empty() { return "Every dish is excluded" }
  if turn.is_done() { return "Ready" }
  "{turn.unsorted().size.with_noun("dish", "dishes")} to sort"
}
