// The second step: who has had their turn. It doesn't show how anyone ranked.
import avatar { Avatar }
import icons { Icon }
import locale
import ../club { Cook }
import ../notebook
import ../turn { Turn }
import ./frame { Frame, TooFewDishes }
import ./tub { hue }

view Turns() at "/rank" in Frame {
  live next = notebook.turns.first_where(turn => not turn.is_done())
  live done = notebook.entrants.size - notebook.turns.count(turn => not turn.is_done())
  live absent =
    notebook.club.cooks.filter(cook => not notebook.entrants.any(other => other.cook.id == cook.id))

  <title>"Rank · Freezer Meal Swap"</title>
  if notebook.entrants.size < 2 {
    <TooFewDishes/>
  } else {
    <header>
      <hgroup>
        <h1>
          if @next is some(turn) { "Pass it to {turn.cook.name}" } else { "Everyone has ranked" }
        </h1>
        <p>"{@done} of {notebook.entrants.size} cooks are ready."</p>
      </hgroup>
      if @next is some(turn) {
        <a class="button primary" href="/rank/{turn.cook.id}">
          "Start {turn.cook.name}'s turn"<Icon name={icons.arrow_right}/>
        </a>
      } else {
        <a class="button primary" href="/swap">
          "Find the circles"<Icon name={icons.arrow_right}/>
        </a>
      }
    </header>
    <ul class="tiles">
      for entrant in notebook.entrants key entrant.cook.id {
        <TurnCard
          cook={entrant.cook}
          turn={notebook.turns.first_where(turn => turn.cook.id == entrant.cook.id)}
        />
      }
    </ul>
    if not @absent.is_empty() {
      <p class="alert">
        "Sitting out, with no dish to trade: {locale.list(@absent.map(cook => cook.name))}."
      </p>
    }
    <p class="advice muted">
      "Rank the dishes as you really feel, since no other order can get you a better one."
    </p>
  }
}

// `turn` is none for a cook who's settled.
view TurnCard(cook: Cook, turn: Turn?) {
  live is_waiting = turn is some(open) and not open.is_done()
  live status = if turn is some(open) { progress(open) } else { "Settled" }
  live mark = if turn is none {
    icons.lock
  } else if @is_waiting {
    icons.chevron_right
  } else {
    icons.circle_check
  }

  <li class="tinted" style.--hue={hue(cook.id)}>
    <a
      class="turn paper"
      class.waiting={@is_waiting}
      href="/rank/{cook.id}"
      aria-label="{cook.name}: {@status}"
    >
      <Avatar class="face" name={cook.name}/>
      <div><h2>{cook.name}</h2><p>{@status}</p></div>
      <Icon class="mark" name={@mark}/>
    </a>
  </li>
}

fn progress(turn: Turn) -> Text {
  if turn.offered.is_empty() {
    if turn.hidden.is_empty() { return "No other dish is at the table" }
    return if notebook.club.settled.is_empty() {
      "Every dish is excluded"
    } else {
      "Every dish that's left is excluded"
    }
  }

  if turn.is_done() { return "Ready" }
  "{turn.unsorted().size.with_noun("dish", "dishes")} to sort"
}
