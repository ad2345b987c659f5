// One cook's turn, in which they drag the other dishes into columns.
import browser
import icons { Icon }
import extra/sortable
import ../ballot { Verdict }
import ../dish { Dish }
import ../notebook
import ../swaps { Entrant, Handout }
import ../turn { Turn }
import ./frame { Frame }
import ./tub { Tub }

view TurnScreen(id: Int) at "/rank/{id}" in Frame {
  // Only this cook's turn is worked out, so that a drop stays quick in a large club.
  live found = notebook.at_table
    .first_where(entrant => entrant.cook.id == id)
    .map(entrant => Turn(entrant.cook, notebook.at_table))

  if @found is some(turn) {
    <title>"{turn.cook.name}'s turn · Freezer Meal Swap"</title>
    <header>
      <hgroup>
        <h1>"{turn.cook.name}'s turn"</h1>
        <p>
          "Drag each dish into a column, with the best at the top. You'll only trade for one that you love or like."
        </p>
      </hgroup>
      <a class="button" class.primary={turn.is_done()} href="/rank">
        if turn.is_done() { <Icon name={icons.check}/>"Done" } else { "Finish later" }
      </a>
    </header>
    if not notebook.club.settled.is_empty() {
      <p class="alert">"Settled dishes have left the table, so they aren't offered here."</p>
    }
    <Board turn={turn}/>
    if not turn.hidden.is_empty() { <HiddenDishes turn={turn}/> }
  } else if notebook.swap.handouts().first_where(each => each.taker.id == id) is some(handout) {
    <SettledTurn handout={handout}/>
  } else {
    <title>"Rank · Freezer Meal Swap"</title>
    <div class="empty">
      <h1>"That cook isn't in this swap"</h1>
      <a class="button" href="/rank">"See whose turn it is"</a>
    </div>
  }
}

view SettledTurn(handout: Handout) {
  <title>"{handout.taker.name}'s turn · Freezer Meal Swap"</title>
  <header>
    <hgroup>
      <h1>"{handout.taker.name}'s turn"</h1>
      <p>"Your trade is settled, so your ranking can't be changed unless your circle is undone."</p>
    </hgroup>
    <a class="button primary" href="/rank"><Icon name={icons.check}/>"Done"</a>
  </header>
  <div class="taking paper">
    <Tub picture={handout.dish.picture} cook_id={handout.maker.id} size={88}/>
    <div>
      <small>"You're taking home"</small>
      <h2>{handout.dish.name}</h2>
      <p>"Made by {handout.maker.name}"</p>
      <p class="muted">{handout.dish.ingredients.join(", ")}</p>
    </div>
  </div>
}

// The first column has no verdict, and holds the dishes that are still to be sorted.
const columns: List<Verdict?> = [none, :love, :like, :no_thanks]

view Board(turn: Turn) {
  live lists = columns.map(column => if column is some(verdict) {
    turn.column(verdict)
  } else {
    turn.unsorted()
  })

  live board = sortable.board(
    @lists,
    entrant => entrant.cook.id,
    entrant => entrant.dish.name,
    on.move: notebook.rank(turn.cook.id, value.id, columns[value.to.list], before: value.before),
  )

  <div class="board">
    for at, column in columns key at {
      label = column?.label else "To sort"
      <section class="column" data-verdict={column?.name else "unsorted"}>
        <h2><Icon name={icon(column)}/>{label}<span class="count">{@lists[at].size}</span></h2>
        <p class="hint">{hint(column)}</p>
        <sortable.Column class="dishes" board={@board} index={at} label={label}>
          view row(entrant) { <DishCard turn={turn} entrant={entrant}/> }
        </sortable.Column>
      </section>
    }
  </div>
}

view DishCard(turn: Turn, entrant: Entrant) {
  <div class="card-face">
    <div class="title">
      <Tub picture={entrant.dish.picture} cook_id={entrant.cook.id} size={44}/>
      <div><h3>{entrant.dish.name}</h3><small>"by {entrant.cook.name}"</small></div>
      if turn.choice_number(entrant.cook.id) is some(number) {
        <span class="place" data-tip="Choice number {number}">{number}</span>
      }
    </div>
    <Ingredients key={entrant.dish.ingredients} dish={entrant.dish}/>
    if turn.cook.ballot.verdict_on(entrant.cook.id) is none {
      <div class="quick">
        for verdict in Verdict.all {
          <button
            class="ghost small"
            data-verdict={verdict.name}
            data-tip={verdict.label}
            aria-label="{verdict.label}: {entrant.dish.name}"
            on.click={notebook.rank(turn.cook.id, entrant.cook.id, verdict)}
          >
            <Icon name={icon(verdict)}/>
          </button>
        }
      </div>
    }
  </div>
}

// Three lines are shown, with a button for the rest if there's more.
view Ingredients(dish: Dish) {
  var is_whole = false
  var is_cut = false

  fn watch(element: HTMLElement) {
    ResizeObserver(_ => @is_cut = element.scroll_height > element.client_height).observe(element)
  }

  <p class="ingredients" class.short={not @is_whole} on.mount={watch(element)}>
    {dish.ingredients.join(", ")}
  </p>
  if @is_cut or @is_whole {
    words = if @is_whole { "Show less" } else { "Show all" }
    <button
      class="link more"
      aria-expanded={@is_whole}
      aria-label="{words}: {dish.name}"
      on.click={(@is_whole, @is_cut) = (not @is_whole, true)}
    >
      {words}
    </button>
  }
}

view HiddenDishes(turn: Turn) {
  <aside class="hidden-dishes">
    <h2><Icon name={icons.shield_check}/>"Left out for you"</h2>
    <ul>
      for hidden in turn.hidden key hidden.entrant.cook.id {
        <li>
          <b>{hidden.entrant.dish.name}</b>
          " lists “{hidden.clash.ingredient}”, and you exclude {hidden.clash.exclusion}."
        </li>
      }
    </ul>
  </aside>
}

table icon(column: Verdict?) -> icons.Drawing {
  none             => icons.inbox
  some(:love)      => icons.heart
  some(:like)      => icons.thumbs_up
  some(:no_thanks) => icons.ban
}

table hint(column: Verdict?) -> Str {
  none             => "Nothing is left to sort."
  some(:love)      => "The ones you're hoping for"
  some(:like)      => "You'd still trade for these"
  some(:no_thanks) => "You'd rather keep your own"
}
