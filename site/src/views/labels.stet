// The last step: a label for each batch, with its recipe, to print and cut out.
import icons { Icon }
import locale
import time
import ../notebook
import ../swaps { Handout }
import ./circles { StillToRank }
import ./frame { Frame, TooFewDishes }
import ./settling { Settling }
import ./tub { Tub, hue }

view Labels() at "/labels" in Frame {
  var today = locale.local_date(Clock.now())

  live frozen_on = notebook.club.frozen_on.date(@today)

  <title>"Labels · Freezer Meal Swap"</title>
  if notebook.swap.entrants.size < 2 {
    <TooFewDishes/>
  } else {
    <header class="screen-only">
      <hgroup>
        <h1>"Take-home labels"</h1>
        <p>"Cut along the dashes, and tape each one to its batch."</p>
      </hgroup>
      <label class="date">
        "Frozen on"
        <input type="date" value={@frozen_on} on.change={notebook.set_frozen_on(value)}/>
      </label>
      <button class="primary" on.click={Window.print()}><Icon name={icons.printer}/>"Print"</button>
    </header>
    <StillToRank/>
    <Settling labeled={@frozen_on}/>
    <div class="sheet">
      for handout in notebook.swap.handouts() key handout.taker.id {
        <div class="slip">
          <Label handout={handout} frozen_on={@frozen_on}/>
          <div class="row screen-only">
            if handout.is_settled {
              <span class="badge success settled"><Icon name={icons.lock}/>"Settled"</span>
            } else {
              <span class="badge">"At the table"</span>
            }
          </div>
        </div>
      }
    </div>
  }
}

view Label(handout: Handout, frozen_on: time.Date?) {
  live dish = handout.dish

  <article class="label tinted" style.--hue={hue(handout.maker.id)}>
    <header>
      <div>
        <p class="taker">"For {handout.taker.name}"</p>
        <h2>{@dish.name}</h2>
        <p class="maker">
          if handout.is_own() { "Your own batch" } else { "Made by {handout.maker.name}" }
        </p>
      </div>
      <Tub picture={@dish.picture} cook_id={handout.maker.id} size={76}/>
    </header>
    <div class="recipe">
      <div>
        <h3>"Ingredients"</h3>
        <ul>
          for at, ingredient in @dish.ingredients key at { <li>{ingredient}</li> }
        </ul>
      </div>
      <div>
        if not @dish.method.is_empty() { <h3>"Method"</h3><p class="method">{@dish.method}</p> }
        if not @dish.reheating.is_empty() {
          <h3>"To reheat"</h3><p class="reheating">{@dish.reheating}</p>
        }
      </div>
    </div>
    <footer>
      // With no date, there's a line to write one on.
      <b class="frozen">
        "Frozen on {if frozen_on is some(day) { locale.date(day) } else { "____________" }}"
      </b>
      <span>{notebook.club.name}</span>
    </footer>
  </article>
}
