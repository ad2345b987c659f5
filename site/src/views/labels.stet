// The last step: a label for each batch, with its recipe, to print and cut out.
import icons { Icon }
import locale
import ../month { Label, Month }
import ../notebook
import ./circles { StillToRank }
import ./frame { Frame, TooFewDishes }
import ./settling { Settling }
import ./tub { Tub, hue }

view Labels() at "/labels" in Frame {
  var today = locale.local_date(Clock.now())

  // This is what "Start next month" would file.
  live month = Month.of(notebook.club, notebook.swap, @today)

  <title>"Labels · Freezer Meal Swap"</title>
  if @month is some(month) {
    <header class="screen-only">
      <hgroup>
        <h1>"Take-home labels"</h1>
        <p>"Cut along the dashes, and tape each one to its batch."</p>
      </hgroup>
      <label class="date">
        "Frozen on"
        <input type="date" value={month.frozen_on} on.change={notebook.set_frozen_on(value)}/>
      </label>
      <button class="primary" on.click={Window.print()}><Icon name={icons.printer}/>"Print"</button>
    </header>
    <StillToRank/>
    <Settling labeled={month.frozen_on}/>
    <Sheet month={month} is_current/>
  } else {
    <TooFewDishes/>
  }
}

pub view Sheet(month: Month, is_current: Bool = false) {
  <div class="sheet">
    for at, label in month.labels key at {
      <div class="slip">
        <LabelCard label={label} month={month}/>
        <div class="row screen-only">
          if is_current and notebook.club.is_settled(label.taker_id) {
            <span class="badge success settled"><Icon name={icons.lock}/>"Settled"</span>
          } else if is_current {
            <span class="badge">"At the table"</span>
          }
        </div>
      </div>
    }
  </div>
}

view LabelCard(label: Label, month: Month) {
  live dish = label.dish

  <article class="label tinted" style.--hue={hue(label.maker_id)}>
    <header>
      <div>
        <p class="taker">"For {label.taker}"</p>
        <h2>{@dish.name}</h2>
        <p class="maker">
          if label.taker_id == label.maker_id { "Your own batch" } else { "Made by {label.maker}" }
        </p>
      </div>
      <Tub picture={@dish.picture} cook_id={label.maker_id} size={76}/>
    </header>
    <div class="recipe">
      <div>
        <h3>"Ingredients"</h3>
        <ul>
          for at, ingredient in @dish.ingredients key at { <li>{ingredient}</li> }
        </ul>
      </div>
      <div>
        if not @dish.method.is_empty() { <h3>"Method"</h3><p class="method">{@dish.method}</p> }
        if not @dish.reheating.is_empty() {
          <h3>"To reheat"</h3><p class="reheating">{@dish.reheating}</p>
        }
      </div>
    </div>
    <footer>
      // With no date, there's a line to write one on.
      <b class="frozen">
        "Frozen on {if month.frozen_on is some(day) { locale.date(day) } else { "____________" }}"
      </b>
      <span>{month.club_name}</span>
    </footer>
  </article>
}
