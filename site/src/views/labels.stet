// The last step: a label for each batch, with its recipe, to print and cut out.
import icons { Icon }
import locale
import widgets/dialog
import ../month { Label, Month }
import ../notebook
import ./circles { StillToRank }
import ./frame { Frame, TooFewDishes }
import ./settling { DateOnShow, Settling }
import ./tub { Tub, hue }

view Labels() at "/labels" in Frame {
  var today = locale.local_date(Clock.now())

  // This is what "Start next month" would file.
  live month = Month.of(notebook.club, notebook.swap, @today)

  <title>"Labels · Freezer Meal Swap"</title>
  if @month is some(month) {
    <header class="screen-only">
      <hgroup>
        <h1>"Take-home labels"</h1>
        <p>"Cut along the dashes, and tape each one to its batch."</p>
      </hgroup>
      <label class="date">
        "Frozen on"
        <input type="date" value={month.frozen_on} on.change={notebook.set_frozen_on(value)}/>
      </label>
      <button class="primary" on.click={print(month, is_current: true)}>
        <Icon name={icons.printer}/>"Print"
      </button>
    </header>
    <StillToRank/>
    <Settling date={DateOnShow.of(month)}/>
    <Sheet month={month} is_current/>
  } else {
    <TooFewDishes/>
  }
}

// The date that goes on this month's tubs is the one to file, so printing saves it.
pub fn print(month: Month, is_current: Bool = false) {
  if is_current { notebook.keep_date(month.frozen_on) }
  Window.print()
}

pub view Sheet(month: Month, is_current: Bool = false) {
  // The id of the cook whose label is open by itself.
  var single: Int? = none

  live alone = month.labels.first_where(label => @single == label.taker_id)

  action print_only(taker_id: Int) {
    restart if running

    @single = taker_id
    await next_draw()
    print(month, is_current: is_current)
  }

  <div class="sheet" class.screen-only={@alone is not none}>
    for at, label in month.labels key at {
      <div class="slip">
        <LabelCard label={label} month={month}/>
        <div class="row screen-only">
          if is_current and notebook.club.is_settled(label.taker_id) {
            <span class="badge success settled"><Icon name={icons.lock}/>"Settled"</span>
          } else if is_current {
            <span class="badge">"At the table"</span>
          }
          <button
            class="ghost small end"
            aria-label="Print {label.taker}'s label"
            on.click={print_only(label.taker_id)}
          >
            <Icon name={icons.printer}/>"Print this label"
          </button>
        </div>
      </div>
    }
  </div>

  // This is printed in place of the sheet. It stays open, since a phone may go on drawing
  // the printout after `print` has returned.
  if @alone is some(label) {
    <dialog.Dialog class="single" aria-label="{label.taker}'s label" on.close={@single = none}>
      <div class="sheet"><LabelCard label={label} month={month}/></div>
      <footer class="screen-only">
        <button on.click={@single = none}>"Close"</button>
        <button class="primary" on.click={print(month, is_current: is_current)}>
          "Print it again"
        </button>
      </footer>
    </dialog.Dialog>
  }
}

view LabelCard(label: Label, month: Month) {
  live dish = label.dish

  <article class="label tinted" style.--hue={hue(label.maker_id)}>
    <header>
      <div>
        <p class="taker">"For {label.taker}"</p>
        <h2>{@dish.name}</h2>
        <p class="maker">
          if label.taker_id == label.maker_id { "Your own batch" } else { "Made by {label.maker}" }
        </p>
      </div>
      <Tub picture={@dish.picture} cook_id={label.maker_id} size={76}/>
    </header>
    <div class="recipe">
      <div>
        <h3>"Ingredients"</h3>
        <ul>
          for at, ingredient in @dish.ingredients key at { <li>{ingredient}</li> }
        </ul>
      </div>
      <div>
        if not @dish.method.is_empty() { <h3>"Method"</h3><p class="method">{@dish.method}</p> }
        if not @dish.reheating.is_empty() {
          <h3>"To reheat"</h3><p class="reheating">{@dish.reheating}</p>
        }
      </div>
    </div>
    <footer>
      // With no date, there's a line to write one on.
      <b class="frozen">
        "Frozen on {if month.frozen_on is some(day) { locale.date(day) } else { "____________" }}"
      </b>
      <span>{month.club_name}</span>
    </footer>
  </article>
}
