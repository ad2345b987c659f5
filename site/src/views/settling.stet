// Settling the trades, and undoing a circle.
import icons { Icon }
import locale
import time
import widgets/dialog
import widgets/toasts
import ../club { Undoing }
import ../month { Month }
import ../notebook
import ../trades { open_circles, open_trades }

// More settled circles than this are folded into one line.
const most_listed = 3

// What the screen shows of the labels' date.
pub type DateOnShow = no_labels | blank | day(time.Date)

pub fn DateOnShow.of(month: Month) -> DateOnShow {
  if month.frozen_on is some(day) { :day(day) } else { :blank }
}

pub view Settling(date: DateOnShow) {
  live open = open_circles(notebook.swap).size
  live settled =
    notebook.club.settled.filter_map(circle => notebook.club.undoing(circle[0], :asked))
  live is_folded = @settled.size > most_listed

  if @open > 0 or not @settled.is_empty() {
    <ul class="settling paper" aria-label="Settling" tabindex="-1">
      if not @is_folded { <SettledRows circles={@settled}/> }
      if @open > 0 {
        <li>
          <p>
            "{@open.with_noun("circle isn't", "circles aren't")} settled, and may still change."
          </p>
          <button on.click={ask_to_settle(date)}>
            <Icon name={icons.lock}/>"Settle these trades"
          </button>
        </li>
      }

      // This comes last, so that opening it doesn't push "Settle these trades" out of view.
      if @is_folded {
        <li>
          <details>
            <summary>"{@settled.size} settled circles"</summary>
            <ul><SettledRows circles={@settled}/></ul>
          </details>
        </li>
      }
    </ul>
  }
}

view SettledRows(circles: [Undoing]) {
  for undoing in circles key undoing.circle[0] {
    <li>
      <span class="badge success"><Icon name={icons.lock}/>"Settled"</span>
      <p class="circle">"{undoing.names.join(" → ")} → {undoing.names[0]}"</p>
      <button
        class="small"
        aria-label="Undo {undoing.names[0]}'s circle"
        on.click={ask_to_undo(undoing)}
      >
        "Undo"
      </button>
    </li>
  }
}

action ask_to_settle(date: DateOnShow) {
  skip if running

  shown = open_trades(notebook.swap)
  var detail = Text(
    "{shown.size} cooks will keep the batches that they're taking now, and can't rank again unless their circle is undone."
  )

  if not notebook.unfinished.is_empty() {
    detail.add(" {left_to_sort(notebook.unfinished)}, which count as no thanks.")
  }

  if not await dialog.confirm("Settle these trades?", detail: detail, accept: "Settle") { return }

  // A day that's on show stays, even if midnight has passed since. A blank is saved already, and so
  // is kept too, unless another tab has replaced the club.
  frozen_on: time.Date? = match date {
    :day(day) => day
    :no_labels | :blank => locale.local_date(Clock.now())
  }

  if not notebook.settle(shown, frozen_on) {
    toasts.show("The swap has changed, so nothing was settled. Have another look.", kind: :error)
  }
}

pub fn left_to_sort(names: [Text]) -> Text {
  "{locale.list(names)} {if names.size == 1 { "has" } else { "have" }} dishes left to sort"
}

action ask_to_undo(undoing: Undoing) {
  skip if running

  if not await dialog.confirm(
    "Undo this circle?",
    detail: explain(undoing),
    accept: "Undo the circle",
    is_destructive: true,
  ) {
    return
  }

  if not notebook.undo_circle(undoing) {
    toasts.show("That circle has changed in another tab, so nothing was undone.", kind: :error)
  }
}

pub fn explain(undoing: Undoing) -> Text {
  why: Text = match undoing.reason {
    :asked => "you pressed its Undo"
    :removed(cook) => "{cook} is leaving it"
    :withdrawn(cook) => "{cook}'s dish is withdrawn"
    :replaced(cook) => "{cook}'s dish is a different one"
    :ruled_out(taker, dish, clash) => "{taker} excludes {clash.exclusion} and is taking the {dish}, which lists “{clash.ingredient}”"
  }

  "This undoes the settled circle of {locale.list(undoing.names)}, since {why}. Its cooks return to the table with their rankings, and their batches may change."
}
