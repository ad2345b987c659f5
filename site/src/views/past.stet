// The months that have been filed, to read, print again or delete.
import icons { Icon }
import locale
import widgets/dialog
import widgets/toasts
import ../month { Month }
import ../notebook
import ./frame { Frame }
import ./labels { Sheet }

view PastMonths() at "/past" in Frame {
  <title>"Past months · Freezer Meal Swap"</title>
  if notebook.club.past.is_empty() {
    <div class="empty">
      <h1>"No past months yet"</h1>
      <p>"“Start next month”, in the club's menu, files the labels here."</p>
      <a class="button" href="/">"Go to the cooks"</a>
    </div>
  } else {
    <header><h1>"Past months"</h1></header>
    <ul class="tiles" tabindex="-1">
      for at, month in reverse notebook.club.past key at {
        <li class="month paper">
          <h2><a href="/past/{at + 1}">{title(month)}</a></h2>
          <p class="dishes">{month.labels.map(label => label.dish.name).join(", ")}</p>
          <footer>
            <span>{month.labels.size.with_noun("label", "labels")}</span>
            <button
              class="ghost icon"
              aria-label="Delete {title(month)}"
              on.click={ask_to_delete(at, month)}
            >
              <Icon name={icons.trash_2}/>
            </button>
          </footer>
        </li>
      }
    </ul>
  }
}

// `number` counts from the first month that's on file.
view PastMonth(number: Int) at "/past/{number}" in Frame {
  live found = if number >= 1 { notebook.club.past.get(number - 1) } else { none }

  <title>"Past months · Freezer Meal Swap"</title>
  if @found is some(month) {
    <header class="screen-only">
      <hgroup>
        <h1>{title(month)}</h1>
        <p>"These are the labels as they stood when the month was filed."</p>
      </hgroup>
      <a class="button" href="/past"><Icon name={icons.arrow_left}/>"All past months"</a>
      <button class="primary" on.click={labels.print(month)}>
        <Icon name={icons.printer}/>"Print"
      </button>
    </header>
    <Sheet key={number} month={month}/>
  } else {
    <div class="empty">
      <h1>"That month isn't on file"</h1>
      <a class="button" href="/past">"All past months"</a>
    </div>
  }
}

fn title(month: Month) -> Text {
  if month.frozen_on is some(day) { locale.date(day, style: :long) } else { "Undated month" }
}

action ask_to_delete(at: Size, month: Month) {
  skip if running

  if not await dialog.confirm(
    "Delete this month?",
    detail: "{title(month)} will be erased, with its {month.labels.size.with_noun("label", "labels")} and their recipes.",
    accept: "Delete",
    is_destructive: true,
  ) {
    return
  }

  if not notebook.delete_month(at, month) {
    toasts.show("The past months have changed in another tab, so none was deleted.", kind: :error)
  }
}
