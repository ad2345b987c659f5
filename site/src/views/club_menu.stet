// What can be done to the club as a whole.
import icons { Icon }
import locale
import time
import unicode
import widgets/dialog
import widgets/menus
import widgets/toasts
import ../club { Club }
import ../notebook
import ../swaps { Swap }
import ../trades { open_trades }

pub view ClubMenu() {
  var is_renaming = false

  <menus.Menu class="icon" aria-label="Club options">
    view label() { <Icon name={icons.ellipsis}/> }
    <menus.MenuItem on.click={@is_renaming = true}>
      <Icon name={icons.pencil}/>"Name the club"
    </menus.MenuItem>
    <menus.MenuItem on.click={ask_to_start_next_month()}>
      <Icon name={icons.calendar_plus}/>"Start next month"
    </menus.MenuItem>
    <menus.MenuItem on.click={ask_to_start_over()}>
      <Icon name={icons.trash_2}/>"Start a new club"
    </menus.MenuItem>
  </menus.Menu>
  if @is_renaming { <RenameForm on.close={@is_renaming = false}/> }
}

view RenameForm(on.close) {
  var name = notebook.club.name

  fn save() {
    notebook.rename(unicode.trim(@name))
    on.close()
  }

  <dialog.Dialog aria-label="Name the club" on.close={on.close()}>
    <form on.submit={save()}>
      <label>"Club name" <input value={edit @name}/></label>
      <small class="muted">"It's printed on the labels."</small>
      <footer>
        <button type="button" on.click={on.close()}>"Cancel"</button>
        <button class="primary">"Save"</button>
      </footer>
    </form>
  </dialog.Dialog>
}

action ask_to_start_next_month() {
  skip if running

  seen = copy notebook.club
  today = locale.local_date(Clock.now())
  if not await may_start_next_month(seen, notebook.swap, today) { return }
  if not notebook.start_next_month(seen, today) {
    toasts.show(
      "The club has changed in another tab, so nothing was cleared or filed.",
      kind: :error,
    )
  }
}

// `swap` is that of `seen`. It's passed in since working it out again is slow in a large club.
pub fn may_start_next_month(seen: Club, swap: Swap, today: time.Date?) -> Bool {
  var detail =
    Text("The cooks and their exclusions stay, and this month's dishes and rankings go. ")
  detail.add(
    if swap.entrants.size < 2 {
      "There are no labels to file."
    } else if seen.frozen_on.date(today) is some(day) {
      "The labels are filed first, under Past months, as frozen on {locale.date(day, style: :long)}."
    } else {
      "The labels are filed first, under Past months, with no date."
    }
  )

  if not open_trades(swap).is_empty() {
    detail.add(" Some trades aren't settled, and will be filed as they stand.")
  }

  await dialog.confirm(
    "Start next month?",
    detail: detail,
    accept: "Clear the dishes",
    is_destructive: true,
  )
}

pub action ask_to_start_over() {
  skip if running

  detail = "Every cook, recipe, ranking, settled circle and past month here will be erased."
  if await dialog.confirm(
    "Start a new club?",
    detail: detail,
    accept: "Erase this club",
    is_destructive: true,
  ) {
    notebook.replace_club(Club())
  }
}
