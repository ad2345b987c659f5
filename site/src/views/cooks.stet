// The first step: who's in the club, and what each of them brought.
import icons { Icon }
import widgets/dialog
import widgets/toasts
import ../club { Changed, Cook, Undoing }
import ../exclusions/warnings { is_wordy }
import ../notebook
import ../sample
import ./backup
import ./club_menu { ClubMenu }
import ./cook_form { CookForm }
import ./frame { Frame }
import ./gaps { GapQuestion }
import ./tub { Tub, hue }
import ./welcome { Welcome }

type Form = closed | adding | editing(Cook)

view Cooks() at "/" in Frame {
  var form = Form.closed

  <title>"Freezer Meal Swap"</title>
  if notebook.club.cooks.is_empty() {
    <Welcome on.start={@form = :adding}/>
  } else {
    <Roster on.add={@form = :adding} on.change={@form = :editing(value)}/>
  }
  <p class="storage muted">
    "Everything stays in this browser."
    if not notebook.is_blank {
      <button class="link" on.click={backup.download()}>"Download a backup"</button>
    }
    <backup.OpenButton/>
  </p>
  match @form {
    :closed => {}
    :adding => <CookForm key="new" cook={none} on.close={@form = :closed}/>
    :editing(cook) => <CookForm key={cook.id} cook={cook} on.close={@form = :closed}/>
  }
  <GapQuestion/>
}

view Roster(on.add, on.change: Cook) {
  live club = notebook.club
  live batches = notebook.entrants.size

  <header>
    <hgroup>
      <h1>
        if @club.name.is_blank() { "Your recipe club" } else { {@club.name} }
      </h1>
      <p>
        "{@club.cooks.size.with_noun("cook", "cooks")}, {@batches.with_noun("batch", "batches")} to swap"
      </p>
    </hgroup>
    <ClubMenu/>
    <button on.click={on.add()}><Icon name={icons.plus}/>"Add a cook"</button>
    if @batches >= 2 {
      <a class="button primary" href="/rank">
        "Take turns ranking"<Icon name={icons.arrow_right}/>
      </a>
    }
  </header>
  <ul class="tiles" tabindex="-1">
    for cook in @club.cooks { <CookCard cook={cook} on.change={on.change(cook)}/> }
  </ul>
  if @club.name == sample.name {
    <p class="sample muted">
      "These cooks are made up. When you've had a look, "
      <button class="link" on.click={club_menu.ask_to_start_over()}>
        "start your own club"
      </button>"."
    </p>
  }
}

const what_goes = "Their recipe and their ranking go too, and the swap is worked out without them."

view CookCard(cook: Cook, on.change) {
  action remove() {
    skip if running

    seen = copy cook
    var undoing = notebook.club.undoing(seen.id, :removed(seen.name))
    loop {
      if undoing is some(circle) and notebook.club.gap_left_by(seen.id) is some(gap) {
        answer = await gaps.ask(
          gap,
          circle,
          "Remove {seen.name}?",
          detail: what_goes,
          undo: "Remove",
          decline: "Cancel",
        )

        if answer == :close_gap { _ = gaps.close(seen, :removed, gap) }
        if answer != :undo { return }
      } else if not await may_remove(seen, undoing) {
        return
      }

      notebook.remove_cook(seen, undoing) catch refusal {
        match refusal {
          Changed(_) => toasts.show(
            "{seen.name}'s card has changed in another tab, so nobody was removed.",
            kind: :error,
          )

          // Another tab has settled a circle that the question didn't name.
          Undoing(now) => {
            undoing = now
            continue
          }
        }
      }

      break
    }
  }

  <li class="cook paper tinted" style.--hue={hue(cook.id)}>
    <header>
      if cook.dish is some(dish) { <Tub picture={dish.picture} cook_id={cook.id}/> }
      <hgroup>
        <h2>{cook.name}</h2>
        <p class="dish">{cook.dish?.name else "No dish this month"}</p>
      </hgroup>
    </header>
    if cook.dish is some(dish) {
      <p class="ingredients">{dish.ingredients.join(", ")}</p>
      if dish.clash(cook.excluded) is some(clash) {
        <p class="alert warning">"Sitting out, since this dish has “{clash.ingredient}” in it."</p>
      }
    } else {
      <button class="add-dish" aria-label="Add {cook.name}'s dish" on.click={on.change()}>
        <Icon name={icons.plus}/>"Add a dish"
      </button>
    }
    for at, entry in cook.excluded key at {
      if is_wordy(entry) {
        <p class="alert warning">
          "“{entry}” needs rewording, and may not hide what it should. Edit this card, and give just the food's name."
        </p>
      }
    }
    <footer>
      <p class="excluded">
        if cook.excluded.is_empty() {
          "Eats everything"
        } else {
          "Excludes " <b>{cook.excluded.join(", ")}</b>
        }
      </p>
      <button class="ghost icon" aria-label="Edit {cook.name}" on.click={on.change()}>
        <Icon name={icons.pencil}/>
      </button>
      <button class="ghost icon" aria-label="Remove {cook.name}" on.click={remove()}>
        <Icon name={icons.trash_2}/>
      </button>
    </footer>
  </li>
}

fn may_remove(cook: Cook, undoing: Undoing?) -> Bool {
  var detail = Text(what_goes)
  if undoing is some(circle) { detail.add(" {gaps.explain_without_gap(circle)}") }
  await dialog.confirm(
    "Remove {cook.name}?",
    detail: detail,
    accept: "Remove",
    is_destructive: true,
  )
}
