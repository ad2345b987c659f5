// The first step: who's in the club, and what each of them brought.
import icons { Icon }
import widgets/dialog
import widgets/toasts
import ../club { Changed, Cook, Undoing }
import ../exclusions/warnings { is_wordy }
import ../notebook
import ../sample
import ./backup
import ./club_menu { ClubMenu }
import ./cook_form { CookForm }
import ./frame { Frame }
import ./gaps { GapQuestion, Leaver, Prompt }
import ./tub { Tub, hue }
import ./welcome { Welcome }

type Form = closed | adding | editing(Cook)

view Cooks() at "/" in Frame {
  var form = Form.closed

  <title>"Freezer Meal Swap"</title>
  if notebook.club.cooks.is_empty() {
    <Welcome on.start={@form = :adding}/>
  } else {
    <Roster on.add={@form = :adding} on.change={@form = :editing(value)}/>
  }
  <p class="storage muted">
    "Everything stays in this browser."
    if not notebook.is_blank {
      <button class="link" on.click={backup.download()}>"Download a backup"</button>
    }
    <backup.OpenButton/>
  </p>
  match @form {
    :closed => {}
    :adding => <CookForm key="new" cook={none} on.close={@form = :closed}/>
    :editing(cook) => <CookForm key={cook.id} cook={cook} on.close={@form = :closed}/>
  }
  <GapQuestion/>
}

view Roster(on.add, on.change: Cook) {
  live club = notebook.club
  live batches = notebook.entrants.size

  <header>
    <hgroup>
      <h1>
        if @club.name.is_blank() { "Your recipe club" } else { {@club.name} }
      </h1>
      <p>
        "{@club.cooks.size.with_noun("cook", "cooks")}, {@batches.with_noun("batch", "batches")} to swap"
      </p>
    </hgroup>
    <ClubMenu/>
    <button on.click={on.add()}><Icon name={icons.plus}/>"Add a cook"</button>
    if @batches >= 2 {
      <a class="button primary" href="/rank">
        "Take turns ranking"<Icon name={icons.arrow_right}/>
      </a>
    }
  </header>
  <ul class="tiles" tabindex="-1">
    for cook in @club.cooks { <CookCard cook={cook} on.change={on.change(cook)}/> }
  </ul>
  if @club.name == sample.name {
    <p class="sample muted">
      "These cooks are made up. When you've had a look, "
      <button class="link" on.click={club_menu.ask_to_start_over()}>
        "start your own club"
      </button>"."
    </p>
  }
}

view CookCard(cook: Cook, on.change) {
  action remove() {
    skip if running

    seen = copy cook
    var undoing = notebook.club.undoing(seen.id, :removed(seen.name))
    while await ask_to_remove(seen, undoing) == :agreed {
      undoing = try_to_remove(seen, undoing) else return
    }
  }

  <li class="cook paper tinted" style.--hue={hue(cook.id)}>
    <header>
      if cook.dish is some(dish) { <Tub picture={dish.picture} cook_id={cook.id}/> }
      <hgroup>
        <h2>{cook.name}</h2>
        <p class="dish">{cook.dish?.name else "No dish this month"}</p>
      </hgroup>
    </header>
    if cook.dish is some(dish) {
      <p class="ingredients">{dish.ingredients.join(", ")}</p>
      if dish.clash(cook.excluded) is some(clash) {
        <p class="alert warning">"Sitting out, since this dish has “{clash.ingredient}” in it."</p>
      }
    } else {
      <button class="add-dish" aria-label="Add {cook.name}'s dish" on.click={on.change()}>
        <Icon name={icons.plus}/>"Add a dish"
      </button>
    }
    for at, entry in cook.excluded key at {
      if is_wordy(entry) {
        <p class="alert warning">
          "“{entry}” needs rewording, and may not hide what it should. Edit this card, and give just the food's name."
        </p>
      }
    }
    <footer>
      <p class="excluded">
        if cook.excluded.is_empty() {
          "Eats everything"
        } else {
          "Excludes " <b>{cook.excluded.join(", ")}</b>
        }
      </p>
      <button class="ghost icon" aria-label="Edit {cook.name}" on.click={on.change()}>
        <Icon name={icons.pencil}/>
      </button>
      <button class="ghost icon" aria-label="Remove {cook.name}" on.click={remove()}>
        <Icon name={icons.trash_2}/>
      </button>
    </footer>
  </li>
}

const what_goes = "Their recipe and their ranking go too, and the swap is worked out without them."

fn ask_to_remove(seen: Cook, undoing: Undoing?) -> gaps.Outcome {
  title = "Remove {seen.name}?"
  if undoing is some(circle) {
    prompt = Prompt { title, title_with_gap: title, detail: what_goes, undo: "Remove" }
    return await gaps.close_or_ask_to_undo(Leaver { seen, leaving: :removed }, circle, prompt)
  }

  is_agreed = await dialog.confirm(title, detail: what_goes, accept: "Remove", is_destructive: true)
  if is_agreed { :agreed } else { :stopped }
}

// Returns the circle to ask about, if another tab has settled one that the question didn't name.
fn try_to_remove(seen: Cook, agreed: Undoing?) -> Undoing? {
  notebook.remove_cook(seen, agreed) catch refusal {
    match refusal {
      Changed(_) => toasts.show(
        "{seen.name}'s card has changed in another tab, so nobody was removed.",
        kind: :error,
      )
      Undoing(now) => return now
    }
  }

  none
}
