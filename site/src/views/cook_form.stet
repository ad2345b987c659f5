// The dialog in which a cook is added or changed.
import router
import widgets/dialog
import ../club { Cook, NameTaken, Sameness }
import ../dish { Picture }
import ../draft { Draft, Problem }
import ../notebook
import ./card_questions { DishQuestion }
import ./exclusion_field { ExclusionField }

// `cook` is none for a newcomer.
pub view CookForm(cook: Cook?, on.close) {
  var opened_with = if cook is some(known) { Draft.of(known) } else { Draft {} }
  var draft = if cook is some(known) { Draft.of(known) } else { Draft {} }
  var next_exclusion = ""
  var is_new_dish = false
  var problem: Problem? = none

  live has_changes = @draft != @opened_with or not @next_exclusion.is_blank() or @is_new_dish
  live other_dishes =
    notebook.entrants.filter(other => cook?.id != other.cook.id).map(other => other.dish)
  live was_ranked = cook is some(known) and notebook.club.is_ranked(known.id)

  fn refuse(found: Problem) {
    Window.focus(field_of(found))
    @problem = found
  }

  action save() {
    skip if running

    profile = @draft.check(notebook.club, cook?.id) catch found {
      refuse(found)
      return
    }

    sameness: Sameness = if @is_new_dish { :different } else { :unsaid }

    // Another tab may take the name while a question is open.
    is_saved = await card_questions.ask_and_save(cook, profile, sameness) catch NameTaken(_) {
      refuse(:name_taken)
      return
    }

    if is_saved { await on.close() }
  }

  task guard_typing {
    run while @has_changes

    await router.ask_before_leaving("Leave without saving this card?")
  }

  action cancel() {
    skip if running

    if not @has_changes
        or await dialog.confirm(
          "Discard what you've typed?",
          accept: "Discard",
          decline: "Keep editing",
          is_destructive: true,
        ) {
      await on.close()
    }
  }

  <dialog.AlertDialog class="cook-form" aria-labelledby="cook-form-title" on.close={cancel()}>
    <form on.submit={save()} on.input={@problem = none}>
      <h2 id="cook-form-title">
        if cook is some(known) { "{known.name}'s card" } else { "A new cook" }
      </h2>
      <div class="halves">
        <div class="stack">
          <label>
            "Name" <input id="name" autofocus autocomplete="off" value={edit @draft.name}/>
          </label>
          <ExclusionField
            excluded={edit @draft.excluded}
            search={edit @next_exclusion}
            others={@other_dishes}
          />
          <label>
            <input type="checkbox" checked={edit @draft.is_sitting_out}/>"No dish this month"
          </label>
          if @was_ranked and not @draft.is_sitting_out {
            <label>
              <input type="checkbox" checked={edit @is_new_dish}/>
              "It's a different dish, so have everyone rank it again"
            </label>
          }
        </div>
        if @draft.is_sitting_out {
          <p class="empty">
            "You'll sit out of the swap, and stay in the club. Saving clears this month's recipe."
          </p>
        } else {
          <DishFields draft={edit @draft}/>
        }
      </div>
      <div class="foot">
        if @problem is some(found) { <p class="alert danger" role="alert">{explain(found)}</p> }
        <footer>
          <button type="button" on.click={cancel()}>"Cancel"</button>
          <button class="primary">"Save"</button>
        </footer>
      </div>
    </form>
  </dialog.AlertDialog>
  <DishQuestion/>
}

view DishFields(edit draft: Draft) {
  <div class="stack">
    <label>"Dish" <input id="dish" autocomplete="off" value={edit @draft.dish_name}/></label>
    <div class="pictures" role="radiogroup" aria-label="Picture">
      for picture in Picture.all {
        <label title={picture.label}>
          <input
            type="radio"
            name="picture"
            aria-label={picture.label}
            checked={@draft.picture == picture}
            on.change={@draft.picture = picture}
          />
          {picture.emoji}
        </label>
      }
    </div>
    <label>
      "Ingredients"
      <textarea
        id="ingredients"
        placeholder="One to a line. List everything, since exclusions are checked against this."
        value={edit @draft.ingredients}
      ></textarea>
    </label>
    <label>"Method" <textarea placeholder="Optional" value={edit @draft.method}></textarea></label>
    <label>"To reheat" <input placeholder="Optional" value={edit @draft.reheating}/></label>
  </div>
}

fn field_of(problem: Problem) -> Text {
  match problem {
    :no_name | :name_taken => "name"
    :wordy(_) => "excluded"
    :no_dish_name => "dish"
    :no_ingredients | :own_dish(_) => "ingredients"
  }
}

fn explain(problem: Problem) -> Text {
  match problem {
    :no_name => "Give the cook a name."
    :name_taken =>
      "Another cook has that name. Add an initial, so that the labels can't be mixed up."
    :wordy(entry) => "Reword “{entry}”. Give just the food's name, in one or two words."
    :no_dish_name => "Give the dish a name, or tick “No dish this month”."
    :no_ingredients => "List the ingredients, so that others' exclusions can be checked."
    :own_dish(clash) => "You exclude {clash.exclusion}, and your dish lists “{clash.ingredient}”. You could end up taking it home, so change one or the other."
  }
}
