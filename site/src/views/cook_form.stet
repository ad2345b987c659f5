// The dialog in which a cook is added or changed.
import router
import widgets/dialog
import ../club { Changed, Cook, Leaving, NameTaken, Renamed, Sameness, Undoing }
import ../dish { Picture }
import ../draft { Draft, Problem }
import ../notebook
import ./exclusion_field { ExclusionField }
import ./gaps

// `seen` is the card that Save had got as far as replacing.
data Question { seen: Cook?, renamed: Renamed }

// `cook` is none for a newcomer.
pub view CookForm(cook: Cook?, on.close) {
  var opened_with = if cook is some(known) { Draft.of(known) } else { Draft {} }
  var draft = if cook is some(known) { Draft.of(known) } else { Draft {} }
  var next_exclusion = ""
  var is_new_dish = false
  var problem: Problem? = none
  var question: Question? = none

  live has_changes = @draft != @opened_with or not @next_exclusion.is_blank() or @is_new_dish
  live other_dishes =
    notebook.entrants.filter(other => cook?.id != other.cook.id).map(other => other.dish)
  live was_ranked = cook is some(known) and notebook.club.is_ranked(known.id)

  fn refuse(found: Problem) {
    Window.focus(field_of(found))
    @problem = found
  }

  action save(first_seen: Cook?, sameness: Sameness) {
    skip if running

    @question = none
    profile = @draft.check(notebook.club, cook?.id) catch found {
      refuse(found)
      return
    }

    leaving = Leaving.sitting_out(profile.name, profile.excluded)
    var seen = first_seen, agreed: Undoing? = none
    loop {
      notebook.save_cook(seen, profile, sameness, agreed) catch refusal {
        match refusal {
          // Another tab took the name while a question was open.
          NameTaken(_) => {
            refuse(:name_taken)
            return
          }
          Changed(changed) => {
            if not await may_replace(changed.now) { return }
            seen = changed.now
            continue
          }
          Renamed(renamed) => {
            @question = Question { seen, renamed }
            return
          }
          Undoing(undoing) => {
            if profile.dish is none
                and seen is some(leaver)
                and notebook.club.gap_left_by(leaver.id) is some(gap) {
              answer = await gaps.ask(
                gap,
                undoing,
                "Close the gap, or undo the circle?",
                undo: "Undo it and save",
                decline: "Keep editing",
              )

              if answer == :close_gap {
                is_closed = gaps.close(leaver, leaving, gap) catch NameTaken(_) {
                  refuse(:name_taken)
                  return
                }

                if is_closed { break }
              }

              if answer != :undo { return }
            } else if not await may_undo(undoing) {
              return
            }

            agreed = undoing
            continue
          }
        }
      }

      break
    }

    await on.close()
  }

  task guard_typing {
    run while @has_changes

    await router.ask_before_leaving("Leave without saving this card?")
  }

  action cancel() {
    skip if running

    if not @has_changes
        or await dialog.confirm(
          "Discard what you've typed?",
          accept: "Discard",
          decline: "Keep editing",
          is_destructive: true,
        ) {
      await on.close()
    }
  }

  <dialog.AlertDialog class="cook-form" aria-labelledby="cook-form-title" on.close={cancel()}>
    <form
      on.submit={save(cook, if @is_new_dish { :different } else { :unsaid })}
      on.input={@problem = none}
    >
      <h2 id="cook-form-title">
        if cook is some(known) { "{known.name}'s card" } else { "A new cook" }
      </h2>
      <div class="halves">
        <div class="stack">
          <label>
            "Name" <input id="name" autofocus autocomplete="off" value={edit @draft.name}/>
          </label>
          <ExclusionField
            excluded={edit @draft.excluded}
            search={edit @next_exclusion}
            others={@other_dishes}
          />
          <label>
            <input type="checkbox" checked={edit @draft.is_sitting_out}/>"No dish this month"
          </label>
          if @was_ranked and not @draft.is_sitting_out {
            <label>
              <input type="checkbox" checked={edit @is_new_dish}/>
              "It's a different dish, so have everyone rank it again"
            </label>
          }
        </div>
        if @draft.is_sitting_out {
          <p class="empty">
            "You'll sit out of the swap, and stay in the club. Saving clears this month's recipe."
          </p>
        } else {
          <DishFields draft={edit @draft}/>
        }
      </div>
      <div class="foot">
        if @problem is some(found) { <p class="alert danger" role="alert">{explain(found)}</p> }
        <footer>
          <button type="button" on.click={cancel()}>"Cancel"</button>
          <button class="primary">"Save"</button>
        </footer>
      </div>
    </form>
  </dialog.AlertDialog>
  if @question is some(asked) {
    <DishQuestion
      renamed={asked.renamed}
      on.answer={save(asked.seen, value)}
      on.close={@question = none}
    />
  }
}

// `dialog.confirm` would take Escape for one of the answers. The focus starts on neither, so that
// a second Enter isn't taken for one.
view DishQuestion(renamed: Renamed, on.answer: Sameness, on.close) {
  <dialog.AlertDialog
    class="dish-question"
    aria-labelledby="dish-question-title"
    aria-describedby="dish-question-detail"
    on.close={on.close()}
  >
    <h2 id="dish-question-title">"Is it the same dish?"</h2>
    <p id="dish-question-detail">
      <b>{renamed.from}</b>" has been ranked, and saving changes it to " <b>{renamed.to}</b>". "
      "The same dish keeps its rankings, and a different one is ranked again."
    </p>
    <footer>
      <button on.click={on.answer(:same(renamed))}>"The same dish"</button>
      <button on.click={on.answer(:different)}>"A different dish"</button>
      <button class="ghost" autofocus on.click={on.close()}>"Keep editing"</button>
    </footer>
  </dialog.AlertDialog>
}

fn may_replace(now: Cook) -> Bool {
  dish = now.dish?.name else "no dish"
  excluded = if now.excluded.is_empty() { "nothing" } else { now.excluded.join(", ") }
  await dialog.confirm(
    "This card has changed in another tab",
    detail: "It's now {now.name}'s, with {dish}, and excludes {excluded}. Saving replaces all of that.",
    accept: "Replace it",
    decline: "Keep editing",
    is_destructive: true,
  )
}

fn may_undo(undoing: Undoing) -> Bool {
  await dialog.confirm(
    "Undo a settled circle?",
    detail: gaps.explain_without_gap(undoing),
    accept: "Undo it and save",
    decline: "Keep editing",
    is_destructive: true,
  )
}

view DishFields(edit draft: Draft) {
  <div class="stack">
    <label>"Dish" <input id="dish" autocomplete="off" value={edit @draft.dish_name}/></label>
    <div class="pictures" role="radiogroup" aria-label="Picture">
      for picture in Picture.all {
        <label title={picture.label}>
          <input
            type="radio"
            name="picture"
            aria-label={picture.label}
            checked={@draft.picture == picture}
            on.change={@draft.picture = picture}
          />
          {picture.emoji}
        </label>
      }
    </div>
    <label>
      "Ingredients"
      <textarea
        id="ingredients"
        placeholder="One to a line. List everything, since exclusions are checked against this."
        value={edit @draft.ingredients}
      ></textarea>
    </label>
    <label>"Method" <textarea placeholder="Optional" value={edit @draft.method}></textarea></label>
    <label>"To reheat" <input placeholder="Optional" value={edit @draft.reheating}/></label>
  </div>
}

fn field_of(problem: Problem) -> Text {
  match problem {
    :no_name | :name_taken => "name"
    :wordy(_) => "excluded"
    :no_dish_name => "dish"
    :no_ingredients | :own_dish(_) => "ingredients"
  }
}

fn explain(problem: Problem) -> Text {
  match problem {
    :no_name => "Give the cook a name."
    :name_taken =>
      "Another cook has that name. Add an initial, so that the labels can't be mixed up."
    :wordy(entry) => "Reword “{entry}”. Give just the food's name, in one or two words."
    :no_dish_name => "Give the dish a name, or tick “No dish this month”."
    :no_ingredients => "List the ingredients, so that others' exclusions can be checked."
    :own_dish(clash) => "You exclude {clash.exclusion}, and your dish lists “{clash.ingredient}”. You could end up taking it home, so change one or the other."
  }
}
