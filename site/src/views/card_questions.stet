// The questions that come between a card's Save and its being saved.
import widgets/dialog
import ../club { Changed, Cook, NameTaken, Profile, Renamed, Sameness, Undoing }
import ../notebook
import ./gaps { Leaver, Prompt }

// They come in this order, which is the order of `Club.save`'s refusals.
type Question = replace_card(now: Cook) | same_dish(Renamed) | undo_circle(Undoing)

// Saving is tried again after each answer, so a change in another tab can bring back an earlier
// question. `opened` is the cook as their form opened. Returns false if nothing was saved.
pub fn ask_and_save(opened: Cook?, profile: Profile, ticked: Sameness) -> Bool fails NameTaken {
  var seen = opened, sameness = ticked, agreed: Undoing? = none
  var next = try_to_save(seen, profile, sameness, agreed)
  while next is some(question) {
    match question {
      :replace_card(now) => if await may_replace(now) { seen = now } else { return false }
      :same_dish(renamed) => {
        sameness = await ask_about_dish(renamed) else return false
        agreed = none  // The circle is asked about afresh.
      }
      :undo_circle(undoing) => match await ask_about_circle(seen, profile, undoing) {
        :agreed => agreed = undoing
        :gap_closed => return true
        :stopped => return false
      }
    }

    next = try_to_save(seen, profile, sameness, agreed)
  }

  true
}

// Saves the card, or else returns the question that has to be answered first.
fn try_to_save(seen: Cook?, profile: Profile, sameness: Sameness, agreed: Undoing?) -> Question?
    fails NameTaken {
  notebook.save_cook(seen, profile, sameness, agreed) catch refusal {
    match refusal {
      NameTaken(taken) => fail taken
      Changed(changed) => return :replace_card(changed.now)
      Renamed(renamed) => return :same_dish(renamed)
      Undoing(undoing) => return :undo_circle(undoing)
    }
  }

  none
}

fn may_replace(now: Cook) -> Bool {
  dish = now.dish?.name else "no dish"
  excluded = if now.excluded.is_empty() { "nothing" } else { now.excluded.join(", ") }
  await dialog.confirm(
    "This card has changed in another tab",
    detail: "It's now {now.name}'s, with {dish}, and excludes {excluded}. Saving replaces all of that.",
    accept: "Replace it",
    decline: "Keep editing",
    is_destructive: true,
  )
}

type DishAnswer = said(Sameness) | declined

var asked_of_dish: Renamed? = none
var dish_answer: DishAnswer? = none

// `dialog.confirm` would take Escape for one of the answers. Here it gives none.
fn ask_about_dish(renamed: Renamed) -> Sameness? {
  @asked_of_dish = renamed
  @dish_answer = none
  on_exit(() => @asked_of_dish = none)
  await until @dish_answer is not none
  if @dish_answer is some(:said(sameness)) { sameness } else { none }
}

// The focus starts on neither answer, so that a second Enter isn't taken for one.
pub view DishQuestion() {
  // An action outlives its screen, so going Back has to count as an answer.
  task decline_on_leaving {
    on_exit(() => @dish_answer = :declined)
    await until false
  }

  if @asked_of_dish is some(renamed) {
    <dialog.AlertDialog
      class="dish-question"
      aria-labelledby="dish-question-title"
      aria-describedby="dish-question-detail"
      on.close={@dish_answer = :declined}
    >
      <h2 id="dish-question-title">"Is it the same dish?"</h2>
      <p id="dish-question-detail">
        <b>{renamed.from}</b>" has been ranked, and saving changes it to " <b>{renamed.to}</b>". "
        "The same dish keeps its rankings, and a different one is ranked again."
      </p>
      <footer>
        <button on.click={@dish_answer = :said(:same(renamed))}>"The same dish"</button>
        <button on.click={@dish_answer = :said(:different)}>"A different dish"</button>
        <button class="ghost" autofocus on.click={@dish_answer = :declined}>"Keep editing"</button>
      </footer>
    </dialog.AlertDialog>
  }
}

// Only a cook who sits out leaves a gap.
fn ask_about_circle(seen: Cook?, profile: Profile, undoing: Undoing) -> gaps.Outcome
    fails NameTaken {
  leaver: Leaver? = if profile.dish is none and seen is some(cook) {
    Leaver { seen: cook, leaving: :sitting_out(profile.name, profile.excluded) }
  } else {
    none
  }

  prompt = Prompt {
    title: "Undo a settled circle?",
    title_with_gap: "Close the gap, or undo the circle?",
    undo: "Undo it and save",
    decline: "Keep editing",
  }

  await gaps.close_or_ask_to_undo(leaver, undoing, prompt)
}
