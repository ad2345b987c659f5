// What's asked before a removal or a saved card undoes a settled circle. If the circle could go on
// without a cook who drops out, the question offers to close the gap.
import widgets/dialog
import widgets/toasts
import ../club { Cook, Gap, Leaving, NameTaken, Undoing }
import ../notebook
import ./settling

pub data Leaver { seen: Cook, leaving: Leaving }

// The words of the question. `undo` and `decline` are the labels of those buttons.
pub data Prompt {
  title: Text,
  title_with_gap: Text,
  detail: Text = "",
  undo: Text,
  decline: Text? = none,
}

// Only `:agreed` leaves the caller anything to do.
pub type Outcome = agreed | gap_closed | stopped

// `leaver` is none if nobody is dropping out.
pub fn close_or_ask_to_undo(leaver: Leaver?, undoing: Undoing, prompt: Prompt) -> Outcome
    fails NameTaken {
  if leaver is some(cook) and notebook.club.gap_left_by(cook.seen.id) is some(gap) {
    return match await ask(gap, undoing, prompt) {
      :close_gap => if close(cook, gap) { :gap_closed } else { :stopped }
      :undo => :agreed
      :declined => :stopped
    }
  }

  if await may_undo(undoing, prompt) { :agreed } else { :stopped }
}

fn may_undo(undoing: Undoing, prompt: Prompt) -> Bool {
  why = explain_without_gap(undoing)
  await dialog.confirm(
    prompt.title,
    detail: if prompt.detail.is_empty() { why } else { "{prompt.detail} {why}" },
    accept: prompt.undo,
    decline: prompt.decline,
    is_destructive: true,
  )
}

// Says why a circle that's long enough has no "Close the gap". It doesn't say who refused what.
fn explain_without_gap(undoing: Undoing) -> Text {
  var text = settling.explain(undoing)
  if undoing.circle.size >= 3 and undoing.reason is :removed(_) | :withdrawn(_) {
    text.add(
      " The gap can't be closed, since the cook who would get the spare batch didn't ask for it, or can't eat it."
    )
  }

  text
}

pub type Answer = close_gap | undo | declined

data Question { gap: Gap, undoing: Undoing, prompt: Prompt }

var question: Question? = none
var answer: Answer? = none

// This is like `dialog.confirm`, which has only one way to say yes.
pub fn ask(gap: Gap, undoing: Undoing, prompt: Prompt) -> Answer {
  @question = Question { gap, undoing, prompt }
  @answer = none
  on_exit(() => @question = none)
  await until @answer is not none
  @answer else panic("it has been answered")
}

// The focus starts on neither choice, so that a second Enter isn't taken for one.
pub view GapQuestion() {
  // An action outlives its screen, so going Back has to count as an answer.
  task decline_on_leaving {
    on_exit(() => @answer = :declined)
    await until false
  }

  if @question is some(asked) {
    <dialog.AlertDialog
      class="gap-question"
      aria-labelledby="gap-title"
      aria-describedby="gap-closing gap-undoing"
      on.close={@answer = :declined}
    >
      <h2 id="gap-title">{asked.prompt.title_with_gap}</h2>
      if not asked.prompt.detail.is_empty() { <p>{asked.prompt.detail}</p> }
      <div class="choice">
        <h3>"Pass the spare batch along"</h3>
        <p id="gap-closing">
          "{asked.gap.taker} would take {asked.gap.maker}'s {asked.gap.dish}. "
          "The rest of the circle stays settled, and nobody else's batch changes."
        </p>
        <button class="primary" on.click={@answer = :close_gap}>"Close the gap"</button>
      </div>
      <div class="choice">
        <h3>"Or undo the whole circle"</h3>
        <p id="gap-undoing">{settling.explain(asked.undoing)}</p>
        <button class="danger" on.click={@answer = :undo}>{asked.prompt.undo}</button>
      </div>
      <footer>
        <button autofocus on.click={@answer = :declined}>
          {asked.prompt.decline else "Cancel"}
        </button>
      </footer>
    </dialog.AlertDialog>
  }
}

// Says whose label is out of date, or else that nothing was saved, and then returns false.
fn close(leaver: Leaver, agreed: Gap) -> Bool {
  if not notebook.close_gap(leaver.seen, leaver.leaving, agreed) {
    toasts.show(
      "That circle or one of its cards has changed in another tab, so nothing was saved.",
      kind: :error,
    )
    return false
  }

  remind_to_print(agreed.taker)
  true
}

// Only a toast with a button can be taken back, which is done by stopping its caller.
action remind_to_print(taker: Text) {
  overlap if running

  _ = await toasts.show_with_button(
    "The gap is closed. Print {taker}'s label again.",
    "OK",
    kind: :success,
    duration: 0s,
  )
}

task end_reminders {
  restart on notebook.fresh_starts

  remind_to_print.stop()
}
