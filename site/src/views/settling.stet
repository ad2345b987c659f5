// Settling the trades, and undoing a circle.
import locale
import ../club { Undoing }

pub fn explain(undoing: Undoing) -> Text {
  why: Text = match undoing.reason {
    :removed(cook) => "{cook} is leaving it"
    :withdrawn(cook) => "{cook}'s dish is withdrawn"
    :replaced(cook) => "{cook}'s dish is a different one"
    :ruled_out(taker, dish, clash) => "{taker} excludes {clash.exclusion} and is taking the {dish}, which lists “{clash.ingredient}”"
  }

  "This undoes the settled circle of {locale.list(undoing.names)}, since {why}. Its cooks return to the table with their rankings, and their batches may change."
}
