// A swap board where home cooks rank one another's dishes, and circles of them trade.
import widgets/dialog
import ./notebook
import ./views/board
import ./views/circles
import ./views/club_menu
import ./views/cooks
import ./views/frame { Frame }
import ./views/gaps
import ./views/labels
import ./views/past
import ./views/turns

// A cook, a month or a club is erased only after someone has said yes.
claim before notebook.remove_cook(_, _) { dialog.confirm returned true or gaps.ask returned :undo }
claim before notebook.start_next_month(_, _) { dialog.confirm returned true }
claim before notebook.delete_month(_, _) { dialog.confirm returned true }
claim before notebook.replace_club(_) { dialog.confirm returned true }

// The same goes for settling the trades, and for undoing a circle.
claim before notebook.settle(_, _) { dialog.confirm returned true }
claim before notebook.undo_circle(_) { dialog.confirm returned true }

claim before notebook.save_cook(_, _, _, agreed) {
  agreed is none or dialog.confirm returned true or gaps.ask returned :undo
}

// A gap is closed only after that was chosen, in a question about that very gap.
claim before notebook.close_gap(_, _, agreed) { gaps.ask(gap: agreed) returned :close_gap }

// Next month starts from the very club, and the very day, that the question was about.
claim before notebook.start_next_month(seen, today) {
  club_menu.may_start_next_month(seen: seen, today: today) returned true
}

// No button goes around the one function that saves the date as it prints.
claim never uses Window.print except [labels.print]

view NotFound() at else in Frame {
  <title>"Not found · Freezer Meal Swap"</title>
  <div class="empty">
    <h1>"There's nothing in this drawer"</h1>
    <a class="button" href="/">"Back to the cooks"</a>
  </div>
}
