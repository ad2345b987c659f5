// A swap board where home cooks rank one another's dishes, and circles of them trade.
import ./views/circles
import ./views/cooks
import ./views/frame { Frame }
import ./views/labels
import ./views/turns
import ./views/board

view NotFound() at else in Frame {
  <title>"Not found · Freezer Meal Swap"</title>
  <div class="empty">
    <h1>"There's nothing in this drawer"</h1>
    <a class="button" href="/">"Back to the cooks"</a>
  </div>
}
