// Both lists have these, and they act on the one order that the lists share.
import ../lesson
import ../rules/order { Order }

pub view HistoryButtons() {
  <button disabled={not lesson.can_undo} on.click={lesson.take_back()}>"Undo"</button>
  <button
    disabled={lesson.order == Order.first_come()}
    on.click={lesson.set_order(Order.first_come())}
  >
    "Start over"
  </button>
}
