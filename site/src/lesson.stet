// What the reader has chosen so far, and the schedules that follow from it.
import router
import extra/undo
import ./rules/order { Limit, Order }
import ./rules/scenario { Scenario }
import ./rules/schedule { Schedule }
import ./rules/search { best_schedule }
import ./rules/traffic { FlightId, Place }

pub var scenario = Scenario.from_word(router.query("traffic") else "") else Scenario.morning
pub var order = Order.first_come()
pub var limit: Limit = 1
pub var is_revealed = false
var history = undo.History<Order>.new()

pub live can_undo = @history.can_undo()
pub live traffic = @scenario.traffic()
pub live first_come = Schedule(@traffic, Order.first_come())
pub live yours = Schedule(@traffic, @order)
pub live best = best_schedule(@traffic, @limit)

pub fn set_order(next: Order) { @history.change(edit @order, it => it = next) }

pub fn move(id: FlightId, place: Place) { set_order(@order.moved(id, place)) }

pub fn take_back() { @history.undo(edit @order) }

pub fn set_limit(places: Limit) { @limit = places }

pub fn toggle_answer() { @is_revealed = not @is_revealed }

// New traffic is a new puzzle, so everything but the limit starts over.
pub fn choose(next: Scenario) {
  if next == @scenario { return }
  @scenario = next
  @order = Order.first_come()
  @history.clear()
  @is_revealed = false
  router.replace("?traffic={next.word()}")
}
