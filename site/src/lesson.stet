// The page's state. It's all in one Puzzle, whose claims hold whatever the reader does.
import router

import ./rules/link { Link }
import ./rules/order { Limit, Order }
import ./rules/puzzle { Puzzle }
import ./rules/scenario { Scenario }
import ./rules/traffic { FlightId, Place }
import ./rules/verdict { verdict_on }

pub live linked = Link(router.query("traffic") else "")

var current = Puzzle(@linked.scenario, 1)

// A view reads just the parts that it needs, so that a move doesn't work out the chart again.
pub live scenario = @current.scenario
pub live traffic = @current.traffic
pub live order = @current.yours.order
pub live limit = @current.limit
pub live is_revealed = @current.is_revealed
pub live can_undo = @current.can_undo()
pub live first_come = @current.first_come
pub live yours = @current.yours
pub live best = @current.best
pub live verdict = verdict_on(@current)

// Back and Forward can change the address without loading the page again.
task follow_address {
  restart on @linked

  @current.choose(@linked.scenario)
}

pub fn set_order(next: Order) { @current.set_order(next) }

pub fn move(id: FlightId, place: Place) { set_order(@order.moved(id, place)) }

pub fn take_back() { @current.take_back() }

pub fn set_limit(places: Limit) { @current.set_limit(places) }

pub fn toggle_answer() { @current.toggle_answer() }

pub fn choose(next: Scenario) {
  @current.choose(next)
  router.replace("?traffic={next.word()}")
}
