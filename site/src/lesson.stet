// The page's state. What it shows is all in one Puzzle, whose claims hold whatever the reader does.
import router
import extra/sortable { Move }

import ./rules/link { Link }
import ./rules/order { Limit, Order }
import ./rules/puzzle { Change, Puzzle }
import ./rules/scenario { Scenario }
import ./rules/schedule { Schedule }
import ./rules/traffic { FlightId, Place }
import ./rules/verdict { Verdict, verdict_on }

live linked = Link.from_query(router.url.cut('#').0.cut('?').1 else "")

var current = Puzzle(@linked)

// The addresses from which the reader has gone on to other traffic.
var left_behind = Set<Text>()

// A view reads just the parts that it needs, so that a move doesn't work out the chart again.
pub live scenario = @current.scenario
pub live traffic = @current.traffic
pub live order = @current.yours.order
pub live limit = @current.limit
pub live unknown = @current.unknown
pub live is_revealed = @current.is_revealed
pub live can_undo = @current.can_undo()
pub live first_come = @current.first_come
pub live yours = @current.yours
pub live best = @current.best

// Back and Forward can change the address without loading the page again.
task follow_address {
  loop {
    await Window.wait_for(["popstate"])
    @current.follow(@linked, @left_behind.has(router.url))
  }
}

fn address() -> Href {
  safe_href("?{@current.link().query()}") else panic("a query is a safe link")
}

// Every change that's made on the page goes through here, which keeps the address in step with it.
fn make(change: Change) {
  match @current.apply(change) {
    :leave => {}
    :rewrite => router.replace(address())
    :add_step => {
      @left_behind.add(router.url)
      router.step(address())
    }
  }
}

// Rows and cards are known by their aircraft's names, which last through a delay. Keyed by id, the
// row that has the focus could turn into another aircraft's.
pub fn name_of(id: FlightId) -> Text { @traffic.flights[id].name }

fn id_of(name: Str) -> FlightId { @traffic.id_of(name) else panic("every row is a flight") }

// The reader's schedule, as it would be if the row or card that's held were dropped.
pub fn preview(planned: Move<Text>?) -> Schedule {
  held = planned else return @yours
  Schedule(@traffic, @order.moved(id_of(held.id), held.to.index))
}

pub fn verdict(tried: Order) -> Verdict { verdict_on(@current, tried) }

pub fn choose(next: Scenario) { make(:choose(next)) }

pub fn set_limit(places: Limit) { make(:set_limit(places)) }

pub fn toggle_answer() { make(:toggle_answer) }

pub fn set_order(next: Order) { make(:set_order(next)) }

pub fn move(name: Str, place: Place) { set_order(@order.moved(id_of(name), place)) }

pub fn delay(name: Str) { make(:delay(id_of(name))) }

pub fn take_back() { make(:take_back) }
