// What each limit buys in runway time, and what it costs in fairness.
import ./order { Limit, Order }
import ./schedule { Schedule }
import ./search { best_schedule }
import ./traffic { Traffic }

pub data Price { key limit: Limit, saved: Int, setback: Int }

pub fn price_of(traffic: Traffic, limit: Limit) -> Price {
  claim result.saved >= 0

  first_come = Schedule(traffic, Order.first_come())
  best = best_schedule(traffic, limit)
  Price {
    limit,
    saved: first_come.finish() - best.finish(),
    setback: best.worst_setback(first_come),
  }
}
