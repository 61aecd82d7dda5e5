// What each limit buys in runway time, and what it costs in fairness.
import ./landing { setback_of }
import ./order { Limit, Order }
import ./schedule { Schedule }
import ./search { best_schedule }
import ./traffic { Traffic }

pub data Price { key limit: Limit, saved: Int, setback: Int }

pub fn price_of(traffic: Traffic, limit: Limit) -> Price {
  spec revealed = best_schedule(traffic, limit)
  claim result.limit == limit
  claim revealed.finish() + result.saved == Schedule(traffic, Order.first_come()).finish()
  claim result.setback == setback_of(revealed)
  claim result.saved >= 0

  // Where nothing is saved, nobody pays. The chart says that of a limit of 0 without looking.
  claim if result.saved == 0 { result.setback == 0 }
  claim if limit == 0 { result.saved == 0 }
  claim never panics except ["deep recursion"]

  first_come = Schedule(traffic, Order.first_come())
  best = best_schedule(traffic, limit)
  Price {
    limit,
    saved: first_come.finish() - best.finish(),
    setback: best.worst_setback(first_come),
  }
}

// The essay says so above the chart.
pub proof fn a_looser_limit_is_never_slower(traffic: Traffic, tight: Limit, loose: Limit) {
  require tight <= loose
  claim best_schedule(traffic, loose).finish() <= best_schedule(traffic, tight).finish()
}
