// What the reader has chosen so far, and the schedules that follow from it.
import extra/undo
import ./order { Limit, Order }
import ./scenario { Scenario }
import ./schedule { Schedule }
import ./search { best_schedule }
import ./traffic { Traffic }

// The page keeps one of these, so no handler can leave it showing a schedule that's for other
// traffic, or an answer that's for another limit.
pub type Puzzle {
  pub readonly scenario: Scenario,
  pub readonly limit: Limit,
  pub readonly is_revealed: Bool,
  pub readonly traffic: Traffic,
  pub readonly first_come: Schedule,
  pub readonly yours: Schedule,
  pub readonly best: Schedule,
  history: undo.History<Order>,
}
  claim @traffic == @scenario.traffic()
  claim @first_come == Schedule(@traffic, Order.first_come())
  claim @yours == Schedule(@traffic, @yours.order)
  claim @best == best_schedule(@traffic, @limit)
  // This is what that means to the reader, however the answer was found.
  claim @best.traffic == @traffic and @best.order.is_within(@limit)
  claim every rival: Schedule {
    if rival.traffic == @traffic and rival.order.is_within(@limit) {
      @best.finish() <= rival.finish()
    }
  }

pub fn Puzzle.new(scenario: Scenario, limit: Limit) -> Puzzle {
  claim result.scenario == scenario and result.limit == limit
  claim result.yours.order == Order.first_come()
  claim not result.is_revealed and not result.can_undo()

  traffic = scenario.traffic()
  first_come = Schedule(traffic, Order.first_come())
  Puzzle {
    scenario,
    limit,
    is_revealed: false,
    traffic,
    first_come,
    yours: first_come,
    best: best_schedule(traffic, limit),
    history: undo.History<Order>.new(),
  }
}

// New traffic is a new puzzle, so everything but the limit starts over.
pub fn Puzzle.choose(edit self, next: Scenario) {
  claim @scenario == next and @limit == old @limit
  claim if next == old @scenario {
    identical(self, old self)
  } else {
    @yours.order == Order.first_come() and not @is_revealed and not @can_undo()
  }

  if next != @scenario { self = Puzzle(next, @limit) }
}

pub fn Puzzle.set_limit(edit self, limit: Limit) {
  claim identical(self, Puzzle { ..old self, limit, best: @best })

  if limit == @limit { return }
  @limit = limit
  @best = best_schedule(@traffic, limit)
}

pub fn Puzzle.toggle_answer(edit self) {
  claim identical(self, Puzzle { ..old self, is_revealed: not old @is_revealed })

  @is_revealed = not @is_revealed
}

pub fn Puzzle.set_order(edit self, next: Order) {
  claim @yours.order == next
  claim identical(self, Puzzle { ..old self, yours: @yours, history: @history })

  if next == @yours.order { return }
  @history.record(@yours.order)
  @yours = Schedule(@traffic, next)
}

pub fn Puzzle.can_undo(self) -> Bool { @history.can_undo() }

pub fn Puzzle.take_back(edit self) {
  claim identical(self, Puzzle { ..old self, yours: @yours, history: @history })

  var order = @yours.order
  @history.undo(edit order)
  @yours = Schedule(@traffic, order)
}
