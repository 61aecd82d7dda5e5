// What the reader has chosen so far, and the schedules that follow from it.
import extra/undo
import ./custom { are_allowed }
import ./delay { can_delay, delayed, is_delay, keeps_turns }
import ./link { Link, Unknown, is_truthful }
import ./order { Limit, Order }
import ./scenario { Scenario }
import ./schedule { Schedule }
import ./search { best_schedule }
import ./traffic { FlightId, Traffic }

// What Undo brings back. An order's ids only mean something beside their traffic.
data Attempt { scenario: Scenario, order: Order }

// All that the reader can do on the page itself.
pub type Change =
  | choose(Scenario)
  | set_limit(Limit)
  | toggle_answer
  | set_order(Order)
  | delay(FlightId)
  | take_back

// What a change does to the address. Undo can't take back new traffic, so that's a step for Back.
pub type AddressUpdate = leave | rewrite | add_step

// The page keeps one of these, so no handler can leave it showing a schedule that's for other
// traffic, or an answer that's for another limit.
pub type Puzzle {
  pub readonly scenario: Scenario,
  pub readonly limit: Limit,
  pub readonly unknown: Unknown,
  pub readonly is_revealed: Bool,
  pub readonly traffic: Traffic,
  pub readonly first_come: Schedule,
  pub readonly yours: Schedule,
  pub readonly best: Schedule,
  history: undo.History<Attempt>,
}
  // No notice outlasts the part that it's about.
  claim is_truthful(@unknown, @scenario, @yours.order, @limit)
  claim @traffic == @scenario.traffic() and are_allowed(@traffic.flights)
  claim @history.max_steps > 0
  claim @first_come == Schedule(@traffic, Order.first_come())
  claim @yours == Schedule(@traffic, @yours.order)
  claim @best == best_schedule(@traffic, @limit)
  // This is what that means to the reader, however the answer was found.
  claim @best.traffic == @traffic and @best.order.is_within(@limit)
  claim every rival: Schedule {
    if rival.traffic == @traffic and rival.order.is_within(@limit) {
      @best.finish() <= rival.finish()
    }
  }

pub fn Puzzle.new(link: Link) -> Puzzle {
  claim result.link() == link
  claim not result.is_revealed and not result.can_undo()

  traffic = link.scenario.traffic()
  Puzzle {
    scenario: link.scenario,
    limit: link.limit,
    unknown: link.unknown,
    is_revealed: false,
    traffic,
    first_come: Schedule(traffic, Order.first_come()),
    yours: Schedule(traffic, link.order),
    best: best_schedule(traffic, link.limit),
    history: undo.History<Attempt>.new(),
  }
}

// What belongs in the address.
pub fn Puzzle.link(self) -> Link {
  claim result.scenario == @scenario and result.order == @yours.order and result.limit == @limit
  claim result.unknown == @unknown

  Link.to(@scenario, order: @yours.order, limit: @limit, unknown: @unknown)
}

// Shows what the address holds after Back or Forward. It starts afresh for other traffic, and at an
// address that `was_left` by choosing new traffic, since delays may have made the new the same as
// the old. Otherwise it's one more change, which Undo can take back.
pub fn Puzzle.follow(edit self, link: Link, was_left: Bool) {
  claim @link() == link
  claim if link == old @link() and not was_left { identical(self, old self) }
  claim if link.scenario != old @scenario or was_left { not @is_revealed and not @can_undo() }

  if was_left or link.scenario != @scenario {
    self = Puzzle(link)
  } else {
    @set_order(link.order)
    @set_limit(link.limit)
    @unknown = link.unknown
  }
}

// Whoever makes a change is told what to do with the address, so it can't be forgotten.
pub fn Puzzle.apply(edit self, change: Change) -> AddressUpdate {
  claim if result == :leave { @link() == old @link() }

  match change {
    :choose(next) => return @choose(next)
    :set_limit(limit) => @set_limit(limit)
    :toggle_answer => {
      @toggle_answer()
      return :leave
    }
    :set_order(next) => @set_order(next)
    :delay(late) => @delay(late)
    :take_back => @take_back()
  }

  :rewrite
}

// New traffic is a new puzzle, so everything but the limit starts over. Traffic that isn't new
// keeps the reader's work. Picking it clears the notices, but writing it in the form does nothing
// at all.
fn Puzzle.choose(edit self, next: Scenario) -> AddressUpdate {
  spec is_retyped = next is :custom(written) and written.traffic == old @traffic
  claim @limit == old @limit
  claim if is_retyped {
    identical(self, old self)
  } else {
    @scenario == next and @unknown == Unknown {}
  }

  claim if next == old @scenario or is_retyped {
    identical(self, Puzzle { ..old self, unknown: @unknown }) and result != :add_step
  } else {
    @yours.order == Order.first_come()
      and not @is_revealed
      and not @can_undo()
      and result == :add_step
  }

  if @is_new(next) {
    self = Puzzle(Link.to(next, limit: @limit))
    return :add_step
  }

  if next is :custom(_) { return :leave }
  @unknown = Unknown {}
  :rewrite
}

// Written flights have no title of their own, so they're new only if they differ from those shown.
// Any other traffic is new whenever its title differs, even if custom flights match it.
fn Puzzle.is_new(self, next: Scenario) -> Bool {
  if next is :custom(written) { written.traffic != @traffic } else { next != @scenario }
}

fn Puzzle.set_limit(edit self, limit: Limit) {
  claim identical(self, Puzzle { ..old self, limit, best: @best, unknown: @unknown })
  claim @unknown == Unknown { ..old @unknown, limit: none }

  @unknown.limit = none
  if limit == @limit { return }
  @limit = limit
  @best = best_schedule(@traffic, limit)
}

fn Puzzle.toggle_answer(edit self) {
  claim identical(self, Puzzle { ..old self, is_revealed: not old @is_revealed })

  @is_revealed = not @is_revealed
}

fn Puzzle.set_order(edit self, next: Order) {
  claim @yours.order == next
  claim if next != old @yours.order { @previous() == old @attempt() }
  claim identical(self, Puzzle { ..old self, yours: @yours, history: @history, unknown: @unknown })
  claim @unknown == Unknown { ..old @unknown, order: none }

  @unknown.order = none
  if next == @yours.order { return }
  @history.record(@attempt())
  @yours = Schedule(@traffic, next)
}

// Unlike new traffic, a delay keeps the reader's work, and Undo can take it back.
fn Puzzle.delay(edit self, late: FlightId) {
  claim @limit == old @limit and @is_revealed == old @is_revealed

  // That's 30 seconds and 20:00, spelled out so that a slip in `can_delay` or its constants would
  // fail here.
  claim if old @traffic.flights[late].ready + 30 > 1200 {
    identical(self, old self)
  } else {
    is_delay(old @traffic, old @yours.order, late, @traffic, @yours.order)
      and keeps_turns(old @yours.order, @traffic, @yours.order)
      and @scenario is :custom(_)
      and @unknown == Unknown {}
      and @can_undo()
      and @previous() == old @attempt()
  }

  if not can_delay(@traffic.flights[late]) { return }
  (custom, order) = delayed(@traffic, @yours.order, late)
  @history.record(@attempt())
  @unknown = Unknown {}
  @show(Attempt { scenario: :custom(custom), order })
}

pub fn Puzzle.can_undo(self) -> Bool { @history.can_undo() }

fn Puzzle.take_back(edit self) {
  claim @attempt() == old @previous()
  claim @limit == old @limit and @is_revealed == old @is_revealed
  claim if @scenario == old @scenario {
    identical(self, Puzzle { ..old self, yours: @yours, history: @history, unknown: @unknown })
      and @unknown == Unknown { ..old @unknown, order: none }
  } else {
    @unknown == Unknown { limit: old @unknown.limit }
  }

  var attempt = @attempt()
  @history.undo(edit attempt)
  if attempt.scenario != @scenario { @unknown.traffic = none }
  @unknown.order = none
  @show(attempt)
}

fn Puzzle.attempt(self) -> Attempt { Attempt { scenario: @scenario, order: @yours.order } }

// What Undo would bring back.
fn Puzzle.previous(self) -> Attempt {
  var history = @history, attempt = @attempt()
  history.undo(edit attempt)
  attempt
}

// Puts this traffic and order on the page, and changes nothing else. So the caller has to clear any
// notice that it would make untrue.
fn Puzzle.show(edit self, attempt: Attempt) {
  proved require is_truthful(@unknown, attempt.scenario, attempt.order, @limit)

  // Only other traffic needs another search for the best order.
  if attempt.scenario == @scenario {
    @yours = Schedule(@traffic, attempt.order)
  } else {
    link = Link.to(attempt.scenario, order: attempt.order, limit: @limit, unknown: @unknown)
    self = Puzzle { ..Puzzle(link), is_revealed: @is_revealed, history: @history }
  }
}
