// Whether an order keeps the limit, and whether any other that does is faster.
import ./landing { Landing, are_from, is_listed, landings }
import ./order { Limit, Order, may_take }
import ./puzzle { Puzzle }
import ./schedule { Schedule }

// `broken` holds those who are too far from their turns, after a move or a delay.
pub type Verdict = broken(List<Landing>) | kept | fastest

// `order` is the reader's, or the one that dropping a held card would give.
pub fn verdict_on(puzzle: Puzzle, order: Order) -> Verdict {
  spec yours = Schedule(puzzle.traffic, order)
  spec is_kept = every place, id in yours.order.ids { (place - id).abs() <= puzzle.limit }
  claim (result is :broken(_)) == not is_kept
  claim if result is :broken(named) {
    are_from(named, yours) and every place, id in yours.order.ids {
      is_listed(id, named) == ((place - id).abs() > puzzle.limit)
    }
  }

  // This doesn't mention the revealed order, so it would fail if that were ever out of date.
  claim (result is :fastest)
    == (is_kept and every rival: Schedule {
      if rival.traffic == yours.traffic and rival.order.is_within(puzzle.limit) {
        yours.finish() <= rival.finish()
      }
    })

  claim never panics

  schedule = Schedule(puzzle.traffic, order)
  too_far = landings(schedule).filter(landing => is_too_far(landing, puzzle.limit))
  if not too_far.is_empty() { return :broken(too_far) }
  if schedule.finish() > puzzle.best.finish() { :kept } else { :fastest }
}

pub fn is_too_far(landing: Landing, limit: Limit) -> Bool {
  claim result == ((landing.place - landing.id).abs() > limit)

  not may_take(landing.id, landing.place, limit)
}
