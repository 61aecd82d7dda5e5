import ./traffic { FlightId, Place }

// With only two kinds of traffic, a step often chooses the one that's already there.
type Step =
  | move(FlightId, Place)
  | start_over
  | copy_best
  | take_back
  | limit(Limit)
  | toggle
  | choose(Bool)

test "Undo goes back through the orders that were tried on this traffic" (steps: List<Step>) {
  var puzzle = Puzzle(Link.to(:morning)), tried: List<Order> = [Order.first_come()]
  for step in steps {
    var next = tried[tried.size - 1]
    match step {
      :move(id, place) => {
        next = next.moved(id, place)
        puzzle.set_order(next)
      }
      :start_over => {
        next = Order.first_come()
        puzzle.set_order(next)
      }
      :copy_best => {
        next = puzzle.best.order
        puzzle.set_order(next)
      }
      :take_back => {
        if tried.size > 1 { _ = tried.pop() }
        next = tried[tried.size - 1]
        puzzle.take_back()
      }
      :limit(limit) => puzzle.set_limit(limit)
      :toggle => puzzle.toggle_answer()
      :choose(is_club) => {
        chosen = if is_club { Scenario.club } else { Scenario.morning }
        if chosen != puzzle.scenario {
          next = Order.first_come()
          tried = [next]
        }

        puzzle.choose(chosen)
      }
    }

    if next != tried.last() { tried.push(next) }
    expect puzzle.yours.order == next and puzzle.can_undo() == (tried.size > 1)
  }
}
