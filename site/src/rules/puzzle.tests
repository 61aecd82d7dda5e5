import ./traffic { Flight, Place }

// With only two kinds of traffic, a step often chooses the one that's already there.
type Step =
  | move(FlightId, Place)
  | delay(FlightId)
  | start_over
  | copy_best
  | take_back
  | limit(Limit)
  | toggle
  | choose(Bool)

// This has ties, and flights that can take one more delay, or none.
const near_the_end = "A.S.1110-B.L.1110-C.H.1140-D.L.1140-E.M.1169-F.L.1170-G.H.1171-H.L.1200"

// A plain model of the page, which knows the aircraft by their names and has no ids.
data Seen { title: Text, arrivals: List<Flight>, sequence: List<Text> }

fn fresh(scenario: Scenario) -> Seen {
  arrivals = scenario.traffic().flights
  Seen { title: scenario.title(), arrivals, sequence: arrivals.map(flight => flight.name) }
}

fn Seen.reordered(self, order: Order) -> Seen {
  Seen { ..self, sequence: order.ids.map(id => @arrivals[id].name) }
}

// The late aircraft lets past those that are now ready before it.
fn Seen.delayed(self, late: FlightId) -> Seen {
  if @arrivals[late].ready + 30 > 1200 { return self }
  var arrivals = @arrivals
  arrivals[late].ready += 30
  for at in late..7 {
    if arrivals[at + 1].ready < arrivals[at].ready { arrivals.swap(at, at + 1) }
  }

  Seen { title: "Custom traffic", arrivals, sequence: @sequence }
}

fn seen_in(puzzle: Puzzle) -> Seen {
  arrivals = puzzle.traffic.flights
  Seen {
    title: puzzle.scenario.title(),
    arrivals,
    sequence: puzzle.yours.order.ids.map(id => arrivals[id].name),
  }
}

test "Undo goes back through the moves and delays since the traffic was chosen" (
  steps: List<Step>,
) {
  other = Scenario.from_word(each("club", near_the_end)) else panic("no such traffic")
  var puzzle = Puzzle(Link.to(:morning)), tried: List<Seen> = [fresh(:morning)]
  for step in steps {
    var next = tried[tried.size - 1]
    match step {
      :move(id, place) => {
        order = puzzle.yours.order.moved(id, place)
        next = next.reordered(order)
        puzzle.set_order(order)
      }
      :delay(id) => {
        next = next.delayed(id)
        puzzle.delay(id)
      }
      :start_over => {
        next = next.reordered(Order.first_come())
        puzzle.set_order(Order.first_come())
      }
      :copy_best => {
        order = puzzle.best.order
        next = next.reordered(order)
        puzzle.set_order(order)
      }
      :take_back => {
        if tried.size > 1 { _ = tried.pop() }
        next = tried[tried.size - 1]
        puzzle.take_back()
      }
      :limit(limit) => puzzle.set_limit(limit)
      :toggle => puzzle.toggle_answer()
      :choose(is_other) => {
        chosen = if is_other { other } else { Scenario.morning }
        if chosen != puzzle.scenario {
          next = fresh(chosen)
          tried = [next]
        }

        _ = puzzle.choose(chosen)
      }
    }

    if next != tried.last() { tried.push(next) }
    expect seen_in(puzzle) == next and puzzle.can_undo() == (tried.size > 1)
    expect Link.from_query(puzzle.link().query()) == puzzle.link()
  }
}

test "Undo keeps the last 1,000 steps" {
  var puzzle = Puzzle(Link.to(:morning))
  for _ in 0..1001 {
    order = puzzle.yours.order
    puzzle.set_order(order.moved(order.ids[0], 1))
  }

  for _ in 0..1000 {
    expect puzzle.can_undo()
    puzzle.take_back()
  }

  expect not puzzle.can_undo() and puzzle.link().query() == "traffic=morning&order=21345678"
}
