// A table of what an order does to each flight.
import extra/data_table { column }

import ../rules/landing { Landing, direction, landings }
import ../rules/schedule { Schedule }
import ../words { clock, difference }
import ./plane { Plane }

pub view Outcomes(schedule: Schedule) {
  live rows = landings(schedule)
  live largest = @rows.map(landing => landing.change.abs()).max() else 0
  live columns = [
    column("place", "Lands"),
    column("shift", "Moves"),
    column("time", "Was → now"),
    column("change", "Change"),
  ]
  live outcomes =
    data_table.table(@rows, landing => "{landing.id}", @columns, default_sort: "place")

  <data_table.Table
    table={@outcomes}
    label="Who gains, and who waits"
    cards={false}
    class="outcomes"
  >
    view cell(landing, field) {
      match field {
        "place" => <span class="who">
          "{landing.place + 1} "<Plane weight={landing.flight.weight}/><b>{landing.flight.name}</b>
        </span>
        "shift" => "{words.shift(landing.shift)}"
        "time" => <span>
          <span class="was same">"{clock(landing.time - landing.change)} → "</span>
          {clock(landing.time)}
        </span>
        else => <Change seconds={landing.change} largest={@largest}/>
      }
    }
  </data_table.Table>
}

// A bar that grows left from the middle for a gain, and right for a loss.
view Change(seconds: Int, largest: Int) {
  <span class="change {direction(seconds).name}">
    <span class="bar">
      if seconds != 0 { <i style.width="{50 * seconds.abs() / largest}%"></i> }
    </span>
    <span>{difference(seconds)}</span>
  </span>
}
