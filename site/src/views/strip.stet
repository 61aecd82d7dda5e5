import ../rules/delay { can_delay, delay_seconds }
import ../rules/landing { Landing, direction }
import ../rules/wake { shortest_gap }
import ../words { clock, difference }
import ./lineup/row_button { RowButton }
import ./plane { Plane }
import ./timeline { Scale }

// One flight's row: when it could have landed, when it does, and the gap that it leaves behind it.
pub view Strip(landing: Landing, gap: Int, scale: Scale, is_any_lifted: Bool, on.delay) {
  flight = landing.flight
  touchdown = scale.percent(landing.time)

  // A lifted row has to be placed or put back before anyone is delayed. What a dimmed button does
  // is in lineup/row_button.stet.
  is_dimmed = is_any_lifted or not can_delay(flight)

  <div class="strip board-row">
    <div class="who weight-{flight.weight.name}">
      <b>{flight.name}</b>
      <small>{flight.weight.label}</small>
    </div>
    // The lane says this to a screen reader.
    <span class="ready" aria-hidden="true">{clock(flight.ready)}</span>
    <RowButton
      class="delay"
      aria-label="Delay {flight.name} by {clock(delay_seconds)}"
      is_dimmed={is_dimmed}
      on.press={on.delay()}
    >
      "+{clock(delay_seconds)}"
    </RowButton>
    // Each row starts to slide a little after the one above, so a delay is seen passing down.
    <div
      class="lane"
      style.transition-delay="{landing.place * 50}ms"
      role="img"
      aria-label="Ready at {clock(flight.ready)}, waits {clock(landing.wait)}"
    >
      <span
        class="waiting"
        style.left="{scale.percent(flight.ready)}%"
        style.width="{scale.percent(landing.wait)}%"
      ></span>
      <span
        class="gap"
        class.trail={gap > shortest_gap}
        style.left="{touchdown}%"
        style.width="{scale.percent(gap)}%"
      >
        if gap > shortest_gap { <small>{clock(gap)}</small> }
      </span>
      <span class="aircraft" style.left="{touchdown}%"><Plane weight={flight.weight}/></span>
    </div>
    <div class="when">
      <b><span class="sr-only">"Lands at "</span>{clock(landing.time)}</b>
      <small class="{direction(landing.change).name}">{difference(landing.change)}</small>
    </div>
  </div>
}

pub view StripKey() {
  <span class="key"><i class="waiting"></i>"Ready, and waiting"</span>
  <span class="key"><i class="gap trail"></i>"Wake gap"</span>
}
