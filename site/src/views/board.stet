// The reader's timeline, with a row for each flight that can be dragged to another place.
import ../lesson
import ../rules/custom { latest_ready }
import ../rules/delay { can_delay }
import ../rules/runway { gap_behind }
import ../words { clock, name_list }
import ./editor { Editor }
import ./history_buttons { HistoryButtons }
import ./lineup/lineup { Lineup, reordering }
import ./score { Score }
import ./strip { Strip, StripKey }
import ./timeline { Axis, RunwayBar, RunwayKey, scale_for }

pub view Board() {
  live rows = reordering(:down)

  // While a row is held, everything here shows what dropping it would do.
  live shown = @rows.schedule

  // The axis never gets shorter than first come, first served, so that a saving shows as empty
  // room.
  live scale = scale_for(max(@shown.finish(), lesson.first_come.finish()))

  <figure id="board" class="scope dark" tabindex="-1">
    <Toolbar/>
    <Score schedule={@shown}/>
    <div>
      <div class="board-row ruler">
        <small>"Aircraft"</small><small class="ready">"Ready"</small>
        <Axis scale={@scale}/><small class="when">"Lands at"</small>
      </div>
      <Lineup order={@rows} label="Landing order" class="strips">
        view row(landing) {
          <Strip
            landing={landing}
            gap={gap_behind(@shown, landing.place)}
            scale={@scale}
            is_any_lifted={@rows.is_any_lifted}
            on.delay={lesson.delay(landing.flight.name)}
          />
        }
      </Lineup>
      <div class="board-row ruler">
        <b>"Runway"</b><RunwayBar schedule={@shown} scale={@scale}/>
      </div>
      <DelayLimit/>
    </div>
    <figcaption class="keys"><StripKey/><RunwayKey/></figcaption>
  </figure>
}

// Says why a row's button has stopped working.
view DelayLimit() {
  live stuck = lesson.traffic.flights.filter(flight => not can_delay(flight))

  <p class="delay-limit muted" role="status">
    if not @stuck.is_empty() {
      "{name_list(@stuck.map(flight => flight.name))} can’t be delayed any more, since the latest ready time is {clock(latest_ready)}."
    }
  </p>
}

view Toolbar() {
  var is_editing = false

  task discard_the_form_when_the_traffic_changes {
    restart on lesson.scenario

    @is_editing = false
  }

  fn open_form() {
    @is_editing = true
    Window.focus("name-0")
  }

  fn close_form() {
    @is_editing = false
    Window.focus("edit-traffic")
  }

  <div class="toolbar">
    <hgroup>
      <h3>{lesson.scenario.title()}</h3>
      <p>
        <b>"Drag a row up or down."</b>" Every change is measured against first come, first served."
      </p>
    </hgroup>
    <button id="edit-traffic" aria-expanded={@is_editing} on.click={open_form()}>
      "Edit this traffic"
    </button>
    <HistoryButtons/>
  </div>
  if @is_editing { <Editor on.close={close_form()}/> }
}
