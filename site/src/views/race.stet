// Plays the orders side by side, each on a runway of its own.
import icons { Icon }

import ../lesson
import ../rules/landing { landings }
import ../rules/runway { gap_behind }
import ../rules/schedule { Schedule }
import ../rules/traffic { flight_count }
import ../rules/wake { shortest_gap }
import ../words { clock, places }
import ./name_tags { NameTags }
import ./plane { Plane }
import ./timeline { Scale, scale_for }

// A minute on the runway takes a second on the screen.
const speed = 60.0

data Entrant { key label: Text, schedule: Schedule }

fn entrants() -> List<Entrant> {
  var found: List<Entrant> = [
    Entrant { label: "First come, first served", schedule: lesson.first_come },
    Entrant { label: "Your order", schedule: lesson.yours },
  ]
  if lesson.is_revealed {
    found.push(Entrant { label: "Best within {places(lesson.limit)}", schedule: lesson.best })
  }

  found
}

pub view Race() {
  var now = 0
  var is_playing = false

  live field = entrants()

  // The best order never finishes last, so it can be left out.
  live end = max(lesson.first_come.finish(), lesson.yours.finish())

  task rewind_when_an_order_changes {
    restart on @field

    @is_playing = false
    @now = 0
  }

  task play {
    run while @is_playing

    var exact = F64(@now), last_frame = await Window.next_frame()
    while @now < @end {
      frame = await Window.next_frame()

      // A hidden tab gets no frames, and the race shouldn't jump ahead when it's shown again.
      exact += speed * min(frame - last_frame, 100.0) / 1000.0
      last_frame = frame
      @now = exact.to_int_clamped(0, @end)
    }

    @is_playing = false
  }

  fn toggle() {
    if @now == @end { @now = 0 }
    @is_playing = not @is_playing
  }

  <figure id="race" class="scope dark">
    <div class="controls">
      <button class="primary" on.click={toggle()}>
        if @is_playing {
          <Icon name={icons.pause}/>"Pause"
        } else {
          <Icon name={icons.play}/>"Play"
        }
      </button>
      <input
        type="range"
        min="0"
        max={@end}
        aria-label="Clock"
        aria-valuetext={clock(@now)}
        value={@now}
        on.input={
          @is_playing = false
          @now = value
        }
      />
      <b role="timer">{clock(@now)}</b>
    </div>
    for entrant in @field {
      <Lane entrant={entrant} now={@now} scale={scale_for(@end)}/>
    }
  </figure>
}

view Lane(entrant: Entrant, now: Int, scale: Scale) {
  live landed = entrant.schedule.times.count(time => time <= now)

  <div class="lane">
    <p>
      <b>{entrant.label}</b>
      if @landed == flight_count {
        <span class="tally sooner">"All landed by {clock(entrant.schedule.finish())}"</span>
      } else {
        <span class="tally">"{@landed} of {flight_count} landed"</span>
      }
    </p>
    <div class="sky" aria-hidden="true">
      <div class="tarmac"></div>
      // The whole line slides left, so each aircraft reaches the runway at its landing time.
      <div class="line" style.left="{-scale.percent(now)}%">
        <Line schedule={entrant.schedule} now={now} scale={scale}/>
      </div>
      <div class="names"><NameTags schedule={entrant.schedule} scale={scale} start={now}/></div>
    </div>
  </div>
}

view Line(schedule: Schedule, now: Int, scale: Scale) {
  for landing in landings(schedule) {
    gap = gap_behind(schedule, landing.place)
    if gap > shortest_gap {
      <span
        class="trail"
        style.left="{scale.percent(landing.time)}%"
        style.width="{scale.percent(gap)}%"
      ></span>
    }
    <span
      class="aircraft"
      style.left="{scale.percent(landing.time)}%"
      style.opacity="{opacity(now - landing.time)}%"
    >
      <Plane weight={landing.flight.weight}/>
    </span>
  }
}

// An aircraft fades as it rolls out, and has gone before the next one can touch down.
fn opacity(since_landing: Int) -> Int { (5 * (shortest_gap - since_landing)).clamp(0, 100) }

expect [-300, 0, 50, 60].map(opacity) == [100, 100, 50, 0]
