// The reader picks a limit, and tries to find the best order that keeps it.
import extra/sortable { Sortable }
import ../lesson
import ../rules/landing { Landing, landings }
import ../rules/order { allowed_counts, may_take }
import ../rules/traffic { flight_count }
import ../words { clock, name_list, places }
import ./board { HistoryButtons }
import ./plane { Plane }

pub view Challenge() {
  <figure id="challenge" class="scope dark">
    <LimitPicker/>
    <div class="toolbar">
      <hgroup>
        <h3>"Your order"</h3>
        <p>"It’s the one on the timeline above, and you can drag it here too."</p>
      </hgroup>
      <HistoryButtons/>
    </div>
    <Sortable
      items={landings(lesson.yours)}
      id={landing => landing.id}
      name={landing => landing.flight.name}
      label="Your order"
      flow={:across}
      class="cards"
      on.move={lesson.move(value.id, value.to.index)}
    >
      view row(landing) { <Card landing={landing}/> }
    </Sortable>
    <div class="toolbar">
      <Verdict/>
      <button class="primary" on.click={toggle_answer()}>
        if lesson.is_revealed { "Hide the best order" } else { "Reveal the best order" }
      </button>
    </div>
  </figure>
}

fn toggle_answer() {
  lesson.toggle_answer()
  if lesson.is_revealed { Window.scroll_into_view("comparison") }
}

view LimitPicker() {
  allowed = allowed_counts[lesson.limit]
  possible = allowed_counts[flight_count - 1]

  <div class="toolbar limit">
    <hgroup>
      <h3>"Nobody moves more than {places(lesson.limit)}"</h3>
      <p>"That allows {allowed.with_commas()} of the {possible.with_commas()} possible orders."</p>
    </hgroup>
    <div class="limits" role="group" aria-label="Limit">
      for limit in 0..flight_count {
        <button
          aria-label={places(limit)}
          aria-pressed={limit == lesson.limit}
          on.click={lesson.set_limit(limit)}
        >
          "{limit}"
        </button>
      }
    </div>
  </div>
}

fn is_too_far(landing: Landing) -> Bool { not may_take(landing.id, landing.place, lesson.limit) }

view Card(landing: Landing) {
  <div class="flight" class.too-far={is_too_far(landing)}>
    <span class="place">"{landing.place + 1}"</span>
    <Plane weight={landing.flight.weight}/>
    <b>{landing.flight.name}</b>
    <small>
      {words.shift(landing.shift)}
      if is_too_far(landing) { ", too far" }
    </small>
  </div>
}

view Verdict() {
  live too_far = landings(lesson.yours).filter(is_too_far).map(landing => landing.flight.name)
  live finish = lesson.yours.finish()

  <p class="verdict" role="status">
    if not @too_far.is_empty() {
      <b class="later">"Promise broken."</b>
      " You’ve moved {name_list(@too_far)} too far."
    } else if @finish > lesson.best.finish() {
      <b>"Promise kept."</b>
      " You finish at {clock(@finish)}, and there’s a faster way."
    } else {
      <b class="sooner">"As fast as it gets."</b>
      " You finish at {clock(@finish)}, and no order within this limit beats that."
    }
  </p>
}
