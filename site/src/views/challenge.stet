// The reader picks a limit, and tries to find the best order that keeps it.
import ../lesson
import ../rules/landing { Landing }
import ../rules/order { allowed_counts }
import ../rules/schedule { Schedule }
import ../rules/traffic { flight_count }
import ../rules/verdict { is_too_far }
import ../words { clock, name_list, places }
import ./history_buttons { HistoryButtons }
import ./lineup/lineup { Lineup, reordering }
import ./plane { Plane }
import ./sharing { Sharing }

pub view Challenge() {
  live cards = reordering(:across)

  // While a card is held, the cards and the verdict show what dropping it would do.
  live shown = @cards.schedule

  <figure id="challenge" class="scope dark">
    <LimitPicker/>
    <div class="toolbar">
      <hgroup>
        <h3>"Your order"</h3>
        <p>"It’s the one on the timeline above, and you can drag it here too."</p>
      </hgroup>
      <HistoryButtons/>
    </div>
    <Lineup order={@cards} label="Your order" class="cards">
      view row(landing) { <Card landing={landing}/> }
    </Lineup>
    <div class="toolbar">
      <Verdict schedule={@shown}/>
      <button class="primary" on.click={toggle_answer()}>
        if lesson.is_revealed { "Hide the best order" } else { "Reveal the best order" }
      </button>
    </div>
    <Sharing order={@shown.order}/>
  </figure>
}

fn toggle_answer() {
  lesson.toggle_answer()
  if lesson.is_revealed { Window.scroll_into_view("comparison") }
}

view LimitPicker() {
  allowed = allowed_counts[lesson.limit]
  possible = allowed_counts[flight_count - 1]

  <div class="toolbar limit">
    <hgroup>
      <h3>"Nobody moves more than {places(lesson.limit)}"</h3>
      <p>"That allows {allowed.with_commas()} of the {possible.with_commas()} possible orders."</p>
    </hgroup>
    <div class="limits" role="group" aria-label="Limit">
      for limit in 0..flight_count {
        <button
          aria-label={places(limit)}
          aria-pressed={limit == lesson.limit}
          on.click={lesson.set_limit(limit)}
        >
          "{limit}"
        </button>
      }
    </div>
  </div>
}

view Card(landing: Landing) {
  breaks_limit = is_too_far(landing, lesson.limit)

  <div class="flight" class.too-far={breaks_limit}>
    <span class="place">"{landing.place + 1}"</span>
    <Plane weight={landing.flight.weight}/>
    <b>{landing.flight.name}</b>
    <span class="weight weight-{landing.flight.weight.name}">{landing.flight.weight.label}</span>
    <small>
      {words.shift(landing.shift)}
      if breaks_limit { ", too far" }
    </small>
  </div>
}

view Verdict(schedule: Schedule) {
  live finish = schedule.finish()

  <p class="verdict" role="status">
    match lesson.verdict(schedule.order) {
      :broken(too_far) => {
        <b class="later">"Promise broken."</b>
        " {name_list(too_far.map(landing => landing.flight.name))} "
        if too_far.size == 1 {
          "is too far from its turn."
        } else {
          "are too far from their turns."
        }
      }
      :kept => {
        <b>"Promise kept."</b>
        " You finish at {clock(@finish)}, and there’s a faster way."
      }
      :fastest => {
        <b class="sooner">"As fast as it gets."</b>
        " You finish at {clock(@finish)}, and no order within this limit beats that."
      }
    }
  </p>
}
