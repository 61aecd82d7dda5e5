// A chart with a column for each limit: the time that it saves, above the setback that it causes.
import ../lesson
import ../rules/landing { direction }
import ../rules/price { Price, price_of }
import ../rules/traffic { flight_count }
import ../words { clock, places }

pub view Prices() {
  <figure id="prices" class="scope dark" tabindex="-1">
    if lesson.is_revealed {
      <Chart/>
    } else {
      <div class="toolbar">
        <p>"This chart gives the answers away, so it’s covered until you’re ready."</p>
        <button class="primary" on.click={uncover()}>"Uncover the chart"</button>
      </div>
    }
  </figure>
}

// The answer opens further up the page too, which would push the chart out of sight.
fn uncover() {
  lesson.toggle_answer()
  Window.scroll_into_view("prices")
}

view Chart() {
  live prices = List.filled_by(flight_count, limit => price_of(lesson.traffic, limit))

  // Both kinds of bar share one scale. It covers at least a minute, since every bar may be 0.
  live tallest = max(@prices.map(it => max(it.saved, it.setback)).max() else 0, 60)

  <div class="toolbar">
    <hgroup>
      <h3>"The best order at every limit"</h3>
      <p>"Pick a column to change the limit."</p>
    </hgroup>
    <div class="keys">
      <span class="key sooner"><i></i>"Runway time saved"</span>
      <span class="key later"><i></i>"Worst setback"</span>
    </div>
  </div>
  <div class="chart">
    for price in @prices { <Column price={price} tallest={@tallest}/> }
  </div>
  <p class="reading" role="status">{reading(@prices, lesson.limit)}</p>
}

view Column(price: Price, tallest: Int) {
  <button
    class="plain"
    aria-label="{places(price.limit)}: saves {clock(price.saved)}, worst setback {clock(price.setback)}"
    aria-pressed={price.limit == lesson.limit}
    on.click={lesson.set_limit(price.limit)}
  >
    <span class="half sooner"><Bar seconds={price.saved} tallest={tallest}/></span>
    <span class="limit">
      <b>"{price.limit}"</b>
      <small>
        if price.limit == 1 { "place" } else { "places" }
      </small>
    </span>
    <span class="half later"><Bar seconds={price.setback} tallest={tallest}/></span>
  </button>
}

view Bar(seconds: Int, tallest: Int) {
  <i style.height="{150 * seconds / tallest}px"></i>
  <b>{clock(seconds)}</b>
}

// Says what the last place of this limit added.
fn reading(prices: [Price], limit: Int) -> Text {
  if limit == 0 {
    return "If nobody may move, that’s first come, first served. It saves nothing, and sets nobody back."
  }

  (tighter, chosen) = (prices[limit - 1], prices[limit])
  extra = chosen.saved - tighter.saved
  gain = if extra == 0 { "saves no more time" } else { "saves {clock(extra)} more" }
  cost = match direction(chosen.setback - tighter.setback) {
    :sooner => "falls from {clock(tighter.setback)} to"
    :same => "stays at"
    :later => "grows from {clock(tighter.setback)} to"
  }

  "Allowing {places(limit)} instead of {limit - 1} {gain}, and the worst setback {cost} {clock(chosen.setback)}."
}
