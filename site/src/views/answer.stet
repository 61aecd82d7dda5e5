// The best order within the limit, once the reader has asked for it.
import ../lesson
import ../words { places, winners_and_losers }
import ./comparison { Comparison }
import ./outcomes { Outcomes }
import ./score { Score }

pub view Answer() {
  live is_yours = lesson.order == lesson.best.order

  <div id="answer" class="scope dark">
    <div class="toolbar">
      <hgroup>
        <h3>"The best order within {places(lesson.limit)}"</h3>
        <p>"Of the orders that finish soonest, this has the smallest worst setback."</p>
      </hgroup>
      <button disabled={@is_yours} on.click={lesson.set_order(lesson.best.order)}>
        if @is_yours { "This is your order" } else { "Make it my order" }
      </button>
    </div>
    if lesson.best.finish() == lesson.first_come.finish() {
      <p><b>"No order within this limit finishes sooner than first come, first served."</b></p>
    }
    <Score schedule={lesson.best}/>
    <Comparison before={lesson.first_come} after={lesson.best}/>
    <hgroup>
      <h3>"Who gains, and who waits"</h3>
      <p>{winners_and_losers(lesson.best)}</p>
    </hgroup>
    <Outcomes schedule={lesson.best}/>
  </div>
}
