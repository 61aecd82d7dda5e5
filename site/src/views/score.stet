import ../lesson
import ../rules/landing { direction }
import ../rules/runway { time_spent }
import ../rules/schedule { Schedule }
import ../words { clock, difference }

// The five figures by which an order is judged, each against first come, first served.
pub view Score(schedule: Schedule) {
  live setback = schedule.worst_setback(lesson.first_come)

  <dl class="score">
    <Measure
      label="Last landing"
      now={schedule.finish()}
      before={lesson.first_come.finish()}
      less="sooner"
      more="later"
    />
    <Measure
      label="Lost to wake"
      now={time_spent(schedule, :wake)}
      before={time_spent(lesson.first_come, :wake)}
    />
    <Measure
      label="Idle"
      now={time_spent(schedule, :idle)}
      before={time_spent(lesson.first_come, :idle)}
    />
    <Measure
      label="Total waiting"
      now={schedule.total_wait()}
      before={lesson.first_come.total_wait()}
    />
    <div>
      <dt>"Worst setback"</dt>
      <dd class="figure">{clock(@setback)}</dd>
      <dd class="{direction(@setback).name}">{words.worst_off(schedule)}</dd>
    </div>
  </dl>
}

view Measure(label: Str, now: Int, before: Int, less: Str = "less", more: Str = "more") {
  <div>
    <dt>{label}</dt>
    <dd class="figure">{clock(now)}</dd>
    <dd class="{direction(now - before).name}">{difference(now - before, less, more)}</dd>
  </div>
}
