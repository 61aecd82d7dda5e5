// Two runways, one above the other, with a thread that follows each flight between them.
import ../rules/landing { direction, landings }
import ../rules/schedule { Schedule }
import ../words { clock }
import ./name_tags { NameTags }
import ./plane { Plane }
import ./timeline { Axis, RunwayBar, Scale, scale_for }

pub view Comparison(before: Schedule, after: Schedule) {
  live scale = scale_for(before.finish())
  live saved = before.finish() - after.finish()

  <div id="comparison">
    <h4>"First come, first served"</h4>
    <NameTags schedule={before} scale={@scale} are_above={true}/>
    <div class="touchdowns before"><Touchdowns schedule={before} scale={@scale}/></div>
    <RunwayBar schedule={before} scale={@scale}/>
    <Threads before={before} after={after} scale={@scale}/>
    <RunwayBar schedule={after} scale={@scale}/>
    <div class="touchdowns after">
      <Touchdowns schedule={after} scale={@scale}/>
      if @saved > 0 {
        <span
          class="saved sooner"
          style.left="{@scale.percent(after.finish())}%"
          style.width="{@scale.percent(@saved)}%"
        >
          <b>"{clock(@saved)} saved"</b>
        </span>
      }
    </div>
    <NameTags schedule={after} scale={@scale}/>
    <h4>"The best order"</h4>
    <Axis scale={@scale}/>
  </div>
}

// The flights are drawn by id, and not by place, since an element that's moved can't slide.
view Touchdowns(schedule: Schedule, scale: Scale) {
  for landing in landings(schedule).sorted_by(landing => landing.id) {
    <span class="aircraft" aria-hidden="true" style.left="{scale.percent(landing.time)}%">
      <Plane weight={landing.flight.weight}/>
    </span>
  }
}

view Threads(before: Schedule, after: Schedule, scale: Scale) {
  <svg class="threads" viewBox="0 0 100 10" preserveAspectRatio="none" aria-hidden="true">
    for id in before.order.ids {
      (was, now) = (before.time_of(id), after.time_of(id))
      (from, to) = (scale.percent(was), scale.percent(now))
      <path class="{direction(now - was).name}" d="M{from} 0C{from} 5 {to} 5 {to} 10"/>
    }
  </svg>
}
