// The reader's timeline, with a row for each flight.
import ../lesson
import ../rules/landing { landings }
import ../rules/runway { gap_behind }
import ./strip { Strip, StripKey }
import ./timeline { Axis, RunwayBar, RunwayKey, scale_for }

pub view Board() {
  live scale = scale_for(max(lesson.yours.finish(), lesson.first_come.finish()))

  <figure id="board" class="scope dark">
    <div>
      <div class="board-row ruler">
        <small>"Minutes"</small><Axis scale={@scale}/><small>"Lands at"</small>
      </div>
      <ul class="strips">
        for landing in landings(lesson.yours) {
          <li>
            <Strip landing={landing} gap={gap_behind(lesson.yours, landing.place)} scale={@scale}/>
          </li>
        }
      </ul>
      <div class="board-row ruler">
        <b>"Runway"</b><RunwayBar schedule={lesson.yours} scale={@scale}/>
      </div>
    </div>
    <figcaption class="keys"><StripKey/><RunwayKey/></figcaption>
  </figure>
}
