import ../rules/landing { Landing, landings }
import ../rules/schedule { Schedule }
import ../rules/tag_layout { Label, spread }
import ../rules/wake { shortest_gap }
import ./timeline { Scale }

// Names are placed in thousandths of a timeline's width. These are enough for half of a W, and for
// half of a name that's turned on its side, on the narrowest screens that draw them so.
const letter_reach = 8
const least_reach = 28

// A timeline's names, each as near to its aircraft as there's room for, with a line to it. The
// timeline's left edge is at `start`, and a name goes once its aircraft has left the runway.
pub view NameTags(schedule: Schedule, scale: Scale, start: Int = 0, are_above: Bool = false) {
  live landed = landings(schedule)
  live gone = @landed.count(landing => landing.time + shortest_gap <= start)
  live labels = @landed[@gone..].map(landing => label_for(landing, scale, start))
  live middles = spread(@labels, min(0, @labels.first()?.at else 0), 1000)

  <div class="name-tags" class.above={are_above} aria-hidden="true">
    // The flights are drawn by id, and not by place, since an element that's moved can't slide.
    for landing in @landed.sorted_by(landing => landing.id) {
      is_gone = landing.place < @gone
      middle = if is_gone { 0.0 } else { F64(@middles[landing.place - @gone]) / 10.0 }

      // On a longer scale the lines lean further, and need more height to be told apart.
      <svg
        class.gone={is_gone}
        style.height="{max(18, scale.end / 40)}px"
        viewBox="0 0 100 10"
        preserveAspectRatio="none"
      >
        <path d="M{scale.percent(landing.time - start)} 0v1L{middle} 9v1"/>
      </svg>
      <small class.gone={is_gone} style.left="{middle}%">{landing.flight.name}</small>
    }
  </div>
}

fn label_for(landing: Landing, scale: Scale, start: Int) -> Label {
  Label {
    at: i32(1000 * (landing.time - start) / scale.end),
    reach: u16(max(least_reach, letter_reach * landing.flight.name.size)),
  }
}
