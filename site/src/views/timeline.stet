// The pieces that every timeline shares. They're placed by percentages, so that a timeline can
// stretch to any screen while its words stay the same size.
import ../rules/runway
import ../rules/schedule { Schedule }
import ../words { clock }

// `end` is the time at the right edge, and `step` is the time between labels.
pub data Scale { end: Int, step: Int }

// A phone has room for the labels of eight steps at most.
pub fn scale_for(finish: Int) -> Scale {
  step = 60 * max(2, finish / (8 * 60) + 1)
  Scale { end: (finish / step + 1) * step, step }
}

pub fn Scale.percent(self, seconds: Int) -> F64 { F64(seconds * 10_000 / @end) / 100.0 }

expect scale_for(780) == Scale { end: 840, step: 120 }
expect scale_for(959) == Scale { end: 960, step: 120 }
expect scale_for(960) == Scale { end: 1080, step: 180 }
expect scale_for(1660) == Scale { end: 1680, step: 240 }
expect scale_for(780).percent(210) == 25.0

pub view Axis(scale: Scale) {
  <div class="axis" aria-hidden="true">
    for tick in 0..=scale.end / scale.step {
      <span style.left="{scale.percent(tick * scale.step)}%">{clock(tick * scale.step)}</span>
    }
  </div>
}

pub view RunwayBar(schedule: Schedule, scale: Scale) {
  live spent = runway.Use.all.map(use => "{use.name} {clock(runway.time_spent(schedule, use))}")

  <div class="runway-bar" role="img" aria-label="Runway time: {@spent.join(", ")}">
    for i, stretch in runway.stretches(schedule) key i {
      <span
        class="use-{stretch.use.name}"
        style.left="{scale.percent(stretch.from)}%"
        style.width="{scale.percent(stretch.to - stretch.from)}%"
      ></span>
    }
    <i class="finish" style.left="{scale.percent(schedule.finish())}%"></i>
  </div>
}

pub view RunwayKey() {
  <span class="key"><i class="use-landing"></i>"Runway in use"</span>
  <span class="key"><i class="use-wake"></i>"Lost to wake"</span>
  <span class="key"><i class="use-idle"></i>"Next aircraft not here yet"</span>
}
