// The wake table, beside a picture of whichever pair the reader picks from it.
import fields
import extra/data_table
import ../rules/wake { Weight, gap, longest_gap, shortest_gap }
import ../words { clock }
import ./plane { Plane }

data Pair { leader: Weight, follower: Weight }

data LeaderRow { leader: Weight }
LeaderRow is fields.Fields

pub view PairFigure() {
  var pair = Pair { leader: :super, follower: :light }

  <figure id="pair" class="scope dark">
    <div class="example">
      <Picture pair={@pair}/>
      <div class="toolbar">
        <p role="status">{describe(@pair)}</p>
        <button
          class="primary"
          disabled={@pair.leader == @pair.follower}
          on.click={@pair = Pair { leader: @pair.follower, follower: @pair.leader }}
        >
          "Swap them"
        </button>
      </div>
    </div>
    <div class="gaps">
      <hgroup>
        <h3>"The gap between landings"</h3>
        <p>
          "These are invented, in minutes and seconds. Pick any pair. The aircraft behind is along the top."
        </p>
      </hgroup>
      <GapTable chosen={edit @pair}/>
    </div>
  </figure>
}

fn describe(pair: Pair) -> Text {
  seconds = gap(pair.leader, pair.follower)
  reason = if seconds == shortest_gap {
    "That’s just the time it takes to clear the runway."
  } else {
    "For {clock(seconds - shortest_gap)} of that, the runway stands empty."
  }

  "A {pair.follower.label} behind a {pair.leader.label} needs {clock(seconds)}. {reason}"
}

view Picture(pair: Pair) {
  seconds = gap(pair.leader, pair.follower)
  percent = 100 * seconds / longest_gap

  <div class="picture" aria-hidden="true">
    <span class="trail weight-{pair.leader.name}" style.width="{percent}%"></span>
    <span class="ruler" style.width="{percent}%">{clock(seconds)}</span>
    <span class="aircraft" style.left="0%">
      <b>{pair.leader.label}</b><Plane weight={pair.leader}/>
    </span>
    <span class="aircraft" style.left="{percent}%">
      <b>{pair.follower.label}</b><Plane weight={pair.follower}/>
    </span>
  </div>
}

view GapTable(edit chosen: Pair) {
  live columns = [data_table.column("leader", "In front", sortable: false)]
    + Weight.all.map(weight => data_table.column(weight.name, weight.label, has_data: false))
  live rows = data_table.table(
    Weight.all.map(leader => LeaderRow { leader }),
    row => row.leader.name,
    @columns,
  )

  <data_table.Table table={@rows} label="Required gaps" cards={false}>
    view cell(row, field) {
      if Weight.from_name(field) is some(follower) {
        pair = Pair { leader: row.leader, follower }
        seconds = gap(row.leader, follower)
        <button
          class="plain cell"
          style.background-color="rgb(255 170 40 / {(seconds - shortest_gap) / 4}%)"
          aria-label="{follower.label} behind {row.leader.label}: {clock(seconds)}"
          aria-pressed={@chosen == pair}
          on.click={@chosen = pair}
        >
          {clock(seconds)}
        </button>
      } else {
        <b class="leader weight-{row.leader.name}">{row.leader.label}</b>
      }
    }
  </data_table.Table>
}
