// The aircraft, as rows or cards to put in order. It's extra/sortable's list, with three
// workarounds that each have a file in this folder. They rely on how that list behaves in the
// browser, so watch their tests after a change of toolchain.
import browser
import extra/sortable

import ../../lesson
import ../../rules/landing { Landing, landings }
import ./edge_scroll { stop_at_the_ends }
import ./put_back { putting_back }
import ./row_button { guard_dimmed_buttons }

// The reader's order, as one list has it. A drop changes it for the whole page.
pub helper reordering(flow: sortable.Flow) {
  pub live board = sortable.board(
    [lesson.order.ids],
    id => lesson.name_of(id),
    id => lesson.name_of(id),
    flow: flow,
    on.move: lesson.move(value.id, value.to.index),
  )

  pub live is_any_lifted = @board.holding is not none

  // A row was lifted by a click, a tap or a key, and isn't being dragged.
  pub live is_left_lifted = @is_any_lifted and not @board.is_pressed

  // While a row is held, this is what dropping it would give.
  pub live schedule = lesson.preview(@board.planned)
}

pub view Lineup(order: reordering, label: Str, row: view(Landing), ...ul) {
  live landed = landings(order.schedule)
  live returning = putting_back(order)
  live scrolling = stop_at_the_ends(order)

  <sortable.Column
    board={order.board}
    index={0}
    label={label}
    class.still={@returning.is_still}
    inert={@returning.is_inert}
    on.mount={
      @returning.attach(element)
      @scrolling.attach(element)
      guard_dimmed_buttons(order, element)
    }
    ...
  >
    view row(id) { row(@landed[order.schedule.order.place_of(id)]) }
  </sortable.Column>
}
