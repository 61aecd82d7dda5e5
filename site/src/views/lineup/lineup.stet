// The aircraft, as rows or cards to put in order. It's extra/sortable's list, kept from taking the
// page away from the reader.
import browser
import page
import extra/sortable

import ../../lesson
import ../../rules/landing { Landing, landings }
import ../../rules/traffic { FlightId }

// A press on a disabled button sends no click, and nor does a finger on a slider.
const unclickable = ":disabled, [type=range]"

// How many pixels are left beyond the list's end, when a drag has scrolled to it.
const margin = 16.0

// The reader's order, as one list has it. A drop changes it for the whole page.
pub helper reordering(flow: sortable.Flow) {
  pub live board = sortable.board(
    [lesson.order.ids],
    id => lesson.name_of(id),
    id => lesson.name_of(id),
    flow: flow,
    on.move: lesson.move(value.id, value.to.index),
  )

  pub live is_any_lifted = @board.holding is not none

  // While a row is held, this is what dropping it would give.
  pub live schedule = lesson.preview(@board.planned)
}

pub view Lineup(order: reordering, label: Str, row: view(Landing), ...ul) {
  live landed = landings(order.schedule)

  var list: HTMLElement? = none
  var is_focus_elsewhere = false

  // Where the page was scrolled to before this frame, which includes any scrolling by hand.
  var settled = 0.0

  // It was lifted by a click, a tap or a key, and isn't being dragged.
  live is_left_lifted = order.board.holding is not none and not order.board.is_pressed

  // The list starts to listen for clicks when a row is lifted, so this hears each one first.
  fn listen(list: HTMLElement) {
    window.on_click(click => hear_click(list, click), capture: true)
    window.on_pointerup(
      release => if part_at(release, unclickable) is not none { put_back() },
      capture: true,
    )

    // A press on a dimmed button leaves the focus on the handle, and is that button's click even if
    // it slips off.
    list.on_mousedown(press => if dimmed_at(press) is not none { press.prevent_default() })
    list.on_pointerdown(
      press => if dimmed_at(press) is some(button) { button.set_pointer_capture(press.pointer_id) },
      capture: true,
    )
  }

  fn dimmed_at(press: MouseEvent) -> Element? {
    if @is_left_lifted { part_at(press, "[aria-disabled=true]") } else { none }
  }

  fn hear_click(list: HTMLElement, click: browser.PointerEvent) {
    if not @is_left_lifted { return }
    if not list.contains(click.target_element) { return keep_still(list) }

    // The list would take this as the row's new place.
    if dimmed_at(click) is not none { click.stop_immediate_propagation() }
  }

  // A click outside the list is the only way to ask for this.
  fn put_back() {
    if @is_left_lifted { Window.click_match("main", 0) }
  }

  // At a click outside it, the list puts the row back, scrolls to it and focuses its handle. For
  // that moment, lineup.css leaves it nowhere to scroll, and it's inert if the focus is elsewhere.
  action keep_still(list: HTMLElement) {
    restart if running

    @is_focus_elsewhere = not list.contains(document.active_element)
    await sleep(0s)  // That's until the click is over.
  }

  // The row was lifted from an order that has gone.
  task put_back_when_the_order_changes {
    restart on lesson.scenario, lesson.order

    put_back()
  }

  // At each frame, the list scrolls the page toward an edge that a row is held at, without end.
  // This takes back what goes past the list, before the frame is shown.
  task stop_at_the_end_of_the_list {
    run while order.board.is_pressed and @list is some(list)

    @settled = window.scroll_y
    window.on_scroll(_ => @settled = window.scroll_y)
    loop {
      _ = await Window.next_frame()
      await next_draw()  // By now the list has had its turn.
      (top_stop, bottom_stop) = scrolls_to_show_ends(list)
      @settled = window.scroll_y.clamp(min(@settled, top_stop), max(@settled, bottom_stop))
      if @settled != window.scroll_y { window.scroll_to(top: @settled, behavior: :instant) }
    }
  }

  <sortable.Column
    board={order.board}
    index={0}
    label={label}
    class.still={keep_still.running}
    inert={keep_still.running and @is_focus_elsewhere}
    on.mount={
      @list = element
      listen(element)
    }
    ...
  >
    view row(id) { row(@landed[order.schedule.order.place_of(id)]) }
  </sortable.Column>
}

// Where the page is scrolled to when the list's top just shows, below any notices, and when its
// bottom does.
fn scrolls_to_show_ends(list: HTMLElement) -> (F64, F64) {
  box = list.get_bounding_client_rect()
  covered = page.rect(".notices")?.height else 0.0
  (
    window.scroll_y + box.top - margin - covered,
    window.scroll_y + box.bottom + margin - F64(Window.size().1),
  )
}

fn part_at(press: MouseEvent, selector: Str) -> Element? { press.target_element?.closest(selector) }
