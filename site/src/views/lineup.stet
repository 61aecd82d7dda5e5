// The aircraft, as rows or cards to put in order. It's extra/sortable's list, kept from taking the
// page away from the reader.
import browser
import extra/sortable

import ../lesson
import ../rules/traffic { FlightId }

// A press on a disabled button sends no click, and nor does a finger on a slider.
const unclickable = ":disabled, [type=range]"

pub view Lineup(board: sortable.board<FlightId, Text>, label: Str, row: view(FlightId), ...ul) {
  var is_focus_elsewhere = false

  // It was lifted by a click, a tap or a key, and isn't being dragged.
  live is_left_lifted = board.holding is not none and not board.is_pressed

  // The list starts to listen for clicks when a row is lifted, so this hears each one first.
  fn listen(list: HTMLElement) {
    window.on_click(click => hear_click(list, click), capture: true)
    window.on_pointerup(release => if is_on(release, unclickable) { put_back() }, capture: true)
  }

  fn hear_click(list: HTMLElement, click: browser.PointerEvent) {
    if @is_left_lifted and not list.contains(click.target_element) { keep_still(list) }
  }

  // A click outside the list is the only way to ask for this.
  fn put_back() {
    if @is_left_lifted { Window.click_match("main", 0) }
  }

  // At a click outside it, the list puts the row back, scrolls to it and focuses its handle. For
  // that moment, lineup.css leaves it nowhere to scroll, and it's inert if the focus is elsewhere.
  action keep_still(list: HTMLElement) {
    restart if running

    @is_focus_elsewhere = not list.contains(document.active_element)
    await sleep(0s)  // That's until the click is over.
  }

  // The row was lifted from an order that has gone.
  task put_back_when_the_order_changes {
    restart on lesson.scenario, lesson.order

    put_back()
  }

  <sortable.Column
    board={board}
    index={0}
    label={label}
    row={row}
    class.still={keep_still.running}
    inert={keep_still.running and @is_focus_elsewhere}
    on.mount={listen(element)}
    ...
  />
}

fn is_on(press: browser.PointerEvent, selector: Str) -> Bool {
  press.target_element?.closest(selector) is not none
}
