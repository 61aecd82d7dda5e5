// A workaround for how sortable.Column treats a press on a row. Wherever that falls, it starts a
// drag or places the row that's lifted. This keeps it from doing either at a row's "+0:30", and has
// all that such a button does while it's dimmed. Strip says when that is.
import browser

import ./lineup { reordering }

// It's dimmed and not `disabled`, or a press that dims it would lose the focus.
pub view RowButton(is_dimmed: Bool, children: view(), on.press, ...button) {
  // The row mustn't hear a press, or a drag or a resting finger would lift it.
  <button
    aria-disabled={is_dimmed}
    on.pointerdown={event.stop_propagation()}
    on.click={if not is_dimmed { on.press() }}
    ...
  >
    children()
  </button>
}

// While a row is left lifted, a press on a dimmed RowButton does nothing at all.
pub fn guard_dimmed_buttons(order: reordering, list: HTMLElement) {
  // It leaves the focus on the row's handle.
  list.on_mousedown(press => if dimmed_at(order, press) is not none { press.prevent_default() })

  // It's that button's click even if it slips off.
  list.on_pointerdown(
    press => if dimmed_at(order, press) is some(button) {
      button.set_pointer_capture(press.pointer_id)
    },
    capture: true,
  )

  // The list would take that click as the row's new place. It listens on the window, but only from
  // when a row is lifted, so this hears the click first.
  window.on_click(
    click => if dimmed_at(order, click) is some(button) and list.contains(button) {
      click.stop_immediate_propagation()
    },
    capture: true,
  )
}

fn dimmed_at(order: reordering, press: MouseEvent) -> Element? {
  if order.is_left_lifted { press.target_element?.closest("[aria-disabled=true]") } else { none }
}
