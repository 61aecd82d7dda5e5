// A workaround for how sortable.board ends a lift. It has no call to cancel one, and puts a row
// back at Escape, at Tab or at a click outside its list. It then scrolls to the row and
// focuses its handle, which would take the page away from a reader who has clicked on something
// else.
import browser

import ../../lesson
import ./lineup { reordering }

// A press on a disabled button sends no click, and nor does a finger on a slider.
const unclickable = ":disabled, [type=range]"

pub helper putting_back(order: reordering) {
  var is_focus_elsewhere = false

  // For the moment of a click outside the list, lineup.css leaves it nowhere to scroll, and it's
  // inert if the focus is elsewhere.
  pub live is_still = keep_still.running
  pub live is_inert = keep_still.running and @is_focus_elsewhere

  // The list starts to listen for clicks when a row is lifted, so this hears each one first.
  pub fn attach(list: HTMLElement) {
    window.on_click(
      click => if order.is_left_lifted and not list.contains(click.target_element) {
        keep_still(list)
      },
      capture: true,
    )

    window.on_pointerup(
      release => if release.target_element?.closest(unclickable) is not none { put_back() },
      capture: true,
    )
  }

  action keep_still(list: HTMLElement) {
    restart if running

    @is_focus_elsewhere = not list.contains(document.active_element)
    await sleep(0s)  // That's until the click is over.
  }

  // The row was lifted from an order that has gone.
  task put_back_when_the_order_changes {
    restart on lesson.scenario, lesson.order

    put_back()
  }

  fn put_back() {
    if order.is_left_lifted { fake_a_click_outside() }
  }
}

// `main` is outside both lists, and a click on it does nothing else. The listener above hears this
// as it does a real click, so the page keeps still.
fn fake_a_click_outside() { Window.click_match("main", 0) }
