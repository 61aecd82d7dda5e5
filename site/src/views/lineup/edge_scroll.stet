// A workaround for the scrolling in extra/sortable/dragging, which has no setting. At each frame,
// it scrolls the page toward an edge that a row is held at, without end.
import browser
import page

import ./lineup { reordering }

// How many pixels are left beyond the list's end, when a drag has scrolled to it.
const margin = 16.0

pub helper stop_at_the_ends(order: reordering) {
  var list: HTMLElement? = none

  // Where the page was scrolled to before this frame, which includes any scrolling by hand.
  var settled = 0.0

  pub fn attach(list: HTMLElement) { @list = list }

  // This takes back what goes past the list, before the frame is shown.
  task take_back_extra_scrolling {
    run while order.board.is_pressed and @list is some(list)

    @settled = window.scroll_y
    window.on_scroll(_ => @settled = window.scroll_y)
    loop {
      _ = await Window.next_frame()
      await next_draw()  // By now the list has had its turn.
      (top_stop, bottom_stop) = scrolls_to_show_ends(list)
      @settled = window.scroll_y.clamp(min(@settled, top_stop), max(@settled, bottom_stop))
      if @settled != window.scroll_y { window.scroll_to(top: @settled, behavior: :instant) }
    }
  }
}

// Where the page is scrolled to when the list's top just shows, below any notices, and when its
// bottom does.
fn scrolls_to_show_ends(list: HTMLElement) -> (F64, F64) {
  box = list.get_bounding_client_rect()
  covered = page.rect(".notices")?.height else 0.0
  (
    window.scroll_y + box.top - margin - covered,
    window.scroll_y + box.bottom + margin - F64(Window.size().1),
  )
}
