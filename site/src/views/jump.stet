// Takes the reader to the timeline, from elsewhere in the essay.
pub fn go_to_board() {
  Window.focus("board")
  Window.scroll_to("board")
}
