import browser
import icons { Icon }

// Goes round a table that scrolls in a box of its own, and says when there are lines below those
// that show. A scrollbar may not be drawn until it's used.
pub view MoreBelow(children: view()) {
  var has_more = false

  // Two of these are rounded, so the end may seem to be a pixel away.
  fn measure(box: Element) {
    @has_more = F64(box.scroll_height - box.client_height) - box.scroll_top > 2.0
  }

  fn watch(frame: HTMLElement) {
    box = frame.first_element_child else panic("a table is drawn in its box")
    box.on_scroll(_ => measure(box))
    sizes = ResizeObserver(_ => measure(box))
    sizes.observe(box)
    sizes.observe(box.query_selector("table") else panic("the box has its table"))
  }

  <div class="frame" on.mount={watch(element)}>
    children()
    if @has_more { <p><Icon name={icons.arrow_down}/>"More lines below"</p> }
  </div>
}
