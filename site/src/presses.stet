// A press saves what's being typed as it goes down, and that can move the page before it comes up.
// The browser would then drop the click, so this passes it on to what was pressed.
import browser

// An element that's under a press, and where it was when the press began.
data Spot { element: Element, box: DOMRect }

pub view SteadyPresses(is_typing: Bool) {
  // The innermost comes first. There are none unless the latest press began during typing.
  var spots: List<Spot> = []

  fn begin(event: MouseEvent) {
    @spots = if is_typing { spots_under(event) } else { [] }
  }

  // What would be clicked if nothing had moved. Of what has gone, it's whatever was around that.
  fn pressed(event: MouseEvent) -> Element? {
    @spots.first_where(spot => spot.element.is_connected and spot.holds(event))?.element
  }

  // If what was pressed has moved, the click goes to something around it.
  fn mend_stray_click(event: MouseEvent) {
    is_by_keyboard = event.detail == 0
    (some(meant), some(hit)) = (pressed(event), event.target_element) else return
    if is_by_keyboard or hit.is_same_node(meant) or not hit.contains(meant) { return }
    event.prevent_default()
    event.stop_propagation()
    click(meant)
  }

  // If it has gone, as an arc of the dial may, there's no click at all.
  fn mend_missing_click(event: MouseEvent) {
    has_gone = @spots.first()?.element.is_connected == false
    if has_gone and event.button == 0 and pressed(event) is some(meant) { click(meant) }
  }

  task follow_presses {
    // A disabled button gets no mousedown, and saving may enable it.
    window.on_pointerdown(event => begin(event), capture: true)
    window.on_mousedown(event => begin(event), capture: true)
    window.on_mouseup(event => mend_missing_click(event), capture: true)
    window.on_click(event => mend_stray_click(event), capture: true)
  }
}

fn spots_under(event: MouseEvent) -> List<Spot> {
  event.composed_path()
    .filter_map(target => target.as<Element>())
    .map(element => Spot { element, box: element.get_bounding_client_rect() })
}

// A click's position is rounded down to a whole pixel.
fn Spot.holds(self, event: MouseEvent) -> Bool {
  @box.left.floor() <= event.client_x <= @box.right
    and @box.top.floor() <= event.client_y <= @box.bottom
}

action click(element: Element) {
  overlap if running

  _ = await element.dispatch_event(MouseEvent("click", detail: 1, bubbles: true, cancelable: true))
}
