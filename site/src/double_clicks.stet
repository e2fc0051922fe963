// A button may scroll the page or close a dialog, and so leave the grid, the chart or a lane under
// the pointer. This keeps the rest of a double click from them. Stet does the like for controls,
// but not for an element that acts as soon as the pointer goes down.
import browser

// It's counted from when the page has shown what the click did, since nobody can aim before then.
const longest_gap = 500ms

// How many pixels apart the halves of a double click may land.
const mouse_wobble = 6.0
const finger_wobble = 20.0

data Click { button: Element, event: browser.PointerEvent }

var recent: Click? = none

pub fn guard(page: HTMLElement) {
  page.on_click(event => note(event), capture: true)
  page.on_pointerdown(event => screen(event), capture: true)
}

fn note(event: browser.PointerEvent) {
  button = control_under(event) else return

  // A click that was made with a key has no place.
  if event.detail > 0 { remember(Click { button, event }) }
}

fn screen(press: browser.PointerEvent) {
  click = @recent.take() else return
  if control_under(press) is not none or not click.is_repeated_by(press) { return }
  press.stop_propagation()

  // There may be a third.
  remember(click)
}

action remember(click: Click) {
  restart if running

  @recent = click
  _ = await Window.next_frame()
  await sleep(longest_gap)
  @recent = none
}

fn control_under(event: browser.PointerEvent) -> Element? {
  event.target_element?.closest("button, label, select")
}

// While the button is still in its place, a press beside it may well be aimed at its neighbor.
fn Click.is_repeated_by(self, press: browser.PointerEvent) -> Bool {
  (x, y) = (@event.client_x, @event.client_y)
  wobble = if press.pointer_type == "mouse" { mouse_wobble } else { finger_wobble }
  reach = if @button.contains(document.element_from_point(x, y)) { wobble } else { 3.0 * wobble }
  (press.client_x - x).hypot(press.client_y - y) <= reach
}
