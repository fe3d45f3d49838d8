// A click often takes away its row, dialog or menu, and leaves another row's button under the
// pointer. Stet drops a second click there for half a second, but many people are slower than that.
import browser

// The rows of every list and table, and the trips in a timetable.
const rows = "li, tr, .trip"

// A hand wanders by up to this many pixels between two clicks.
const wander = 8.0

data Press { button: browser.Element, click: browser.PointerEvent }

// The last click that counted, until there has been none for a second.
var recent: Press? = none

// This covers the whole page, for as long as the element that calls it is there.
pub fn drop_double_clicks() {
  window.on_click(click => check(click), capture: true)

  // A click that Stet drops isn't heard above, but it starts the second again too.
  window.on_pointerup(
    release => if button_of(release) is not none { forget_after_a_second() },
    capture: true,
  )
}

fn button_of(event: browser.PointerEvent) -> browser.Element? {
  event.target_element?.closest("button")
}

fn check(click: browser.PointerEvent) {
  if click.detail == 0 { return }  // It came from a key, which has no spot.
  button = button_of(click) else return
  if @recent is some(earlier)
      and button.closest(rows) is not none
      and has_taken_its_place(button, earlier) {
    click.prevent_default()
    click.stop_immediate_propagation()
  } else {
    @recent = Press { button, click }
  }

  forget_after_a_second()
}

fn has_taken_its_place(button: browser.Element, earlier: Press) -> Bool {
  if button.is_same_node(earlier.button) { return false }
  area = button.get_bounding_client_rect()
  area.left - wander <= earlier.click.client_x <= area.right + wander
    and area.top - wander <= earlier.click.client_y <= area.bottom + wander
}

action forget_after_a_second() {
  restart if running

  await sleep(1s)
  @recent = none
}
