// A double click or tap that begins off the charts does just what one click does.
import browser

// The listener hears a click on its way down, before any control does.
pub fn drop_second_clicks() {
  window.on_click(click => {
    if click.detail == 2 {
      click.prevent_default()
      click.stop_propagation()
    }
  }, capture: true)
}

// A chart acts on presses, which the browser doesn't count as it does clicks. So it goes by how
// soon after a click a press comes, and how near to it.
const most_ms = 500.0
const most_pixels = 32.0

data Click { x: F64, y: F64, time: F64 }

var last_off_chart: Click? = none

// A chart stops its own releases from reaching the page, which calls this for all the others.
pub fn note_release(event: PointerEvent) {
  @last_off_chart = Click { x: event.client_x, y: event.client_y, time: event.time_stamp }
}

pub fn is_second_half(press: PointerEvent) -> Bool {
  first = @last_off_chart else return false
  distance = (press.client_x - first.x).hypot(press.client_y - first.y)
  press.time_stamp - first.time <= most_ms and distance <= most_pixels
}
