// A double click or tap that begins off the charts does just what one click does. That takes three
// guards, which are all here: for controls, for buttons whose rows go, and for charts.
import browser

// Every control ignores what the browser counts as a second click, though not a third. The listener
// hears a click on its way down, before any control does.
pub fn drop_second_clicks() {
  window.on_click(click => {
    if click.detail == 2 {
      click.prevent_default()
      click.stop_propagation()
    }
  }, capture: true)
}

// A button whose row goes when it's pressed must ignore the third click and any later one as well,
// since those would land on the row that took its place.
pub fn is_first_click(click: PointerEvent) -> Bool { click.click_count <= 1 }

// A chart acts on presses, which the browser doesn't count as it does clicks. So it goes by how
// soon after a click off the charts a press comes, and how near to it.
const most_ms = 500.0
const most_pixels = 32.0

data Click { x: F64, y: F64, time: F64 }

var last_off_chart: Click? = none

// The page calls this for each release that reaches it.
pub fn release_off_chart(release: PointerEvent) {
  @last_off_chart = Click { x: release.client_x, y: release.client_y, time: release.time_stamp }
}

// A chart must call this for each of its own. If one reached the page, it would count as a click
// off the charts, and a quick press on the next chip would be ignored.
pub fn release_on_chart(release: PointerEvent) { release.stop_propagation() }

pub fn is_second_half(press: PointerEvent) -> Bool {
  first = @last_off_chart else return false
  distance = (press.client_x - first.x).hypot(press.client_y - first.y)
  press.time_stamp - first.time <= most_ms and distance <= most_pixels
}
