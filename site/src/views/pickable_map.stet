import ../drawing/cursor { move_cursor }
import ../drawing/picture { Picture }
import ../rules/chart { Chip }
import ./chart_view { Chart, Ring, point_of }
import ./double_clicks { is_second_half, release_on_chart }

// A map on which a chip is picked by a click or by the arrow keys.
pub view PickableMap(picture: Picture, label: Str, chip: Chip?, on.pick: Chip) {
  var is_ignored = false

  fn point(event: PointerEvent) {
    release_on_chart(event)
    if @is_ignored { return }
    at = point_of(event, picture.layout)
    on.pick(picture.layout.chip_at(at.x, at.y) else return)
  }

  fn press(event: KeyEvent) {
    if event.ctrl or event.meta or event.alt { return }
    on.pick(move_cursor(picture.layout, chip, event.key) else return)
    event.prevent_default()
    chart_view.reveal_ring()
  }

  <div class="chart-frame">
    <Chart
      picture={picture}
      class="map"
      role="application"
      aria-label={label}
      tabindex="0"
      on.pointerdown={@is_ignored = is_second_half(event)}
      on.pointerup={point(event)}
      on.keydown={press(event)}
    >
      if chip is some(ringed) { <Ring layout={picture.layout} chip={ringed}/> }
    </Chart>
  </div>
}
