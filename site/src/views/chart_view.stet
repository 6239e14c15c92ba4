import ../drawing/layout { Layout, chart_height }
import ../drawing/paint { color_of }
import ../drawing/picture { Line, Picture, label_size }
import ../drawing/stroke { Point }
import ../rules/chart { Chip, chip_name }

// Draws a picture, and then `children` over it, in the same coordinates.
pub view Chart(picture: Picture, has_ticks: Bool = true, children: view() = view() {}, ...svg) {
  <svg class="chart" viewBox="0 0 {picture.layout.width()} {chart_height}" ...>
    <Shapes picture={picture} has_ticks={has_ticks}/>
    children()
  </svg>
}

pub view Shapes(picture: Picture, has_ticks: Bool) {
  if has_ticks {
    for i, tick in picture.ticks() key i {
      <text class="tick" x={tick.x} y={tick.y}>{tick.text}</text>
    }
  }

  // A tile's changes are animated, so one that stood for another cell would slide there.
  for tile in picture.tiles key tile.middle() {
    <rect
      class="tile"
      data-chip={chip_name(tile.chip)}
      x={tile.x}
      y={tile.y}
      width={tile.width}
      height={tile.height}
      rx={tile.corner}
      fill="{color_of(tile.chip)}"
    />
  }
  <path class="hatching" d={picture.hatching}/>
  <Lines lines={picture.lines}/>
  for i, star in picture.stars key i {
    <path class="star" data-chip={chip_name(star.chip)} d={star.path}/>
  }
  for i, label in picture.labels key i {
    <text
      class="place-name"
      x={label.x}
      y={label.baseline()}
      fill="{label.color}"
      style.--label-size="{label_size}px"
    >
      {label.text}
    </text>
  }
}

pub view Lines(lines: [Line]) {
  for i, line in lines key i {
    <path
      class="line"
      class.dotted={line.is_dotted}
      d={line.path}
      stroke="{line.color}"
      stroke-width={line.width}
    />
  }
}

// Picks out one chip of a Chart.
pub view Ring(layout: Layout, chip: Chip) {
  for i, place in layout.places().filter(it => it.chip == chip) key i {
    <rect
      class="ring halo"
      id={if i == 0 { "ring" }}
      x={place.x - 14}
      y={place.y - 18}
      width="28"
      height="36"
      rx="7"
    />
    <rect class="ring" x={place.x - 14} y={place.y - 18} width="28" height="36" rx="7"/>
  }
}

// A chart takes the arrow keys for itself, so the browser doesn't scroll to follow them.
pub action reveal_ring() {
  restart if running

  await next_draw()
  Window.scroll_into_view("ring")
}

// Where a Chart's pointer event happened, in the picture's coordinates.
pub fn point_of(event: PointerEvent, layout: Layout) -> Point {
  scale = F64(layout.width()) / event.width
  (x, y) = (event.x * scale, event.y * scale)
  Point { x: x.to_int_clamped(-9999, 9999), y: y.to_int_clamped(-9999, 9999) }
}
