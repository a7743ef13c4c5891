// A small line chart, with axes and labelled marks.
import ./curves { Axis }
import ./layout { svg_points }
import ./section { Point }
import ./words { fixed }

const left = 46.0
const right = 464.0
const top = 26.0
const bottom = 226.0

pub data Frame { across: Axis, up: Axis }

fn Frame.x(self, value: F64) -> F64 { left + @across.share(value) * (right - left) }
fn Frame.y(self, value: F64) -> F64 { bottom + @up.share(value) * (top - bottom) }
fn Frame.pixel(self, point: Point) -> Point { Point { x: @x(point.x), y: @y(point.y) } }

pub view Chart(frame: Frame, curve: [Point], across: Str, up: Str, children: view()) {
  <svg viewBox="0 0 480 268" role="img" aria-label="{up}, against {across}">
    for i, tick in frame.up.ticks() key i {
      <path
        class="grid"
        class.zero={tick.abs() < frame.up.step / 2.0}
        d="M{left} {frame.y(tick)}H{right}"
      />
      <text class="up-tick" x={left - 8.0} y={frame.y(tick) + 4.0}>
        {fixed(tick, frame.up.places())}
      </text>
    }
    for i, tick in frame.across.ticks() key i {
      <text class="across-tick" x={frame.x(tick)} y={bottom + 17.0}>
        {fixed(tick, frame.across.places())}
      </text>
    }
    <text x="4" y="12">{up}</text>
    <text x={right + 8.0} y="263" text-anchor="end">{across}</text>
    <polyline class="curve" points={svg_points(curve.map(point => frame.pixel(point)))}/>
    children()
  </svg>
}

// A line right across the chart, at a value of its upright axis.
pub view Level(frame: Frame, at: F64, label: Str, is_label_left: Bool) {
  <g class="mark">
    <path d="M{left} {frame.y(at).round_to(1)}H{right}"/>
    <text
      x={if is_label_left { left + 4.0 } else { right }}
      y={frame.y(at) - 6.0}
      text-anchor={if is_label_left { "start" } else { "end" }}
    >
      {label}
    </text>
  </g>
}

// Shades the chart up to a value of its level axis.
pub view Before(frame: Frame, to: F64, label: Str) {
  <g class="before">
    <rect x={left} y={top} width={(frame.x(to) - left).round_to(1)} height={bottom - top}/>
    <text x={left + 4.0} y={top + 14.0}>{label}</text>
  </g>
}

// Shades the chart from a value of its level axis onward.
pub view Beyond(frame: Frame, from: F64, label: Str) {
  x = frame.x(from)

  <g class="beyond">
    <rect x={x.round_to(1)} y={top} width={right - x} height={bottom - top}/>
    <text x={right} y={top - 6.0} text-anchor="end">{label}</text>
  </g>
}

pub view Dot(frame: Frame, at: Point, label: Str, kind: Literal, is_label_above: Bool = false) {
  pixel = frame.pixel(at)

  // The curves rise to the right, so a label is clear of them above and left, or below and right.
  is_label_left = if is_label_above { pixel.x > left + 35.0 } else { pixel.x > right - 55.0 }

  <g class="dot {kind}" transform="translate({pixel.x.round_to(1)} {pixel.y.round_to(1)})">
    <circle r="5.5"/>
    <text
      x={if is_label_left { -4.0 } else { 4.0 }}
      y={if is_label_above { -11.0 } else { 20.0 }}
      text-anchor={if is_label_left { "end" } else { "start" }}
    >
      {label}
    </text>
  </g>
}
