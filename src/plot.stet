// Draws a recording as SVG, with its peaks marked.
part plot_peaks

import markup
import ./axis { Axis }
import ./peak { Peak }
import ./recording { Recording }
import ./truth { TruthRow }

// The layout, in pixels.
const page_width = 1200
const left = 90.0
const columns = 1080  // the width of the time axis
const right = left + F64(columns)
const top = 80.0
const bottom = 500.0
const legend_top = 585.0
const legend_step = 23.0

// If a peak is cut off, the time axis is this many run lengths long, to show the tail that's lost.
const overrun = 1.15

// The space below and above what's drawn, as shares of its range. There's more above, for the badge
// of the tallest peak.
const room_below = 0.04
const room_above = 0.14

// A signal whose range is less than this is drawn as flat.
const least_span = 1e-100

const style: Html = """
  <style>
  text \{ font: 13px sans-serif; fill: #3b4252 }
  .title \{ font-size: 20px; font-weight: bold; fill: #1b2030 }
  .grid \{ stroke: #e6e9ef }
  .frame \{ fill: none; stroke: #9aa3b2 }
  .baseline \{ fill: none; stroke: #7a8394; stroke-width: 1.2; stroke-dasharray: 6 4 }
  .signal \{ fill: none; stroke: #1b2030; stroke-width: 1.5; stroke-linejoin: round; stroke-linecap: round }
  .unrecorded \{ fill: #5b6780; fill-opacity: 0.09 }
  .peak \{ fill-opacity: 0.3 }
  .outline \{ fill: none; stroke-linejoin: round }
  .badge text \{ font-size: 11px; font-weight: bold; fill: white; text-anchor: middle }
  .header \{ font-weight: bold }
  </style>
  """

data Point { time: F64, level: F64 }
data Frame { x: Axis, y: Axis }

pub fn svg(recording: Recording, rows: [TruthRow]) -> Text uses nothing {
  end = F64(recording.timing.length) * if rows.any(is_cut_off) { overrun } else { 1.0 }
  signal = signal_trace(recording)
  baseline = column_times(end).map(time => Point { time, level: recording.baseline_at(time) })

  // A tall peak that comes after the recording isn't allowed to flatten the rest.
  recorded = rows.filter(row => row.apex.time <= F64(recording.timing.length))
  frame = Frame.around(end, signal + baseline + recorded.map(row => apex_point(recording, row)))
  visible = rows.filter(row => {
    row.apex.time <= end and apex_point(recording, row).level <= frame.y.high
  })

  height = legend_top + legend_step * F64(rows.size + 1)

  page: Html = """
    <svg xmlns="http://www.w3.org/2000/svg" width="{page_width}" height="{height}" viewBox="0 0 {page_width} {height}">
    {style}
    <rect width="100%" height="100%" fill="white"/>
    {heading(recording)}
    {frame.grid()}
    {frame.unrecorded_zone(recording)}
    {rows.map(row => frame.shaded_peak(recording, row))}
    <polyline class="baseline" points="{frame.points(baseline)}"/>
    <polyline class="signal" points="{frame.points(signal)}"/>
    {frame.apex_marks(recording, visible)}
    {legend(rows)}
    </svg>

    """
  page.text()
}

// Keeps the lowest and highest sample of each pixel column, so that a long run makes a small file
// and still shows every spike.
fn signal_trace(recording: Recording) -> List<Point> {
  count = recording.timing.sample_count
  per_column = count.ceil_div(columns)
  var trace: List<Point> = [sample_point(recording, 0)]
  for first in 0..count by per_column {
    var lowest = sample_point(recording, first), highest = lowest
    for index in first + 1..min(first + per_column, count) {
      point = sample_point(recording, index)
      if point.level < lowest.level { lowest = point }
      if point.level > highest.level { highest = point }
    }

    trace.extend([lowest, highest].sorted_by(point => point.time))
  }

  // The last sample stays even if it's a repeat, since a line needs two points to be drawn.
  trace.dedup()
  trace.push(sample_point(recording, count - 1))
  trace
}

fn sample_point(recording: Recording, index: Int) -> Point {
  sample = recording.sample(index)
  Point { time: sample.time, level: sample.signal }
}

fn column_times(end: F64) -> List<F64> {
  List.filled_by(columns + 1, column => end * F64(column) / F64(columns))
}

fn Frame.around(end: F64, shown: [Point]) -> Frame {
  var low = 0.0, high = 0.0
  for point in shown {
    low = min(low, point.level)
    high = max(high, point.level)
  }

  span = if high - low < least_span { 1.0 } else { high - low }
  Frame {
    x: Axis { low: 0.0, high: end, low_pixel: left, high_pixel: right },
    y: Axis {
      low: low - room_below * span,
      high: high + room_above * span,
      low_pixel: bottom,
      high_pixel: top,
    },
  }
}

fn pixels(position: F64) -> Text { position.to_fixed(2) }

fn Frame.points(self, line: [Point]) -> Text {
  line.map(point => "{pixels(@x.pixel(point.time))},{pixels(@y.pixel(point.level))}").join(" ")
}

fn heading(recording: Recording) -> Html {
  timing = recording.timing
  length = timing.length.text().without_trailing_zeros()
  rate = timing.rate.text().without_trailing_zeros()
  samples = timing.sample_count.with_noun("sample", "samples")
  """
    <text class="title" x="{left}" y="40">Synthetic chromatogram</text>
    <text x="{left}" y="63">{length} s at {rate} Hz, {samples}, drift {recording.drift}, seed {recording.seed}</text>
    <path class="signal" d="M{right - 220.0} 59h30"/><text x="{right - 183.0}" y="63">signal</text>
    <path class="baseline" d="M{right - 120.0} 59h30"/><text x="{right - 83.0}" y="63">true baseline</text>
    """
}

fn Frame.grid(self) -> List<Html> {
  var parts = List<Html>()
  for time in @x.ticks(14) {
    x = pixels(@x.pixel(time))
    parts.push("""
      <path class="grid" d="M{x} {top}V{bottom}"/><text x="{x}" y="{bottom + 20.0}" text-anchor="middle">{axis.label(time)}</text>

      """)
  }

  for level in @y.ticks(9) {
    y = pixels(@y.pixel(level))
    parts.push("""
      <path class="grid" d="M{left} {y}H{right}"/><text x="{left - 8.0}" y="{y}" dy="4" text-anchor="end">{axis.label(level)}</text>

      """)
  }

  parts.push("""
    <path class="frame" d="M{left} {top}V{bottom}H{right}"/>
    <text x="{(left + right) / 2.0}" y="{bottom + 44.0}" text-anchor="middle">Time (s)</text>
    <text transform="translate(22 {(top + bottom) / 2.0}) rotate(-90)" text-anchor="middle">Signal</text>
    """)
  parts
}
