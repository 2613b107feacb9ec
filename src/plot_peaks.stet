// How the plot marks the peaks: a shaded shape, a numbered badge and a line of the legend for each.
part of plot

const colors: List<Text> = [
  "#1f6fb5", "#d9660b", "#1e8a5a", "#c2366b", "#6f4fc0", "#0f8794", "#946b12",
]

const badge_radius = 10.0

// The centers of two badges are at least this many pixels apart, which leaves a gap between them.
const badge_pitch = 21

// A peak's shading stops where it's thinner than this many pixels.
const thinnest_shading = 0.1

// In pixels: a column of numbers in the legend, the widest digit, and the gap before a name.
const legend_column_width = 110
const digit_width = 9
const name_gap = 40

// The number of characters that fit in such a column, with one to spare between it and the next.
const column_room = legend_column_width / digit_width - 1

// A position on the page.
data Spot { x: F64, y: F64 }

// The places for badges that have no room above their peaks.
const top_row: List<Spot> = List.filled_by(columns / badge_pitch + 1, i => {
  Spot { x: left + F64(badge_pitch * i), y: top }
})

fn color_of(row: TruthRow) -> Text { colors[(row.id - 1) % colors.size] }

// Every tail is endless, so this counts only a loss that the legend's percentage would show.
fn is_cut_off(row: TruthRow) -> Bool { row.split.after > 0.0005 * row.true_area }

fn apex_point(recording: Recording, row: TruthRow) -> Point {
  Point { time: row.apex.time, level: recording.baseline_at(row.apex.time) + row.apex.height }
}

fn Frame.unrecorded_zone(self, recording: Recording) -> Html {
  if @x.high <= F64(recording.timing.length) { return "" }
  x = @x.pixel(recording.timing.last_time())
  """
    <rect class="unrecorded" x="{pixels(x)}" y="{top}" width="{pixels(right - x)}" height="{bottom - top}"/>
    <text x="{right - 10.0}" y="{top + 20.0}" text-anchor="end">not recorded</text>
    """
}

// Shades the area between the baseline and this peak by itself, as far as the plot's top.
fn Frame.shaded_peak(self, recording: Recording, row: TruthRow) -> Html {
  own = row.compound.peak
  var times = column_times(@x.high)
  if row.apex.time <= @x.high {
    times.insert(times.partition_point(time => time < row.apex.time), row.apex.time)
  }

  thinnest = thinnest_shading / (bottom - top) * (@y.high - @y.low)
  first = times.find_where(time => own.signal_at(time) > thinnest) else return ""
  last = times.find_last_where(time => own.signal_at(time) > thinnest) else panic("one was found")

  // One more time on each side brings the outline down to the baseline.
  lower = times[max(first - 1, 0)..min(last + 2, times.size)].map(time => Point {
    time,
    level: recording.baseline_at(time),
  })

  upper = lower.map(point => {
    Point { ..point, level: min(point.level + own.signal_at(point.time), @y.high) }
  })

  color = color_of(row)
  """
    <polygon class="peak" fill="{color}" points="{@points(upper + lower.reversed())}"/>
    <polyline class="outline" stroke="{color}" points="{@points(upper)}"/>

    """
}

// Puts a dot on each peak's own apex, and a line from there to a badge above the summed signal.
fn Frame.apex_marks(self, recording: Recording, rows: [TruthRow]) -> List<Html> {
  var lines = List<Html>(), badges = List<Html>(), taken = List<Spot>()
  for row in rows {
    x = @x.pixel(row.apex.time)
    y = @y.pixel(apex_point(recording, row).level)

    // If there's no room left, the badges have to overlap.
    var spot = Spot { x, y: @above_signal(recording, row.apex.time) }
    if free_spot(spot, taken) is some(free) {
      spot = free
      taken.push(free)
    }

    color = color_of(row)
    to_badge = if spot.x == x { "V{pixels(spot.y)}" } else { "L{pixels(spot.x)} {pixels(spot.y)}" }
    lines.push("""
      <path stroke="{color}" d="M{pixels(x)} {pixels(y)}{to_badge}"/><circle class="apex" cx="{pixels(x)}" cy="{pixels(y)}" r="3" fill="{color}"/>

      """)
    badges.push(badge(row, spot))
  }

  lines + badges
}

// Returns a height at which a badge clears the summed signal, even on a slope. Between samples, or
// after the last, that signal can be above the top of the plot, where the badge doesn't follow it.
fn Frame.above_signal(self, recording: Recording, time: F64) -> F64 {
  reach = badge_radius / (right - left) * @x.high
  sides = max(recording.signal_at(time - reach), recording.signal_at(time + reach))
  max(@y.pixel(max(sides, recording.signal_at(time))) - 24.0, top)
}

// Returns the lowest spot, from `wanted` up, where a badge covers no other. If there's none, it's
// the nearest one along the top of the plot, which is above the whole signal.
fn free_spot(wanted: Spot, taken: [Spot]) -> Spot? {
  var spot = wanted
  while spot.y >= top {
    if spot.is_clear_of(taken) { return spot }
    spot.y -= badge_radius
  }

  top_row.filter(each => each.is_clear_of(taken)).min_by(each => (each.x - wanted.x).abs())
}

fn Spot.is_clear_of(self, taken: [Spot]) -> Bool {
  taken.all(
    other => (other.x - @x).abs() >= F64(badge_pitch) or (other.y - @y).abs() >= F64(badge_pitch)
  )
}

fn badge(row: TruthRow, spot: Spot) -> Html {
  """
    <g class="badge" transform="translate({pixels(spot.x)} {pixels(spot.y)})"><circle r="{badge_radius}" fill="{color_of(row)}"/><text y="4">{row.id}</text></g>

    """
}

fn legend(rows: [TruthRow]) -> List<Html> {
  if rows.is_empty() { return [] }
  var lines: List<Html> = [
    legend_line(
      legend_top,
      "header",
      ["Apex (s)", "Height", "True area", "Past the end"],
      "Compound",
    ),
  ]

  for row in rows {
    y = legend_top + legend_step * F64(row.id)
    lost = if is_cut_off(row) {
      "{(100.0 * row.split.after / row.true_area).to_fixed(1)}%"
    } else {
      "–"
    }

    numbers = [rounded(row.apex.time), rounded(row.apex.height), rounded(row.true_area), lost]
    lines.push(badge(row, Spot { x: left + badge_radius, y: y - 4.0 }))
    lines.push(legend_line(y, "entry", numbers, row.compound.name))
  }

  lines
}

// The name comes last, where a long one has room.
fn legend_line(y: F64, class: Str, numbers: [Text], name: Str) -> Html {
  var line = List<Html>()
  for column, number in numbers {
    x = left + F64(legend_column_width * (column + 1))
    line.push("""
      <text class="{class}" x="{x}" y="{y}" text-anchor="end">{number}</text>
      """)
  }

  name_x = left + F64(legend_column_width * numbers.size + name_gap)
  """
    {line}<text class="{class}" x="{name_x}" y="{y}">{name}</text>

    """
}

// Rounds to four significant digits.
fn rounded(value: F64) -> Text {
  (digits, exponent) = value.decimal_digits() else panic("the truth table's numbers are finite")
  dropped = max("{digits}".size - 4, 0)
  kept = digits.mul_div(1, Int(10).pow(dropped), :half_even) else panic("dividing can't overflow")
  axis.label(F64.from_decimal(kept, exponent + dropped), column_room)
}
