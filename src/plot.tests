import ./compounds { Compound, Name }
import ./picture { Picture }
import ./timing { Timing }

fn recording_of(timing: Timing, peaks: [Peak]) -> Recording {
  Recording { timing, peaks, drift: 1.0, seed: 3 }
}

test "a short run's trace has every sample" {
  times = signal_trace(recording_of(Timing(2, 2), [])).map(point => point.time)
  expect times == [0.0, 0.5, 1.0, 1.5, 1.5]
}

test "a long run's trace is small and in order, and keeps a spike of one sample" {
  spike = Peak { retention: 7777.0, width: 0.01, tailing: 0.0, amount: 5.0 }
  trace = signal_trace(recording_of(Timing(20_000, 1), [spike]))
  expect trace.size <= 2 * columns + 2
  expect trace.map(point => point.time).is_sorted()
  expect trace.count(point => point.level > 100.0) == 1
}

test "a long run's trace keeps a dip of one sample too" {
  plateau = List.filled_by(25, i => {
    Peak { retention: F64(7765 + i), width: 0.01, tailing: 0.0, amount: 5.0 }
  })

  recording = recording_of(Timing(10_000, 1), plateau.filter(peak => peak.retention != 7777.0))
  expect signal_trace(recording).any(point => point.time == 7777.0 and point.level < 1.0)
}

test "a flat line of one sample can be drawn" {
  drawn = svg(Recording { ..recording_of(Timing(1, 1), []), drift: 0.0 }, [])
  expect drawn.contains("1 s at 1 Hz, 1 sample, drift 0, seed 3")
  expect not drawn.contains("NaN")
}

fn plot_of(timing: Timing, listed: [Compound]) -> Text {
  svg(recording_of(timing, listed.map(compound => compound.peak)), truth.rows(listed, timing))
}

fn compound(name: Name, retention: peak.Quantity) -> Compound {
  Compound { name, peak: Peak { retention, width: 1.0, tailing: 4.0, amount: 100.0 } }
}

test "each peak in view is shaded and marked, and every peak is in the legend" {
  drawn = plot_of(Timing(100, 2), [compound("a<b & c", 20.0), compound("far", 900.0)])
  expect drawn.count(`class="peak"`) == 1
  expect drawn.count(`class="apex"`) == 1
  expect drawn.contains(">a&lt;b &amp; c<") and drawn.contains(">far<")
}

test "a mark is at the peak's apex" {
  bell = Peak { retention: 25.0, width: 1.0, tailing: 0.0, amount: 100.0 }
  drawn = plot_of(Timing(100, 2), [Compound { name: "a", peak: bell }])

  // A quarter of the way along the time axis.
  expect drawn.contains(`class="apex" cx="360.00"`)
}

test "the time after the recording is shown only if a peak runs into it" {
  expect not plot_of(Timing(100, 2), [compound("a", 20.0)]).contains("not recorded")
  expect plot_of(Timing(100, 2), [compound("a", 95.0)]).contains("not recorded")
}

test "the badges of peaks that coincide are stacked" {
  first = free_spot(Spot { x: 300.0, y: 400.0 }, []) else panic("there's room")
  second = free_spot(Spot { x: 305.0, y: 400.0 }, [first]) else panic("there's room")
  expect first == Spot { x: 300.0, y: 400.0 }
  expect second.x == 305.0 and second.y <= first.y - 2.0 * badge_radius
}

test "a badge with no room above its peak takes the nearest place along the top" {
  wanted = Spot { x: 305.0, y: top }
  expect free_spot(wanted, [wanted]) == Spot { x: 279.0, y: top }
  expect free_spot(wanted, top_row) is none
}

// Returns the ids in the plot's badges, leaving out any that a later badge is drawn over.
fn legible_ids(plot: Picture) -> List<Text> {
  badges = plot.badges().filter(badge => plot.margin_of(badge.at) >= 0.0)
  var ids = List<Text>()
  for i, badge in badges {
    is_covered = badges[i + 1..].any(later => {
      (later.at.x - badge.at.x).hypot(later.at.y - badge.at.y) < 2.0 * badge_radius
    })

    if not is_covered { ids.push(badge.label) }
  }

  ids
}

test "both numbers show when the two tallest peaks overlap" {
  first = Peak { retention: 300.0, width: 4.0, tailing: 3.0, amount: 100.0 }
  listed = [first, Peak { ..first, retention: 301.0 }].map(peak => Compound { name: "a", peak })
  expect legible_ids(Picture(plot_of(Timing(600, 2), listed))) == ["1", "2"]
}

// The peaks fall within 26 seconds of a 600-second run, so their badges compete for room.
data Crowded { delay_tenths: u8, amount: u8 }

type Crowd = List<Crowded> where it.size <= 25

test "every peak of a crowd has a number that can be read" (crowd: Crowd) {
  start = each(0.0, 300.0, 574.0)
  listed = crowd.map(member => {
    retention = start + F64(member.delay_tenths) / 10.0
    Compound {
      name: "a",
      peak: Peak { retention, width: 4.0, tailing: 0.0, amount: F64(member.amount) },
    }
  })

  plot = Picture(plot_of(Timing(600, 0.5), listed))
  expect legible_ids(plot) == List.filled_by(crowd.size, i => "{i + 1}")
  expect plot.marks().map(mark => mark.leads_to) == plot.badges()[..crowd.size].map(each => each.at)
}

test "any compounds can be drawn" (listed: List<Compound>) {
  drawn = plot_of(Timing(10, 1), listed.map(each => Compound { ..each, name: "a" }))
  expect not drawn.contains("NaN") and not drawn.contains("inf")
}

test "the plot is SVG that closes every tag, and shows any name as it's written" (name: Name) {
  drawn = plot_of(Timing(10, 1), [compound(name, 8.0)])
  expect picture.closes_every_tag(drawn)
  expect drawn.starts_with(`<svg xmlns="http://www.w3.org/2000/svg" `)
  expect Picture(drawn).legend().map(entry => entry.cells["Compound"]) == [name]
}

test "the heading gives the options" {
  drawn = svg(Recording { timing: Timing(30, 0.5), peaks: [], drift: 8.0, seed: 7 }, [])
  expect drawn.contains(">30 s at 0.5 Hz, 15 samples, drift 8, seed 7<")
}

test "a large area doesn't run into the height beside it" {
  large = Peak { retention: 5.0, width: 1.0, tailing: 0.0, amount: 1.234e17 }
  [entry] = Picture(plot_of(Timing(10, 1), [Compound { name: "a", peak: large }])).legend()
    else panic("there's one compound")
  expect entry.cells["Height"] == "4.923e16" and entry.cells["True area"] == "1.234e17"
}

// A column is 110 pixels wide, and a digit takes up to 9.
test "a number of any size fits its column, and is right to four digits" (digits: u32) {
  for exponent in -40..=60 {
    value = F64.from_decimal(Int(digits), exponent)
    expect rounded(value).size <= 11
    expect picture.number(rounded(value)).is_near(value, 0.0005 * value)
  }
}

expect rounded(1234.5678) == "1235"
expect rounded(0.000123449) == "0.0001234"
expect rounded(0.0) == "0"

test "a tall peak after the recording doesn't flatten the rest" {
  tall = Peak { retention: 112.0, width: 0.5, tailing: 0.0, amount: 1e6 }
  drawn = plot_of(Timing(100, 2), [compound("a", 20.0), Compound { name: "tall", peak: tall }])
  expect drawn.contains(`text-anchor="end">10<`)  // The signal's axis still has small ticks.
  expect drawn.count(`class="peak"`) == 2 and drawn.count(`class="apex"`) == 1

  plot = Picture(drawn)
  expect plot.shapes().all(shape => shape.corners.all(corner => plot.margin_of(corner) >= 0.0))
}
