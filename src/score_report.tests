import random
import ./answers { Answers, TruePeak }
import ./every_pairing { Pair }
import ./found { FoundPeak }
import ./peak { Quantity }
import ./score { Against, Allowance }

const header = "id,name,apex_time,found_time,expected_area,found_area,error_percent,verdict\n"

fn report_of(answers: Answers, peaks: [FoundPeak], rules: Rules) -> Text {
  to_csv(score.rows(answers, peaks, rules), rules)
}

test "a cell that doesn't apply is empty, and the others are as in the truth table" {
  rules = Rules { window: 2.0, tolerance: 5.0, against: :inside }
  peaks = [
    TruePeak { id: 1, name: "2,4-D", apex_time: 20.00004, true_area: 9.0, area_inside: 1e-300 },
    TruePeak { id: 2, name: "late", apex_time: 2e30, true_area: 9.0, area_inside: 0.0 },
  ]
  rows = score.rows(
    Answers { peaks, last_time: 90.0 },
    found.parse("apex_time,area\n21.0,1e30\n-0,1e-310"),
    rules,
  )
  expect to_csv(rows, rules) == header + """
    1,"2,4-D",20.00004,21,1e-300,1e+30,inf,off
    2,late,2e+30,,0,,,absent
    ,,,0,,0,,extra

    """
  expect summary(rows) == "0 ok, 1 off, 0 merged, 0 missed, 1 extra, 1 absent"
}

// The model's times are in ticks of 0.4 ms, so that they often round together, but never from a
// half. Its areas give errors that are whole percentages.
type Tick = Int where 0 <= it <= 15
type Area = Int where it == 0 or it == 20 or it == 25 or it == 50

data Listed { apex: Tick, whole: Area, inside: Area }
data Seen { apex: Tick, area: Area, from: Tick, to: Tick }

data Case {
  truths: List<Listed>,
  founds: List<Seen>,
  has_spans: Bool,
  last: Tick,
  window: Tick,
  tolerance: Area,
  against: Against,
} where truths.size <= 6, founds.size <= 6

fn seconds(ticks: Int) -> F64 { F64.from_decimal(4 * ticks, -4) }
fn rounded(ticks: Int) -> Int { (4 * ticks + 5) / 10 }

fn Case.expected(self, i: Int) -> Int {
  if @against == :whole { @truths[i].whole } else { @truths[i].inside }
}

fn Case.is_after_end(self, i: Int) -> Bool { rounded(@truths[i].apex) > rounded(@last) }

fn Case.unpaired_verdict(self, i: Int) -> Str {
  if @expected(i) == 0 or @is_after_end(i) { return "absent" }
  apex = rounded(@truths[i].apex)
  is_covered = @founds.any(
    seen => rounded(min(seen.from, seen.to)) <= apex <= rounded(max(seen.from, seen.to))
  )
  if @has_spans and is_covered { "merged" } else { "missed" }
}

// Pairs the late peaks, or else the others, with the found peaks from `first` on.
fn Case.pairs(self, is_late: Bool, founds: [Seen], first: Int) -> List<Pair> {
  order = List
    .filled_by(@truths.size, i => i)
    .filter(i => @expected(i) != 0 and @is_after_end(i) == is_late)
    .sorted_by(i => (rounded(@truths[i].apex), @expected(i), i))
  best = every_pairing.best(
    order.map(i => rounded(@truths[i].apex)),
    founds[first..].map(seen => rounded(seen.apex)),
    rounded(@window),
  )

  best.map(((at, j)) => (order[at], first + j))
}

// Follows the rules word for word, and shares no code with the program.
fn Case.model_report(self) -> Text {
  founds = @founds.sorted_by(seen => (rounded(seen.apex), seen.area, seen.apex))
  others = @pairs(false, founds, 0)
  pairs = others + @pairs(true, founds, if others.last() is some((_, j)) { j + 1 } else { 0 })

  var text = Text(header)
  for i, listed in @truths {
    text.add("{i + 1},p{i},{seconds(listed.apex)},")
    if pairs.first_where(pair => pair.0 == i) is some((_, j)) {
      error = 100 * (founds[j].area - @expected(i)) / @expected(i)
      verdict = if error.abs() <= @tolerance { "ok" } else { "off" }
      text.add("{seconds(founds[j].apex)},{@expected(i)},{founds[j].area},{error}.00,{verdict}\n")
    } else {
      text.add(",{@expected(i)},,,{@unpaired_verdict(i)}\n")
    }
  }

  for j, seen in founds {
    if not pairs.any(pair => pair.1 == j) {
      text.add(",,,{seconds(seen.apex)},,{seen.area},,extra\n")
    }
  }

  text
}

fn Case.answers(self) -> Answers {
  peaks = List.filled_by(@truths.size, i => {
    Listed { apex, whole, inside } = @truths[i]
    TruePeak {
      id: i + 1,
      name: "p{i}",
      apex_time: seconds(apex),
      true_area: F64(whole),
      area_inside: F64(inside),
    }
  })

  Answers { peaks, last_time: seconds(@last) }
}

fn Case.found_peaks(self) -> List<FoundPeak> {
  var text = Text(if @has_spans { "apex_time,area,start,end\n" } else { "apex_time,area,a,b\n" })
  for seen in @founds {
    (start, end) = (seconds(min(seen.from, seen.to)), seconds(max(seen.from, seen.to)))
    text.add("{seconds(seen.apex)},{seen.area},{start},{end}\n")
  }

  found.parse(text)
}

fn Case.rules(self) -> Rules {
  Rules { window: seconds(@window), tolerance: F64(@tolerance), against: @against }
}

test "the report is the model's, in any order of the found rows" (case: Case, seed: u64) {
  var peaks = case.found_peaks(), rng = random.new(seed)
  expect report_of(case.answers(), peaks, case.rules()) == case.model_report()
  rng.shuffle(edit peaks)
  expect report_of(case.answers(), peaks, case.rules()) == case.model_report()
}

test "the order doesn't matter with any numbers at all" (
  answers: Answers,
  peaks: List<FoundPeak>,
  rules: Rules,
) {
  expect report_of(answers, peaks.reversed(), rules) == report_of(answers, peaks, rules)
}

test "a table of the peaks that have an area passes exactly, with or without the late ones" (
  listed: List<(Tick, Quantity, Quantity)>,
  last: Tick,
  rules: Rules,
) {
  has_late_ones = each(false, true)
  var peaks = List<TruePeak>(), perfect = List<FoundPeak>()
  for i, (apex, true_area, area_inside) in listed {
    peaks.push(TruePeak { id: i + 1, name: "", apex_time: seconds(apex), true_area, area_inside })
    area = if rules.against == :whole { true_area } else { area_inside }
    if area > 0.0 and (has_late_ones or rounded(apex) <= rounded(last)) {
      perfect.push(FoundPeak { apex_time: seconds(apex), area })
    }
  }

  rows = score.rows(Answers { peaks, last_time: seconds(last) }, perfect, rules)
  expect score.passes(rows)
  expect to_csv(rows, rules).count(",0.00,ok\n") == perfect.size
}

test "late peaks change no other peak's row, and never fail a table that passes without them" (
  case: Case,
) {
  (answers, peaks, rules) = (case.answers(), case.found_peaks(), case.rules())
  others = answers.peaks.filter(peak => not case.is_after_end(peak.id - 1))
  (all, without) = (
    score.rows(answers, peaks, rules),
    score.rows(Answers { ..answers, peaks: others }, peaks, rules),
  )
  expect without.all(row => row.verdict == :extra or all.has(row))
  if score.passes(without) {
    expect all.filter(row => not without.has(row)).all(row => row.verdict == :absent)
  }
}
