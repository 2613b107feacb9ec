// Gives each true peak and each found peak a verdict.
import ./answers { Answers, TruePeak }
import ./found { FoundPeak, Number }
import ./millis { Millis, Seconds }
import ./pairing
import ./peak { Quantity }

pub type Allowance = F64 where 0.0 <= it <= 1e6, "has to be from 0 to 1e6"

// Which of a true peak's areas is expected.
pub type Against = whole | inside

pub data Rules {
  window: Allowance,     // in seconds
  tolerance: Allowance,  // in percent
  against: Against,
}

pub type Verdict = ok | off | merged | missed | extra | absent

// What a score asks of a true peak.
type Standing =
  | on_time  // It has to be found.
  | late     // Its apex is after the last sample, so it may be reported or left out.
  | no_area  // Its expected area is 0, so it's never paired.

// A pair has both peaks, and any other row has one.
pub data ScoreRow { truth: TruePeak?, found: FoundPeak?, verdict: Verdict }

pub fn Rules.expected_area(self, peak: TruePeak) -> Quantity {
  match @against {
    :whole => peak.true_area
    :inside => peak.area_inside
  }
}

fn Rules.standing(self, peak: TruePeak, last_time: Seconds) -> Standing {
  if @expected_area(peak) == 0.0 { return :no_area }
  if peak.is_after(last_time) { :late } else { :on_time }
}

// Returns the error in percent, as it's printed.
pub fn error_text(expected: Quantity, found: Number) -> Text {
  require expected > 0.0

  error = 100.0 * (found - expected) / expected
  if not error.is_finite() {
    return if error > 0.0 { "inf" } else { "-inf" }
  }

  text = error.to_fixed(2)
  if text == "-0.00" { "0.00" } else { text }
}

// Returns a row for each true peak, in order of id, and then one for each extra.
pub fn rows(answers: Answers, found: [FoundPeak], rules: Rules) -> List<ScoreRow> uses nothing {
  claim lists_once(result, answers.peaks, found)
  claim every row in result { is_judged(row, rules) }
  claim every row in result { is_absent_if_due(row, answers.last_time, rules) }

  Groups { on_time, late, no_area } = by_standing(answers, rules)
  ordered = found.sorted_by(peak => (millis.nearest(peak.apex_time), peak.area, peak.apex_time))

  // The late peaks get only what the others leave, so that they change no other true peak's row.
  first = pairing_turn(on_time, :on_time, ordered, rules)
  left = ordered[first.used..]
  second = pairing_turn(late, :late, left, rules)
  prove every row in first.rows { is_absent_if_due(row, answers.last_time, rules) }
  prove every row in second.rows { is_absent_if_due(row, answers.last_time, rules) }

  listed = first.rows + second.rows + extra_rows(left[second.used..]) + absent_rows(no_area)
  prove every row in listed { is_absent_if_due(row, answers.last_time, rules) }
  in_id_order(listed)
}

// Every true peak and every found peak is in exactly one row.
spec fn lists_once(listed: [ScoreRow], truths: [TruePeak], found: [FoundPeak]) -> Bool {
  (every peak: TruePeak { rows_of_truth(listed, peak) == truths.count_of(peak) })
    and (every peak: FoundPeak { rows_of_found(listed, peak) == found.count_of(peak) })
}

spec fn rows_of_truth(listed: [ScoreRow], peak: TruePeak) -> Int {
  listed.count(row => identical(row.truth, some(peak)))
}

spec fn rows_of_found(listed: [ScoreRow], peak: FoundPeak) -> Int {
  listed.count(row => identical(row.found, some(peak)))
}

// A peak is absent just if it has no expected area, or is after the last sample and has no partner.
spec fn is_absent_if_due(row: ScoreRow, last_time: Seconds, rules: Rules) -> Bool {
  if row.truth is some(peak) {
    (row.verdict == :absent)
      == (rules.expected_area(peak) == 0.0 or (peak.is_after(last_time) and row.found is none))
  }
}

spec fn is_among(peak: TruePeak, truths: [TruePeak]) -> Bool {
  any listed in truths { identical(listed, peak) }
}

// The verdict suits the peaks that the row has, and a pair is within the window.
spec fn is_judged(row: ScoreRow, rules: Rules) -> Bool {
  match (row.truth, row.found) {
    (some(truth), some(partner)) => row.verdict is :ok | :off
      and (millis.nearest(truth.apex_time) - millis.nearest(partner.apex_time)).abs()
        <= millis.nearest(rules.window)
    (some(_), none) => row.verdict is :merged | :missed | :absent
    (none, some(_)) => row.verdict is :extra
    (none, none) => false
  }
}

pub fn passes(rows: [ScoreRow]) -> Bool { rows.all(row => row.verdict is :ok | :absent) }

// The two groups that get paired are in order of time.
data Groups { on_time: List<TruePeak>, late: List<TruePeak>, no_area: List<TruePeak> }

fn by_standing(answers: Answers, rules: Rules) -> Groups {
  claim result.divides(answers.peaks)
  claim every peak in result.on_time { not peak.is_after(answers.last_time) }
  claim every peak in result.late { peak.is_after(answers.last_time) }
  claim every peak in result.on_time { rules.expected_area(peak) != 0.0 }
  claim every peak in result.late { rules.expected_area(peak) != 0.0 }
  claim every peak in result.no_area { rules.expected_area(peak) == 0.0 }

  var groups = Groups { on_time: [], late: [], no_area: [] }
  for i, peak in answers.peaks {
    invariant groups.divides(answers.peaks[..i])

    match rules.standing(peak, answers.last_time) {
      :on_time => groups.on_time.push(peak)
      :late => groups.late.push(peak)
      :no_area => groups.no_area.push(peak)
    }
  }

  sort_by_time(edit groups.on_time, rules)
  sort_by_time(edit groups.late, rules)
  groups
}

spec fn Groups.divides(self, truths: [TruePeak]) -> Bool {
  every peak: TruePeak {
    @on_time.count_of(peak) + @late.count_of(peak) + @no_area.count_of(peak)
      == truths.count_of(peak)
  }
}

fn sort_by_time(edit truths: List<TruePeak>, rules: Rules) {
  truths.sort_by(peak => (millis.nearest(peak.apex_time), rules.expected_area(peak), peak.id))
}

// The sort is stable, so the extras keep their order.
fn in_id_order(listed: [ScoreRow]) -> List<ScoreRow> {
  claim is_permutation(result, listed)
  claim every peak: TruePeak { rows_of_truth(result, peak) == rows_of_truth(listed, peak) }
  claim every peak: FoundPeak { rows_of_found(result, peak) == rows_of_found(listed, peak) }

  listed.sorted_by(row => (row.truth is none, row.truth?.id else 0))
}

// A turn uses up the found peaks as far as its last pair. It has a row for each of those, and for
// each of its true peaks.
data Turn { rows: List<ScoreRow>, used: Int }

// Pairs true peaks that all have this standing. Both lists are in order of time.
fn pairing_turn(truths: [TruePeak], standing: Standing, found: [FoundPeak], rules: Rules) -> Turn {
  claim 0 <= result.used <= found.size and lists_once(result.rows, truths, found[..result.used])
  claim every row in result.rows { is_judged(row, rules) }
  claim every row in result.rows {
    (row.verdict == :absent) == (standing == :late and row.found is none)
  }

  claim every row in result.rows {
    if row.truth is some(peak) { is_among(peak, truths) }
  }

  partners = pairing.partners(
    truths.map(peak => millis.nearest(peak.apex_time)),
    found.map(peak => millis.nearest(peak.apex_time)),
    millis.nearest(rules.window),
  )

  var listed = List<ScoreRow>(), used = 0
  for i, peak in truths {
    invariant lists_once(listed, truths[..i], found[..used])
    invariant every row in listed { is_judged(row, rules) }

    if partners[i] is some(partner) {
      // This spares the prover a long search.
      prove (millis.nearest(peak.apex_time) - millis.nearest(found[partner].apex_time)).abs()
        <= millis.nearest(rules.window)
      listed += extra_rows(found[used..partner])
      listed.push(ok_or_off_row(peak, found[partner], rules))
      used = partner + 1
    } else if standing == :late {
      listed.push(absent_row(peak))
    } else {
      listed.push(merged_or_missed_row(peak, found))
    }
  }

  Turn { rows: listed, used }
}

fn ok_or_off_row(truth: TruePeak, found: FoundPeak, rules: Rules) -> ScoreRow {
  printed = error_text(rules.expected_area(truth), found.area)
  is_ok = printed.to_float() is some(error) and error.abs() <= rules.tolerance
  ScoreRow { truth, found, verdict: if is_ok { :ok } else { :off } }
}

fn merged_or_missed_row(truth: TruePeak, found: [FoundPeak]) -> ScoreRow {
  apex = millis.nearest(truth.apex_time)
  is_merged = found.any(peak => peak.span is some(span) and span.start <= apex <= span.end)
  ScoreRow { truth, found: none, verdict: if is_merged { :merged } else { :missed } }
}

fn absent_row(truth: TruePeak) -> ScoreRow { ScoreRow { truth, found: none, verdict: :absent } }

fn absent_rows(truths: [TruePeak]) -> List<ScoreRow> {
  claim lists_once(result, truths, [])
  claim every row in result {
    row.truth is some(peak)
      and is_among(peak, truths)
      and row.found is none
      and row.verdict == :absent
  }

  truths.map(peak => absent_row(peak))
}

fn extra_rows(found: [FoundPeak]) -> List<ScoreRow> {
  claim lists_once(result, [], found)
  claim every row in result {
    row.truth is none and row.found is not none and row.verdict == :extra
  }

  found.map(peak => ScoreRow { truth: none, found: peak, verdict: :extra })
}
