// Gives each true peak and each found peak a verdict.
import ./answers { Answers, TruePeak }
import ./found { FoundPeak, Number }
import ./millis { Millis, Seconds }
import ./pairing
import ./peak { Quantity }

pub type Allowance = F64 where 0.0 <= it <= 1e6, "has to be from 0 to 1e6"

// Which of a true peak's areas is expected.
pub type Against = whole | inside

pub data Rules {
  window: Allowance,     // in seconds
  tolerance: Allowance,  // in percent
  against: Against,
}

pub type Verdict = ok | off | merged | missed | extra | absent

// A pair has both peaks, and any other row has one.
pub data ScoreRow { truth: TruePeak?, found: FoundPeak?, verdict: Verdict }

pub fn Rules.expected_area(self, peak: TruePeak) -> Quantity {
  match @against {
    :whole => peak.true_area
    :inside => peak.area_inside
  }
}

// Returns the error in percent, as it's printed.
pub fn error_text(expected: Quantity, found: Number) -> Text {
  require expected > 0.0

  error = 100.0 * (found - expected) / expected
  if not error.is_finite() {
    return if error > 0.0 { "inf" } else { "-inf" }
  }

  text = error.to_fixed(2)
  if text == "-0.00" { "0.00" } else { text }
}

// Returns a row for each true peak, in order of id, and then one for each extra.
pub fn rows(answers: Answers, found: [FoundPeak], rules: Rules) -> List<ScoreRow> uses nothing {
  claim lists_once(result, answers.peaks, found)
  claim every row in result { is_judged(row, rules) }
  claim every row in result { is_absent_if_due(row, answers.last_time, rules) }

  empty = answers.peaks.filter(peak => not has_area(peak, rules))
  pairable = answers.peaks.filter(peak => has_area(peak, rules))

  (judged, left_out) =
    (pairable_rows(pairable, found, answers.last_time, rules), absent_rows(empty))
  prove every row in judged + left_out { is_absent_if_due(row, answers.last_time, rules) }
  in_id_order(judged + left_out)
}

// Every true peak and every found peak is in exactly one row.
spec fn lists_once(listed: [ScoreRow], truths: [TruePeak], found: [FoundPeak]) -> Bool {
  (every peak: TruePeak { rows_of_truth(listed, peak) == truths.count_of(peak) })
    and (every peak: FoundPeak { rows_of_found(listed, peak) == found.count_of(peak) })
}

spec fn rows_of_truth(listed: [ScoreRow], peak: TruePeak) -> Int {
  listed.count(row => identical(row.truth, some(peak)))
}

spec fn rows_of_found(listed: [ScoreRow], peak: FoundPeak) -> Int {
  listed.count(row => identical(row.found, some(peak)))
}

spec fn is_among(peak: TruePeak, truths: [TruePeak]) -> Bool {
  any listed in truths { identical(listed, peak) }
}

// A peak is absent just if it has no expected area, or is late and has no partner.
spec fn is_absent_if_due(row: ScoreRow, last_time: Seconds, rules: Rules) -> Bool {
  if row.truth is some(peak) {
    (row.verdict == :absent) == (not has_area(peak, rules) or is_late_and_unpaired(row, last_time))
  }
}

spec fn is_late_and_unpaired(row: ScoreRow, last_time: Seconds) -> Bool {
  row.truth is some(peak) and peak.is_after(last_time) and row.found is none
}

// The verdict suits the peaks that the row has, and a pair is within the window.
spec fn is_judged(row: ScoreRow, rules: Rules) -> Bool {
  match (row.truth, row.found) {
    (some(truth), some(partner)) => row.verdict is :ok | :off
      and (millis.nearest(truth.apex_time) - millis.nearest(partner.apex_time)).abs()
        <= millis.nearest(rules.window)
    (some(_), none) => row.verdict is :merged | :missed | :absent
    (none, some(_)) => row.verdict is :extra
    (none, none) => false
  }
}

pub fn passes(rows: [ScoreRow]) -> Bool { rows.all(row => row.verdict is :ok | :absent) }

fn has_area(peak: TruePeak, rules: Rules) -> Bool { rules.expected_area(peak) != 0.0 }

// The sort is stable, so the extras keep their order.
fn in_id_order(listed: [ScoreRow]) -> List<ScoreRow> {
  claim is_permutation(result, listed)
  claim every peak: TruePeak { rows_of_truth(result, peak) == rows_of_truth(listed, peak) }
  claim every peak: FoundPeak { rows_of_found(result, peak) == rows_of_found(listed, peak) }

  listed.sorted_by(row => (row.truth is none, row.truth?.id else 0))
}

fn absent_rows(truths: [TruePeak]) -> List<ScoreRow> {
  claim lists_once(result, truths, [])
  claim every row in result {
    row.truth is some(peak)
      and is_among(peak, truths)
      and row.found is none
      and row.verdict == :absent
  }

  truths.map(peak => ScoreRow { truth: peak, found: none, verdict: :absent })
}

fn pairable_rows(
  truths: [TruePeak],
  found: [FoundPeak],
  last_time: Seconds,
  rules: Rules,
) -> List<ScoreRow> {
  claim lists_once(result, truths, found)
  claim every row in result { is_judged(row, rules) }
  claim every row in result {
    (row.verdict == :absent) == is_late_and_unpaired(row, last_time)
  }

  claim every row in result {
    if row.truth is some(peak) { is_among(peak, truths) }
  }

  paired_rows(
    truths.sorted_by(peak => (millis.nearest(peak.apex_time), rules.expected_area(peak), peak.id)),
    found.sorted_by(peak => (millis.nearest(peak.apex_time), peak.area, peak.apex_time)),
    last_time,
    rules,
  )
}

// Both lists are in order of time, so the late peaks come last.
fn paired_rows(
  truths: [TruePeak],
  found: [FoundPeak],
  last_time: Seconds,
  rules: Rules,
) -> List<ScoreRow> {
  claim lists_once(result, truths, found)
  claim every row in result { is_judged(row, rules) }
  claim every row in result {
    (row.verdict == :absent) == is_late_and_unpaired(row, last_time)
  }

  partners = pairing.partners_in_turn(
    truths.map(peak => millis.nearest(peak.apex_time)),
    truths.count(peak => not peak.is_after(last_time)),
    found.map(peak => millis.nearest(peak.apex_time)),
    millis.nearest(rules.window),
  )

  var listed = List<ScoreRow>(), free = 0
  for i, peak in truths {
    invariant lists_once(listed, truths[..i], found[..free])
    invariant every row in listed { is_judged(row, rules) }

    if partners[i] is some(partner) {
      // This spares the prover a long search.
      prove (millis.nearest(peak.apex_time) - millis.nearest(found[partner].apex_time)).abs()
        <= millis.nearest(rules.window)
      listed += extra_rows(found[free..partner])
      listed.push(pair_row(peak, found[partner], rules))
      free = partner + 1
    } else {
      listed.push(unpaired_row(peak, found, last_time))
    }
  }

  listed + extra_rows(found[free..])
}

fn pair_row(truth: TruePeak, found: FoundPeak, rules: Rules) -> ScoreRow {
  printed = error_text(rules.expected_area(truth), found.area)
  is_ok = printed.to_float() is some(error) and error.abs() <= rules.tolerance
  ScoreRow { truth, found, verdict: if is_ok { :ok } else { :off } }
}

fn unpaired_row(truth: TruePeak, found: [FoundPeak], last_time: Seconds) -> ScoreRow {
  if truth.is_after(last_time) { return ScoreRow { truth, found: none, verdict: :absent } }
  apex = millis.nearest(truth.apex_time)
  is_merged = found.any(peak => peak.span is some(span) and span.start <= apex <= span.end)
  ScoreRow { truth, found: none, verdict: if is_merged { :merged } else { :missed } }
}

fn extra_rows(found: [FoundPeak]) -> List<ScoreRow> {
  claim lists_once(result, [], found)
  claim every row in result {
    row.truth is none and row.found is not none and row.verdict == :extra
  }

  found.map(peak => ScoreRow { truth: none, found: peak, verdict: :extra })
}
