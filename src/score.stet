// Gives each true peak and each found peak a verdict.
import ./answers { Answers, TruePeak }
import ./found { FoundPeak, Number }
import ./millis { Millis, Seconds }
import ./pairing
import ./peak { Quantity }

pub type Allowance = F64 where 0.0 <= it <= 1e6, "has to be from 0 to 1e6"

// Which of a true peak's areas is expected.
pub type Against = whole | inside

pub data Rules {
  window: Allowance,     // in seconds
  tolerance: Allowance,  // in percent
  against: Against,
}

pub type Verdict = ok | off | merged | missed | extra | absent

// A pair has both peaks, and any other row has one.
pub data Row { truth: TruePeak?, found: FoundPeak?, verdict: Verdict }

pub fn Rules.expected_area(self, peak: TruePeak) -> Quantity {
  match @against {
    :whole => peak.true_area
    :inside => peak.area_inside
  }
}

// Returns the error in percent, as it's printed.
pub fn error_text(expected: Quantity, found: Number) -> Text {
  require expected > 0.0

  error = 100.0 * (found - expected) / expected
  if not error.is_finite() {
    return if error > 0.0 { "inf" } else { "-inf" }
  }

  text = error.to_fixed(2)
  if text == "-0.00" { "0.00" } else { text }
}

// Returns a row for each true peak, in order of id, and then one for each extra.
pub fn rows(bed: Answers, found: [FoundPeak], rules: Rules) -> List<Row> uses nothing {
  absent = bed.peaks.filter(peak => is_absent(peak, bed.last_time, rules))
  present = bed.peaks.filter(peak => not is_absent(peak, bed.last_time, rules))
  listed = paired_rows(
    present.sorted_by(peak => (millis.nearest(peak.apex_time), rules.expected_area(peak), peak.id)),
    found.sorted_by(peak => (millis.nearest(peak.apex_time), peak.area, peak.apex_time)),
    rules,
  )

  // The sort is stable, so the extras keep their order.
  all = listed + absent.map(peak => Row { truth: peak, found: none, verdict: :absent })
  all.sorted_by(row => (row.truth is none, row.truth?.id else 0))
}

pub fn passes(rows: [Row]) -> Bool { rows.all(row => row.verdict is :ok | :absent) }

fn is_absent(peak: TruePeak, last_time: Seconds, rules: Rules) -> Bool {
  rules.expected_area(peak) == 0.0 or millis.nearest(peak.apex_time) > millis.nearest(last_time)
}

// Both lists are in order of time.
fn paired_rows(truths: [TruePeak], found: [FoundPeak], rules: Rules) -> List<Row> {
  partners = pairing.partners(
    truths.map(peak => millis.nearest(peak.apex_time)),
    found.map(peak => millis.nearest(peak.apex_time)),
    millis.nearest(rules.window),
  )

  var listed = List<Row>(), free = 0
  for i, peak in truths {
    if partners[i] is some(partner) {
      listed += extra_rows(found[free..partner])
      listed.push(pair_row(peak, found[partner], rules))
      free = partner + 1
    } else {
      listed.push(unpaired_row(peak, found))
    }
  }

  listed + extra_rows(found[free..])
}

fn pair_row(truth: TruePeak, found: FoundPeak, rules: Rules) -> Row {
  printed = error_text(rules.expected_area(truth), found.area)
  is_ok = printed.to_float() is some(error) and error.abs() <= rules.tolerance
  Row { truth, found, verdict: if is_ok { :ok } else { :off } }
}

fn unpaired_row(truth: TruePeak, found: [FoundPeak]) -> Row {
  apex = millis.nearest(truth.apex_time)
  is_merged = found.any(peak => peak.span is some(span) and span.start <= apex <= span.end)
  Row { truth, found: none, verdict: if is_merged { :merged } else { :missed } }
}

fn extra_rows(found: [FoundPeak]) -> List<Row> {
  found.map(peak => Row { truth: none, found: peak, verdict: :extra })
}
