import ./found { Span }

const usual = Rules { window: 2.0, tolerance: 5.0, against: :whole }

// Takes each peak's apex time, true area and area inside. The last sample is at 90 s.
fn answers_of(peaks: [(Seconds, Quantity, Quantity)]) -> Answers {
  numbered = List.filled_by(peaks.size, i => {
    (apex_time, true_area, area_inside) = peaks[i]
    TruePeak { id: i + 1, name: "", apex_time, true_area, area_inside }
  })

  Answers { peaks: numbered, last_time: 90.0 }
}

fn at(apex_time: Number, area: Number) -> FoundPeak { FoundPeak { apex_time, area } }

fn verdicts(answers: Answers, found: [FoundPeak], rules: Rules = usual) -> List<Verdict> {
  rows(answers, found, rules).map(row => row.verdict)
}

test error_text {
  420.0, 377.0  => "-10.24"
  210.0, 220.5  => "5.00"
  900.0, 899.99 => "0.00"
  800.0, 801.0  => "0.13"
  800.0, 799.0  => "-0.13"
  50.0, -50.0   => "-200.00"
  1.0, 1e20     => "10000000000000000000000.00"
  1e-300, 1e30  => "inf"
  1e-300, -1e30 => "-inf"
}

test "it's the printed error that has to be within the tolerance" {
  (area, tolerance, verdict) = each(
    (1050.04, 5.0, Verdict.ok),
    (949.96, 5.0, :ok),
    (1050.06, 5.0, :off),
    (949.94, 5.0, :off),
    (1000.04, 0.0, :ok),
    (1000.7, 0.07, :ok),
    (1000.66, 0.068, :off),
  )
  rules = Rules { ..usual, tolerance }
  expect verdicts(answers_of([(10.0, 1000.0, 1000.0)]), [at(10.0, area)], rules) == [verdict]
}

test "an error that's too large to compute is off" {
  rules = Rules { ..usual, tolerance: 1e6 }
  expect verdicts(answers_of([(10.0, 1e-300, 0.0)]), [at(10.0, each(1e30, -1e30))], rules) == [:off]
}

test "a peak with no expected area is never paired, and a late one can't take another's partner" {
  answers =
    answers_of([(10.0, 0.0, 0.0), (20.0, 5.0, 0.0), (90.0004, 5.0, 5.0), (90.0005, 5.0, 5.0)])
  found = [at(10.0, 0.0), at(20.0, 5.0), at(90.001, 5.0)]
  expect verdicts(answers, found) == [:absent, :ok, :ok, :absent, :extra]
  expect verdicts(answers, found, Rules { ..usual, against: :inside })
    == [:absent, :absent, :ok, :absent, :extra, :extra]
}

test "a late peak is paired within the window, and is otherwise absent and not merged" {
  answers = answers_of([(91.0, 5.0, 2.0)])
  wide = FoundPeak { ..at(88.0, 5.0), span: Span { start: 80_000, end: 100_000 } }
  expect verdicts(answers, [at(89.0, 5.0)]) == [:ok]
    and verdicts(answers, [at(89.0, 2.0)]) == [:off]
  expect verdicts(answers, [wide]) == [:absent, :extra]
}

test "the times and the window are rounded before they're compared" {
  answers = answers_of([(9.9996, 5.0, 5.0)])
  expect verdicts(answers, [at(12.0004, 5.0)], Rules { ..usual, window: 1.9996 }) == [:ok]
  expect verdicts(answers, [at(12.0005, 5.0)], Rules { ..usual, window: 2.0004 })
    == [:missed, :extra]
}

test "an unpaired peak is merged from a found peak's start to its end" {
  answers = answers_of([19.9994, 19.9995, 28.0004, 28.0005].map(time => (time, 5.0, 5.0)))
  wide = FoundPeak { ..at(24.0, 20.0), span: Span { start: 20_000, end: 28_000 } }
  expect verdicts(answers, [wide]) == [:missed, :merged, :merged, :missed, :extra]
}

test "peaks in one millisecond are paired in order of expected area" {
  answers = answers_of([(0.0001, 100.0, 90.0), (0.0002, 120.0, 60.0)])
  expect verdicts(answers, [at(0.0, 120.0), at(0.0003, 100.0)]) == [:ok, :ok]
  expect verdicts(answers, [at(0.0, 90.0), at(0.0003, 60.0)], Rules { ..usual, against: :inside })
    == [:ok, :ok]
}

test "twins are paired in order of id, and of unrounded time" {
  twins = answers_of([(5.0002, 1.0, 1.0), (5.0001, 1.0, 1.0)])
  expect verdicts(twins, [at(5.0, 1.0)]) == [:ok, :missed]
  expect rows(twins, [at(5.0004, 1.0), at(5.0003, 1.0)], usual).map(row => row.found?.apex_time)
    == [5.0003, 5.0004]
}

test "extras go by rounded time, then area, then time, and a zero's sign doesn't count" {
  extras = [at(-1e30, 9.0), at(1.0004, -3.0), at(1.0001, 0.0), at(1.0002, -0.0), at(1.0005, -8.0)]
  expect rows(answers_of([]), extras.reversed(), usual).filter_map(row => row.found) == extras
}

test "only ok and absent rows pass" {
  verdict = each(Verdict.all)
  listed =
    [Verdict.ok, verdict, :absent].map(each => ScoreRow { truth: none, found: none, verdict: each })
  expect passes(listed) == (verdict == :ok or verdict == :absent)
  expect passes([])
}
