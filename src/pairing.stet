// Pairs true peaks with found peaks by their times, without crossing.
//
// It works back from the last true peak, finding what each should do for any first found peak that
// may still be free, and then follows those choices forward. Only the found peaks within the window
// of a true peak are looked at, so time and memory grow with the number of possible pairs.
import ./millis { Millis }

// How good a pairing is. `distance` is the total of its time differences.
data Merit { pairs: Int = 0, distance: i128 = 0 }

fn Merit.is_as_good_as(self, other: Merit) -> Bool {
  @pairs > other.pairs or (@pairs == other.pairs and @distance <= other.distance)
}

// The best that some true peaks can do, for each first free found peak from `first` on. The found
// peaks before that are too early for all of them.
data Outlook { first: Int, merits: List<Merit> }

fn Outlook.from(self, free: Int) -> Merit { @merits[max(free - @first, 0)] }

// What a true peak should do about the first free found peak.
type Choice = pair | pair_with_later | stay_unpaired

// A true peak's choice for each found peak within its window, of which `first` is the earliest.
data Plan { first: Int, choices: List<Choice> }

// Returns the position of each true peak's found peak, if it has one. The pairing has the most
// pairs, and then the least total of time differences. Of those that tie, it's the one whose first
// differing pair has the earlier true peak, or else the earlier found peak.
pub fn partners(true_times: [Millis], found_times: [Millis], window: Millis) -> List<Int?> {
  require true_times.is_sorted(), found_times.is_sorted(), window >= 0
  claim result.size == true_times.size and is_increasing(result)
  claim every i, partner in result {
    if partner is some(j) { is_near(true_times[i], found_times, j, window) }
  }

  var chosen = List<Int?>(), free = 0
  for plan in plans(true_times, found_times, window) {
    invariant every k, earlier in chosen {
      if earlier is some(j) { j < free and is_near(true_times[k], found_times, j, window) }
    }

    partner = plan.partner(free)
    if partner is some(taken) { free = taken + 1 }
    chosen.push(partner)
  }

  chosen
}

// A later true peak always gets a later found peak, so no found peak is in two pairs.
pub spec fn is_increasing(chosen: [Int?]) -> Bool {
  every later in 0..chosen.size {
    every earlier in 0..later {
      if chosen[earlier] is some(a) and chosen[later] is some(b) { a < b }
    }
  }
}

// There's a found peak at this position, and it's within the window of this time.
pub spec fn is_near(time: Millis, found_times: [Millis], at: Int, window: Millis) -> Bool {
  0 <= at < found_times.size and -window <= found_times[at] - time <= window
}

spec fn Plan.is_within(self, time: Millis, found_times: [Millis], window: Millis) -> Bool {
  every at in @first..@first + @choices.size { is_near(time, found_times, at, window) }
}

fn Plan.partner(self, free: Int) -> Int? {
  claim if result is some(at) { free <= at and @first <= at < @first + @choices.size }

  for at in max(free - @first, 0)..@choices.size {
    match @choices[at] {
      :pair => return @first + at
      :pair_with_later => {}
      :stay_unpaired => return none
    }
  }

  none
}

fn plans(true_times: [Millis], found_times: [Millis], window: Millis) -> List<Plan> {
  require found_times.is_sorted()
  claim result.size == true_times.size
  claim every i, plan in result { plan.is_within(true_times[i], found_times, window) }

  var planned = List.filled(true_times.size, Plan { first: 0, choices: [] })
  var outlook = Outlook { first: found_times.size, merits: [Merit {}] }
  for i, time in reverse true_times {
    (planned[i], outlook) = plan_for(time, found_times, window, outlook)
  }

  planned
}

// Given the outlook of the true peaks after this one, returns its plan, and the outlook with it.
fn plan_for(
  time: Millis,
  found_times: [Millis],
  window: Millis,
  later: Outlook,
) -> (Plan, Outlook) {
  proved require found_times.is_sorted()
  claim result.0.is_within(time, found_times, window)

  first = found_times.partition_point(found => found < time - window)
  near = found_times[first..found_times.partition_point(found => found <= time + window)]
  var choices = List.filled(near.size, Choice.stay_unpaired)
  var merits = List.filled_by(near.size + 1, at => later.from(first + at))

  // Ties go to the earlier found peak, and to pairing this true peak and not leaving it.
  var best_paired = Merit {}
  for at, found in reverse near {
    rest = later.from(first + at + 1)
    paired = Merit { pairs: rest.pairs + 1, distance: rest.distance + (found - time).abs() }
    is_best = paired.is_as_good_as(best_paired)
    if is_best { best_paired = paired }
    if best_paired.is_as_good_as(merits[at]) {
      merits[at] = best_paired
      choices[at] = if is_best { :pair } else { :pair_with_later }
    }
  }

  (Plan { first, choices }, Outlook { first, merits })
}
