import ./every_pairing { Pair }

fn pairs(truths: [Int], founds: [Int], window: Int) -> List<Pair> {
  chosen = partners(truths.map(time => Millis(time)), founds.map(time => Millis(time)), window)
  expect chosen.size == truths.size
  var listed = List<Pair>()
  for i, partner in chosen {
    if partner is some(j) { listed.push((i, j)) }
  }

  listed
}

test "a pair is at most the window apart" {
  expect pairs([10, 20, 30, 40], [8, 17, 32, 43], 2) == [(0, 0), (2, 2)]
}

test "more pairs beat nearer ones" { expect pairs([100, 120], [114, 134], 20) == [(0, 0), (1, 1)] }

test "of as many pairs, the nearer win" {
  expect pairs([10, 13], [12], 2) == [(1, 0)]
  expect pairs([12], [10, 13], 2) == [(0, 1)]
}

test "a tie goes to the earlier true peak, and then the earlier found peak" {
  expect pairs([60, 62], [61], 2) == [(0, 0)]
  expect pairs([61], [60, 62], 2) == [(0, 0)]
  expect pairs([0, 5], [4, 6], 2) == [(1, 0)]
}

test "times at the ends of the range don't overflow" {
  (earliest, latest) = (millis.nearest(-1e31), millis.nearest(1e31))
  expect partners([earliest, latest], [latest], 1_000_000_000) == [none, 0]
}

// Every sorted list of at most `size` times that are below `end`.
fn small_lists(size: Int, end: Int) -> List<List<Int>> {
  var lists: List<List<Int>> = [[]]
  if size == 0 { return lists }
  for last in 0..end {
    for earlier in small_lists(size - 1, last + 1) { lists.push(earlier + [last]) }
  }

  lists
}

test "every small case has the best of all pairings" {
  lists = small_lists(3, 5)
  window = each(0..4)
  for truths in lists {
    for founds in lists {
      expect pairs(truths, founds, window) == every_pairing.best(truths, founds, window)
    }
  }
}

type Tick = Int where 0 <= it <= 15
type Ticks = List<Tick> where it.size <= 7

test "so does a larger one" (truths: Ticks, founds: Ticks, window: Tick) {
  (a, b) = (truths.map(tick => Int(tick)).sorted(), founds.map(tick => Int(tick)).sorted())
  expect pairs(a, b, window) == every_pairing.best(a, b, window)
}
