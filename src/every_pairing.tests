// A slow model of the pairing, which lists every one that's allowed and takes the best. It shares
// no code with the program, and mustn't, or one slip would change both.

// The positions of a true peak and of its found peak.
pub type Pair = (Int, Int)

// The pairings of the true peaks from `i` on with the found peaks from `j` on.
fn pairings(truths: [Int], founds: [Int], window: Int, i: Int, j: Int) -> List<List<Pair>> {
  var all: List<List<Pair>> = [[]]
  for t in i..truths.size {
    for f in j..founds.size {
      if (truths[t] - founds[f]).abs() > window { continue }
      first: List<Pair> = [(t, f)]
      for rest in pairings(truths, founds, window, t + 1, f + 1) { all.push(first + rest) }
    }
  }

  all
}

pub fn best(truths: [Int], founds: [Int], window: Int) -> List<Pair> {
  ranked = pairings(truths, founds, window, 0, 0).map(pairs => {
    (-pairs.size, pairs.sum(((t, f)) => (truths[t] - founds[f]).abs()), pairs)
  })

  ranked.sorted()[0].2
}
