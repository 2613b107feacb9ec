import ./compounds { Name }
import ./peak { Peak, Quantity }

fn compound(name: Name, retention: Quantity, tailing: Quantity) -> Compound {
  Compound { name, peak: Peak { retention, width: 1.0, tailing, amount: 10.0 } }
}

fn order_of(listed: [Compound]) -> List<Text> {
  rows(listed, Timing(100, 1)).map(row => "{row.id} {row.compound.name}")
}

test "rows go by apex time, which a tail can put after a later retention time" {
  listed = [
    compound("tailing", 50.0, 8.0),
    compound("sharp", 51.0, 0.0),
    compound("early", 9.0, 0.0),
  ]
  expect order_of(listed) == ["1 early", "2 sharp", "3 tailing"]
}

test "ties keep their order, and twins get their own ids" {
  listed = ["b", "a", "b"].map(name => compound(name, 50.0, 2.0))
  expect order_of(listed) == ["1 b", "2 a", "3 b"]
}

test "the true area includes the tail past the last sample" {
  [row] = rows([compound("trailing", 80.0, 10.0)], Timing(100, 1)) else panic("there's one row")
  expect row.true_area == 10.0

  // Clear of the Gaussian, the share that's left is exp(width² / 2 tailing² - elapsed / tailing).
  left = 10.0 * F64(0.005 - 1.9).exp()
  expect row.split.after.is_near(left, 1e-13)
  expect row.split.inside.is_near(10.0 - left, 1e-13)
}

test "a peak that comes after the recording is still listed" {
  [row] = rows([compound("missed", 1e6, 1.0)], Timing(100, 1)) else panic("there's one row")
  expect row.true_area == 10.0
  expect row.split == AreaSplit { before: 0.0, inside: 0.0, after: 10.0 }
}

test "the table as CSV" {
  listed = [compound("2,4-D", 99.0, 0.0), compound("(+)-camphor", 0.0, 0.0)]
  expect to_csv(rows(listed, Timing(100, 1))) == """
    id,name,apex_time,height,true_area,area_before,area_inside,area_after
    1,(+)-camphor,0,3.989422804014327,10,5,5,0
    2,"2,4-D",99,3.989422804014327,10,0,5,5

    """
}
