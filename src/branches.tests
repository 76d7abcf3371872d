import random
import ./tally { Measure }

// Some top-level folders of these true sizes, each of which has had 2,000 descents.
fn sampled(sizes: [F64], wanted: Size) -> Branches {
  var branches = Branches.new(wanted), rng = random.new(1)
  for index, size in sizes {
    branches.add_open(none, u32(index), "{index}".into_bytes())
    for _ in 0..2000 {
      var finds = Finds { from_level: 0 }
      finds.by_level[1] = [2.0 * size * rng.float(); 3]
      branches.add_descent(u32(index), finds)
    }
  }

  branches
}

test "a row's range is lowered only if it was picked from many that could have taken its place" {
  (sizes, wanted, is_lowered): (List<F64>, Size, Bool) = each(
    (List.filled(50, 1000.0), 1, true),
    (List.filled(50, 1000.0), 10, false),
    (List.filled(8, 1000.0), 1, false),
    (List.filled(50, 1000.0) + [2000.0], 1, false),
  )

  branches = sampled(sizes, wanted)
  row = branches.listed()[0].scope
  some(first) = branches.ranked_in(none)[0] else panic("it's open")
  expect first.scope == row
  for measure in Measure.all {
    (listed, alone) = (row.estimate(measure), branches.open[first.node].scope.estimate(measure))
    expect listed.value == alone.value and listed.high == alone.high and listed.doubt is none
    expect if is_lowered { listed.low < alone.low } else { listed.low == alone.low }
  }
}
