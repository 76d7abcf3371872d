import random

fn series_of(finds: [F64]) -> Series {
  var series = Series {}
  for find in finds { series.add(0.0, find) }
  series
}

fn is_close(a: F64, b: F64) -> Bool { (a - b).abs() <= 1e-6 * max(a.abs(), 1.0) }

test "the running mean and error match the plain formulas" (first: u16, rest: List<u16>) {
  finds = [F64(first)] + rest.map(find => F64(find))
  var weights = 0.0, total = 0.0, squares = 0.0
  for index, find in finds {
    weights += F64(index + 1)
    total += F64(index + 1) * find
  }

  for index, find in finds {
    squares += (F64(index + 1) * (find - total / weights)).powi(2)
  }

  series = series_of(finds)
  expect is_close(series.mean, total / weights)
  expect is_close(series.standard_error(), squares.sqrt() / weights)
}

test "a handful of descents gives no top to the range" {
  expect series_of(List.filled(each(0, 1, 29), 50.0)).estimate(50.0, 1)
    == Estimate { value: 50.0, low: 50.0, high: none, doubt: :too_few_descents }
}

test "descents that all agree still leave room for what wasn't seen" {
  estimate = series_of(List.filled(1000, 100.0)).estimate(10.0, 1000)
  expect estimate.value == 100.0 and estimate.doubt is none
  expect estimate.high is some(high) and 100.9 < high < 101.0
  expect 99.0 < estimate.low < 99.1
  expect estimate.is_within(0.01) and not estimate.is_within(0.001)
}

test "a few descents that dominate unsettle it, until many more have been made" {
  var series = series_of(List.filled(1000, 1.0) + List.filled(each(1, 3, 10), 500.0))
  expect series.estimate(0.0, 1000).doubt == :dominated

  while series.is_dominated() { series.add(0.0, 1.0) }
  expect series.estimate(0.0, 1000).doubt == :lately_dominated

  for _ in 0..series.count { series.add(0.0, 1.0) }
  expect series.estimate(0.0, 1000).doubt is none
}

// The rule in NOTES.md, worked out afresh from all of the descents.
fn plainly_dominated(finds: [F64]) -> Bool {
  weighted = List.filled_by(finds.size, index => (F64(index + 1), finds[index]))
  weights = weighted.sum(((weight, _)) => weight)
  mean = weighted.sum(((weight, find)) => weight * find) / weights
  heaviest = weighted.sorted_by(((weight, find)) => -weight * find)
  heaviest.first_items(5).sum(((weight, find)) => weight * max(find - mean, 0.0)) / weights
    > 0.05 * mean
}

test "it's settled just when no few descents have dominated in its later half" (seed: Int) {
  var rng = random.new(seed), finds = List<F64>(), series = Series {}, last_dominated = 0
  spread = 1.5 * rng.float()
  for count in 1..=300 {
    find = (spread * rng.normal()).exp()
    finds.push(find)
    series.add(0.0, find)
    if plainly_dominated(finds) { last_dominated = count }
    expect (series.estimate(0.0, 50).doubt is none) == (count >= max(50, 2 * last_dominated))
  }
}

test "a count that passes the range unsettles it, and lifts it" {
  estimate = series_of(List.filled(1000, 100.0)).estimate(200.0, 1000)
  expect estimate.doubt == :overtaken and estimate.low == 200.0 and estimate.value == 200.0
  expect estimate.high is none
}

test "descents that find nothing don't show that nothing is there" {
  expect series_of(List.filled(5000, 0.0)).estimate(0.0, 1000)
    == Estimate { value: 0.0, low: 0.0, high: none, doubt: :nothing_found }
}

test "settled ranges hold the mean of a skewed distribution" {
  var rng = random.new(1), settled = 0, held = 0
  for _ in 0..200 {
    estimate = series_of(List.filled_by(3000, _ => rng.normal().exp())).estimate(0.0, 1000)
    if estimate.doubt is none and estimate.high is some(high) {
      settled += 1
      if estimate.low <= 0.5.exp() <= high { held += 1 }
    }
  }

  expect settled >= 20 and held * 20 >= settled * 19
}

test "a small loss is taken off, and widens the range at both ends" {
  var series = series_of(List.filled(1000, 100.0))
  before = series.estimate(10.0, 1000)
  series.take_off(0.2)
  after = series.estimate(10.0, 1000)
  expect not series.needs_restart() and after.doubt is none and is_close(after.value, 99.8)
  expect after.low < before.low - 0.39 and is_close(after.high else 0.0, before.high else 1.0)
}

test "after a large loss, it gives what seems to be left until new descents can say" {
  var series = series_of(List.filled(1000, 100.0))
  series.take_off(25.0)
  expect series.needs_restart()

  series.restart()
  for _ in 0..each(0, 29) { series.add(0.0, 60.0) }
  series.take_off(5.0)
  estimate = series.estimate(10.0, 1000)
  expect is_close(estimate.value, 70.0) and estimate.high is none
  expect estimate.doubt == :too_few_since_loss

  for _ in 0..1000 { series.add(0.0, 55.0) }
  expect series.estimate(10.0, 1000).doubt is none and (series.figure() - 55.0).abs() < 0.01
}

test "a closed part lowers the bottom of the range, and changes nothing else" {
  var series = series_of(List.filled(1000, 100.0))
  before = series.estimate(10.0, 1000)
  series.allow_for_closed(25.0)
  after = series.estimate(10.0, 1000)
  expect not series.needs_restart() and is_close(after.low, before.low - 50.0)
  expect after == Estimate { ..before, low: after.low }
}

test "a large part that was missed raises the top of the range, until later descents outweigh it" {
  var series = series_of(List.filled(1000, 100.0))
  before = series.estimate(10.0, 1000)
  series.allow_for_missed(each(-25.0, 0.1))
  expect series.estimate(10.0, 1000) == before

  series.allow_for_missed(25.0)
  expect series.estimate(10.0, 1000)
    == Estimate { ..before, high: series.estimate(10.0, 1000).high }
  for _ in 0..9000 {
    expect series.estimate(10.0, 1000).high is some(high)
      and is_close(high, 125.0 + series.room_above())
    series.add(0.0, 125.0)
  }
}

test "the biggest-looking of many series that are alike still has an honest range" {
  set_time_limit(120s)
  var rng = random.new(1), misses = 0, misses_if_ignored = 0
  for _ in 0..200 {
    alike = List.filled_by(60, _ => series_of(List.filled_by(2000, _ => 200.0 * rng.float())))
    biggest = alike.max_by(series => series.figure()) else panic("it isn't empty")
    if biggest.estimate(0.0, 200, rivals: 60.0).low > 100.0 { misses += 1 }
    if biggest.estimate(0.0, 200).low > 100.0 { misses_if_ignored += 1 }
    expect biggest.estimate(0.0, 200, rivals: 8.0) == biggest.estimate(0.0, 200)
  }

  expect misses <= 10 and misses_if_ignored > 10
}

// Each descent reads one of a flat folder's batches, and takes all that are left to be as full.
test "to the very end, a range leaves room for a light batch that no descent has drawn" {
  (batches, light) = (each(300, 3000), each(0.0, 100.0, 255.0))
  truth = 256.0 * F64(batches - 1) + light
  var series = Series.new()
  for read in 0..batches - 1 {
    series.add(256.0 * F64(read), 256.0 * F64(batches - read))
    expect series.estimate(256.0 * F64(read + 1), 200).low <= truth
  }
}
