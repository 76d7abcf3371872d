// Turns a series of descents into an estimate with a range, and says whether to trust it.
//
// Each descent gives an unbiased figure for the total: what had been counted before it, plus what
// it found, divided by the odds of finding it. Later descents have less left to guess, so the nth
// has weight n. The weights mustn't depend on what was found, or the mean would be biased.
//
// When part of the tree is lost, the descents before that are of a bigger tree, and there's only a
// guess at how much bigger. A small loss is taken off, and widens the range. After a large one, the
// series has to restart. A part that's closed at the first try may have been so all along, and then
// no descent stood for it. So that only lowers the bottom of the range.
//
// Descents that are aimed at a branch may show that these had missed much of it. That only raises
// the top of the range. Other runs met it too often, so adding it to the figure would make that
// lean.

// With fewer descents than this, nothing is said about how high the total may be.
const descents_for_a_range = 30

// The range is meant to hold 95% of the time, but its ends are at the normal distribution's 99% and
// 99.9% points. The run chooses when to stop by looking at the figures, and they are so skewed that
// nearly every miss is an underestimate.
const standard_errors_below = 2.58
const standard_errors_above = 3.29

// The rows of a list are picked for looking biggest. So if any of their rivals is too high for its
// range, which one in 200 is, it's likely to be listed. That's 4% of the rows with this many each.
const rivals_allowed_for = 8.0

// With more rivals, this many standard errors below keeps it to 4%.
fn standard_errors_among(rivals: F64) -> F64 {
  if rivals <= rivals_allowed_for { return 0.0 }
  (standard_errors_below.powi(2) + 2.0 * (rivals / rivals_allowed_for).ln()).sqrt()
}

// A kind of descent that hasn't come up in n tries may still have odds of 4.6 in n, at 99%
// confidence. So the top of the range has room for that many more of the heaviest so far, and the
// bottom for that many that find nothing in place of an average find.
const unseen_descents = 4.6

// A few descents dominate if this many of them lift the estimate by more than this share of it.
const few = 5
const dominant_share = 0.05

// Losses, or a part that was missed, are large once they come to this share of the room above the
// mean.
const large_loss = 0.25

data Descent { weight: F64, figure: F64, weighted_find: F64 }

pub type Series {
  pub readonly count: Int = 0,
  weights: F64 = 0.0,
  mean: F64 = 0.0,
  mean_find: F64 = 0.0,

  // The variance of a weighted mean needs the figures' moments under the squared weights.
  squared_weights: F64 = 0.0,
  squared_mean: F64 = 0.0,
  squared_deviations: F64 = 0.0,

  last_dominated: Int = 0,       // the count at that time
  heaviest: List<Descent> = [],  // the few with the largest weighted finds, largest first

  weighted_losses: F64 = 0.0,  // each times the weights of the descents before it
  weighted_closed: F64 = 0.0,  // likewise
  weighted_missed: F64 = 0.0,  // likewise
  carried_over: F64? = none,   // from before a restart, until there are descents enough
}
  claim 0 <= @last_dominated <= @count and @heaviest.size == min(@count, few)

pub fn Series.new() -> Series { Series {} }

// Why an estimate is unsettled.
pub type Doubt =
  | part_listed  // the run ended while a big folder was being listed
  | too_few_descents
  | too_few_since_loss
  | dominated
  | lately_dominated
  | nothing_found
  | overtaken  // more has been counted than the descents had allowed for

pub data Estimate { value: F64, low: F64, high: F64?, doubt: Doubt? }

pub fn Estimate.exact(value: F64) -> Estimate {
  Estimate { value, low: value, high: value, doubt: none }
}

// Returns how far the further end of its range is from its value.
pub fn Estimate.reach(self) -> F64? { @high.map(high => max(high - @value, @value - @low)) }

// Whether both ends of its range are within this fraction of its value.
pub fn Estimate.is_within(self, fraction: F64) -> Bool {
  @reach() is some(reach) and reach <= fraction * @value
}

// Adds a descent, whose find has already been divided by its odds.
pub fn Series.add(edit self, counted_before: F64, find: F64) {
  @count += 1
  weight = F64(@count)
  figure = counted_before + find
  @weights += weight
  @mean += (figure - @mean) * weight / @weights
  @mean_find += (find - @mean_find) * weight / @weights

  squared = weight * weight
  deviation = figure - @squared_mean
  @squared_weights += squared
  @squared_mean += deviation * squared / @squared_weights
  @squared_deviations += squared * deviation * (figure - @squared_mean)

  descent = Descent { weight, figure, weighted_find: weight * find }
  rank = @heaviest.count(other => other.weighted_find >= descent.weighted_find)
  @heaviest.insert(rank, descent)
  @heaviest.truncate(few)
  if @is_dominated() { @last_dominated = @count }
}

// Records that about this much of the tree, which hadn't been counted, can't be read any more.
pub fn Series.take_off(edit self, lost: F64) {
  claim @count == old @count

  @weighted_losses += lost * @weights
  @carried_over = @carried_over.map(value => value - lost)
}

// About how much of the mean has been lost. It fades as later descents outweigh the earlier ones.
fn Series.losses(self) -> F64 {
  if @count == 0 { 0.0 } else { @weighted_losses / @weights }
}

// Records that about this much of the tree can't be read, and perhaps never could.
pub fn Series.allow_for_closed(edit self, closed: F64) {
  claim @count == old @count

  @weighted_closed += closed * @weights
}

// Records that one branch holds about this much more than the descents so far had seen. The range
// already allows for the many small parts that they haven't met.
pub fn Series.allow_for_missed(edit self, missed: F64) {
  claim @count == old @count and identical(@figure(), (old self).figure())

  if @count > 0 and missed > large_loss * @room_above() { @weighted_missed += missed * @weights }
}

pub fn Series.needs_restart(self) -> Bool { @count > 0 and @losses() > large_loss * @room_above() }

// Drops its descents, and keeps only their figure.
pub fn Series.restart(edit self) {
  claim @count == 0

  self = Series { carried_over: @figure() }
}

// Its best figure for the total.
pub fn Series.figure(self) -> F64 {
  if @count < descents_for_a_range and @carried_over is some(value) { return value }
  @mean - @losses()
}

fn Series.standard_error(self) -> F64 {
  offset = @squared_mean - @mean
  (@squared_deviations + @squared_weights * offset * offset).sqrt() / @weights
}

// How far the total may be above the mean. It needs at least one descent.
fn Series.room_above(self) -> F64 {
  standard_errors_above * @standard_error()
    + unseen_descents * @heaviest[0].weighted_find / @weights
}

pub fn Series.is_dominated(self) -> Bool {
  lift = @heaviest.sum(descent => descent.weight * max(descent.figure - @mean, 0.0))
  lift > dominant_share * @mean * @weights
}

// `counted` is all that has been counted by now, which the total can't be less than.
pub fn Series.estimate(self, counted: F64, descents_to_settle: Int, rivals: F64 = 1.0) -> Estimate {
  claim if not counted.is_nan() { counted <= result.low <= result.value }
  claim if result.high is some(high) and not counted.is_nan() { result.value <= high }
  claim if @is_dominated() or @count < descents_to_settle { result.doubt is not none }

  figure = @figure()
  value = at_least(counted, figure)
  too_few: Doubt = if @carried_over is none { :too_few_descents } else { :too_few_since_loss }
  if @count < descents_for_a_range {
    return Estimate { value, low: counted, high: none, doubt: too_few }
  }

  by_chance = standard_errors_below * @standard_error()
    + unseen_descents * F64(@count) * @mean_find / @weights

  // What was lost may have been nothing, or twice the guess.
  below = max(by_chance, standard_errors_among(rivals) * @standard_error())
    + @losses()
    + 2.0 * @weighted_closed / @weights
  above = @room_above() + @losses() + @weighted_missed / @weights
  doubt: Doubt? = if counted > figure + above {
    :overtaken
  } else if @heaviest[0].weighted_find == 0.0 {
    :nothing_found
  } else if @is_dominated() {
    :dominated
  } else if @count < descents_to_settle {
    too_few
  } else if @count - @last_dominated < @last_dominated {
    // The series that calm down soonest are those that have missed the heavy descents. So one has
    // to stay calm for as long again.
    :lately_dominated
  } else {
    none
  }

  // In these two cases the descents say nothing about how much is left.
  high = if doubt == :overtaken or doubt == :nothing_found {
    none
  } else {
    some(at_least(value, value + above))
  }

  low = if figure - below < value { at_least(counted, figure - below) } else { value }
  Estimate { value, low, high, doubt }
}

fn at_least(floor: F64, number: F64) -> F64 {
  if number > floor { number } else { floor }
}
