// What has been counted of the whole tree or of one branch, and the estimates of all of it.
import ./series { Estimate, Series }
import ./tally { Amounts, Measure, Tally }

// The whole tree, or one branch of it.
pub type Scope {
  pub readonly counted: Tally = Tally {},
  pub readonly is_finished: Bool = false,
  pub readonly series: [Series; 3] = [Series.new(), Series.new(), Series.new()],  // by Measure
  descents_dropped: Int = 0,                                                      // by restarts
  descents_to_settle: Int,
  rivals: F64 = 1.0,
  has_part_listed_folder: Bool = false,  // that's big enough to change its figures
}

pub fn Scope.new(descents_to_settle: Int) -> Scope { Scope { descents_to_settle } }

pub fn Scope.descents(self) -> Int { @descents_dropped + @series[0].count }

// Covers only what can be read. See `counted.gaps`.
pub fn Scope.estimate(self, measure: Measure) -> Estimate {
  claim if not @counted.amount(measure).is_nan() {
    @counted.amount(measure) <= result.low <= result.value
  }

  claim if not @is_finished and @series[Int(measure)].is_dominated() { result.doubt is not none }
  claim if not @is_finished and @has_part_listed_folder {
    result.doubt is not none and result.high is none
  }

  counted = @counted.amount(measure)
  if @is_finished { return Estimate.exact(counted) }

  estimate = @series[Int(measure)].estimate(counted, @descents_to_settle, @rivals)
  if @has_part_listed_folder {
    Estimate { ..estimate, high: none, doubt: :part_listed }
  } else {
    estimate
  }
}

pub fn Scope.figures(self) -> Amounts {
  [@estimate(:allocated).value, @estimate(:apparent).value, @estimate(:files).value]
}

pub fn Scope.is_settled(self) -> Bool {
  Measure.all.all(measure => @estimate(measure).doubt is none)
}

pub fn Scope.is_within(self, fraction: F64) -> Bool {
  Measure.all.all(measure => @estimate(measure).is_within(fraction))
}

// Returns it as a row that was picked as the biggest of this many.
pub fn Scope.picked_among(self, rivals: F64) -> Scope {
  if @is_settled() { Scope { ..self, rivals } } else { self }
}

pub fn Scope.count(edit self, tally: Tally) { @counted.add(tally) }
pub fn Scope.set_finished(edit self, is_finished: Bool) { @is_finished = is_finished }

// Adds a descent that began when the scope had counted what it has now.
pub fn Scope.add_descent(edit self, finds: Amounts) {
  for at, counted in @counted.amounts() { @series[at].add(counted, finds[at]) }
}

// Takes what has been lost out of its estimates. Returns whether they had to restart.
pub fn Scope.take_off(edit self, lost: Amounts) -> Bool {
  claim @counted == old @counted and @descents() == (old self).descents()

  for at, amount in lost { @series[at].take_off(amount) }
  if not @series.any(series => series.needs_restart()) { return false }

  @descents_dropped = @descents()
  for edit series in @series { series.restart() }
  true
}

pub fn Scope.allow_for_closed(edit self, closed: Amounts) {
  claim @counted == old @counted and @descents() == (old self).descents()

  for at, amount in closed { @series[at].allow_for_closed(amount) }
}

pub fn Scope.allow_for_missed(edit self, missed: Amounts) {
  claim @counted == old @counted and @descents() == (old self).descents()

  for at, amount in missed { @series[at].allow_for_missed(amount) }
}

// Records that the run ended when this many names of a folder in it had been listed. No descent
// stands for that folder, so if they're over 5% of the files, there's no saying how big it all is.
pub fn Scope.allow_for_part_listed(edit self, names: Int) {
  if F64(names) * 20.0 > @estimate(:files).value { @has_part_listed_folder = true }
}
