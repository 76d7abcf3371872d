// All that the cache's limit changes about a round. The goal asks for a pace as if there were no
// limit, and `fit` turns that into one that the memory allows.
import ./branches { open_branch_bytes }
import ./planning { Pace, job_effort }
import ./reading { batch_size }
import ./survey { Survey }

// From then on, what descents read is mostly forgotten.
fn is_nearly_full(survey: Survey) -> Bool { survey.memory() > survey.cache_limit / 4 * 3 }

// Each descent may open a branch at every level.
pub fn descents_that_fit(survey: Survey) -> Int {
  max((survey.cache_limit - survey.memory()) / (survey.cache.levels * open_branch_bytes), 0) + 1
}

pub fn fit(take wanted: Pace, survey: Survey) -> Pace {
  if is_nearly_full(survey) {
    keep_to_limit(make_up_for_forgetting(wanted, survey), survey)
  } else {
    scale_down(wanted, survey)
  }
}

// Leaves a round no more descents than there's room to remember, with its sweep in proportion.
fn scale_down(take pace: Pace, survey: Survey) -> Pace {
  // With one level, even the largest round opens only 375 KiB of branches. That fits in the free
  // quarter of any cache but one of 1 MiB, which it passes by under an eighth.
  if survey.cache.levels == 1 { return pace }

  descents = descents_that_fit(survey)
  if pace.descents <= descents { return pace }
  Pace { descents, sweeping: pace.sweeping / pace.descents * descents }
}

// Reading that's forgotten brings the end no nearer, and a descent may list a whole wide folder. So
// it may come to half of a full count, and to another quarter of what has been counted. That lets
// most estimates settle unhindered, and keeps a whole run under twice the effort of a count.
fn has_forgotten_too_much(survey: Survey) -> Bool {
  counted = F64(survey.whole.counted.effort())
  F64(survey.forgotten.effort) > (counted + survey.effort_left()) / 2.0 + counted / 4.0
}

// Each of a sweep's jobs may add a wide folder's names to the cache, so this makes just a few.
const sweeping_to_catch_up = 16_000

// A descent that's forgotten may have inspected a whole batch.
const sweeping_per_forgotten_descent = batch_size

// Sweeps more, so that a run isn't much slower for forgetting what its descents read.
fn make_up_for_forgetting(take pace: Pace, survey: Survey) -> Pace {
  if has_forgotten_too_much(survey) { return Pace { descents: 0, sweeping: sweeping_to_catch_up } }

  // A run that only samples may well settle without a count.
  if pace.sweeping == 0 and pace.aims.is_empty() { return pace }

  descents = pace.descents + pace.aims.sum(aim => aim.descents())
  sweeping = max(pace.sweeping, descents * sweeping_per_forgotten_descent)
  Pace { ..pace, sweeping }
}

// A descent takes roughly this much effort.
const descent_effort = 16

// Keeps the cache near its limit at any pace. Sweeps finish one part after another, which makes
// room.
pub fn keep_to_limit(take pace: Pace, survey: Survey) -> Pace {
  if not is_nearly_full(survey) { return pace }
  if survey.memory() > survey.cache_limit {
    return Pace { ..pace, sweeping: job_effort, fate: :put_off }
  }

  // Sweeps get as much effort as descents, so that the range still narrows and the count still
  // comes to an end.
  sweeping = max(pace.sweeping, pace.descents * descent_effort)

  // An unread folder that was forgotten would have to be aimed at again.
  is_kept = pace.aims.any(aim => aim is :unread(_))
  Pace { ..pace, sweeping, fate: if is_kept { :kept } else { :forgotten } }
}
