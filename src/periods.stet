// The arithmetic of things that repeat, for proofs.

// Where `at` falls in a period that starts at 0. It may be any number of periods before or after.
pub spec fn wrapped(at: Int, period: Int) -> Int {
  opaque

  require period > 0
  claim 0 <= result < period
  claim if 0 <= at < period { result == at }
  claim at == turns(at, period) * period + result

  at - turns(at, period) * period
}

// How many whole periods come before `at`, which is negative if `at` is.
pub spec fn turns(at: Int, period: Int) -> Int {
  opaque

  require period > 0
  claim result * period <= at < result * period + period

  if at % period < 0 { at / period - 1 } else { at / period }
}

// There's only one way to split a number into whole periods and a remainder.
pub proof fn splits_once(at: Int, period: Int, whole: Int, rest: Int) {
  require 0 <= rest < period, at == whole * period + rest
  claim turns(at, period) == whole and wrapped(at, period) == rest
}

pub proof fn whole_periods_vanish(at: Int, period: Int, whole: Int) {
  require period > 0
  claim wrapped(at + whole * period, period) == wrapped(at, period)
}

pub proof fn wraps_early(at: Int, step: Int, period: Int) {
  require period > 0
  claim wrapped(wrapped(at, period) + step, period) == wrapped(at + step, period)

  whole_periods_vanish(wrapped(at, period) + step, period, turns(at, period))
}
