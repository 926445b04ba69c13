// Adds up a nurse's work by the week, for the limit on hours.
part proofs/week

import ./rest { Period }

pub const length = 168h

// Work is counted in microseconds. Shifts may be of any length and overlap, so a week's total might
// not fit in a Duration.
pub type Micros = i128

// ## What a week holds

pub spec fn holds(start: Moment, period: Period) -> Bool { 0s <= period.start - start < length }

// Each period that starts in the week counts whole.
pub spec fn work(start: Moment, periods: [Period]) -> Int {
  periods.filter(period => holds(start, period)).sum(period => (period.end - period.start).micros())
}

// A week begins at the start of each of the periods, and those that hold `period` come to at most
// this much.
pub spec fn are_within(most: Int, period: Period, others: [Period]) -> Bool {
  every first in others + [period] {
    if holds(first.start, period) { work(first.start, others + [period]) <= most }
  }
}

pub spec fn is_heaviest(worked: Int, period: Period, others: [Period]) -> Bool {
  are_within(worked, period, others) and any first in others + [period] {
    holds(first.start, period) and work(first.start, others + [period]) == worked
  }
}

// ## Finding the heaviest

// A period without its name, which would be slow to copy.
data Stint { start: Moment, worked: Duration } where worked > 0s

fn Stint.of(period: Period) -> Stint {
  Stint { start: period.start, worked: period.end - period.start }
}

// Returns the work in the heaviest week that holds `period`. The others may be in any order.
pub fn heaviest(period: Period, others: [Period]) -> Micros {
  claim is_heaviest(result, period, others)

  heaviest_begun_by(period.start, stints_around(period, others))
}

// Returns those that could share a week with `period`, itself included, in order of their starts.
fn stints_around(period: Period, others: [Period]) -> List<Stint> {
  claim is_in_order(result) and are_around(result, period, others)

  var stints: List<Stint> = [Stint.of(period)]
  for at, other in others {
    invariant are_around(stints, period, others[..at])

    if (other.start - period.start).abs() < length { stints.push(Stint.of(other)) }
  }

  stints.sort_by(stint => stint.start)
  stints
}

// A roster may have all of its shifts in one week, so each week's total is worked out from the
// last.
fn heaviest_begun_by(latest: Moment, stints: [Stint]) -> Micros {
  proved require is_in_order(stints) and stints.any(stint => stint.start <= latest)
  claim every first in stints {
    if first.start <= latest { stint_work(first.start, stints) <= result }
  }

  claim any first in stints {
    first.start <= latest and stint_work(first.start, stints) == result
  }

  var most: Micros = 0, total: Micros = 0, next = 0
  for at, first in stints {
    invariant at <= next <= stints.size and total == sum_of(stints[at..next])
    invariant if at < next { stints[next - 1].start - stints[at].start < length }
    invariant every done in 0..at { stint_work(stints[done].start, stints) <= most }
    invariant (at == 0 and most == 0) or any done in 0..at {
      stints[done].start <= latest and stint_work(stints[done].start, stints) == most
    }

    if latest < first.start { break }
    while next < stints.size and stints[next].start - first.start < length {
      invariant at <= next <= stints.size and total == sum_of(stints[at..next])

      total += stints[next].worked.micros()
      next += 1
    }

    proof window_is_week(stints, at, next)
    most = max(most, total)
    total -= first.worked.micros()
  }

  most
}
