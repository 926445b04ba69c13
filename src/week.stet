// Adds up a nurse's work by the week, for the limit on hours.
import ./rest { Period }

pub const length = 168h

// Work is counted in microseconds. Shifts may be of any length and overlap, so a week's total might
// not fit in a Duration.
pub type Micros = i128

// ## What a week holds

pub spec fn holds(start: Moment, period: Period) -> Bool { 0s <= period.start - start < length }

// Each period that starts in the week counts whole.
pub spec fn work(start: Moment, periods: [Period]) -> Int {
  periods.filter(period => holds(start, period)).sum(period => (period.end - period.start).micros())
}

// A week begins at the start of each of the periods, and those that hold `period` come to at most
// this much.
pub spec fn are_within(most: Int, period: Period, others: [Period]) -> Bool {
  every first in others + [period] {
    if holds(first.start, period) { work(first.start, others + [period]) <= most }
  }
}

pub spec fn is_heaviest(worked: Int, period: Period, others: [Period]) -> Bool {
  are_within(worked, period, others) and any first in others + [period] {
    holds(first.start, period) and work(first.start, others + [period]) == worked
  }
}

// ## Finding the heaviest

// A period without its name, which would be slow to copy.
data Stint { start: Moment, worked: Duration }

fn Stint.of(period: Period) -> Stint {
  Stint { start: period.start, worked: period.end - period.start }
}

// Returns the work in the heaviest week that holds `period`. The others may be in any order.
pub fn heaviest(period: Period, others: [Period]) -> Micros {
  claim is_heaviest(result, period, others)

  var stints: List<Stint> = [Stint.of(period)]
  for other in others {
    if (other.start - period.start).abs() < length { stints.push(Stint.of(other)) }
  }

  stints.sort_by(stint => stint.start)

  // A roster may have all of its shifts in one week, so each week is worked out from the last.
  var most: Micros = 0, total: Micros = 0, next = 0
  for first in stints {
    if period.start < first.start { break }
    while next < stints.size and stints[next].start - first.start < length {
      total += stints[next].worked.micros()
      next += 1
    }

    most = max(most, total)
    total -= first.worked.micros()
  }

  most
}
