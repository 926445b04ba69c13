// A window that slides over sorted stints adds up the same weeks as the rule does.
part of week

spec fn is_in_order(stints: [Stint]) -> Bool {
  every at, stint in stints {
    every earlier in 0..at { stints[earlier].start <= stint.start }
  }
}

spec fn sum_of(stints: [Stint]) -> Int {
  claim 0 <= result <= stints.size * (1 << 60)

  proof sum_bounds(stints, stint => stint.worked.micros(), 0, 1 << 60)

  stints.sum(stint => stint.worked.micros())
}

spec fn stint_work(start: Moment, stints: [Stint]) -> Int {
  stints.sum(stint => if 0s <= stint.start - start < length { stint.worked.micros() } else { 0 })
}

// The weeks that hold `period` have the same starts and the same work, whichever list is used.
spec fn are_around(stints: [Stint], period: Period, others: [Period]) -> Bool {
  (every start: Moment {
    if holds(start, period) { stint_work(start, stints) == work(start, others + [period]) }
  })
    and (every stint in stints {
      period.start - stint.start < length
        and (stint.start == period.start or others.any(first => first.start == stint.start))
    })
    and stints.any(stint => stint.start == period.start)
    and every first in others {
      if holds(first.start, period) { stints.any(stint => stint.start == first.start) }
    }
}

// A window is the whole of its week, unless an earlier stint starts at the same time.
proof fn window_is_week(stints: [Stint], at: Int, next: Int) {
  require is_in_order(stints), 0 <= at < next <= stints.size

  spec start = stints[at].start

  require stints[next - 1].start - start < length
  require next == stints.size or stints[next].start - start >= length

  claim sum_of(stints[at..next]) <= stint_work(start, stints)
  claim if at == 0 or stints[at - 1].start < start {
    sum_of(stints[at..next]) == stint_work(start, stints)
  }
}

// Periods that started a full week earlier are in no week that holds `period`.
pub proof fn past_adds_nothing(most: Int, period: Period, others: [Period], past: [Period]) {
  require are_within(most, period, others)
  require every other in past { period.start - other.start >= length }

  claim are_within(most, period, others + past)

  prove every start: Moment {
    if holds(start, period) {
      work(start, others + past + [period]) == work(start, others + [period])
    }
  }
}

// A week from any other moment holds no more than the one from the start of its first period.
pub proof fn any_start_will_do(most: Int, period: Period, others: [Period], start: Moment) {
  require are_within(most, period, others), holds(start, period)
  claim work(start, others + [period]) <= most

  all = others + [period]
  first = first_held(start, all, period)
  prove work(start, all) <= work(first.start, all)
}

// The earliest that the week holds, of these periods and one that it's known to hold.
spec fn first_held(start: Moment, periods: [Period], known: Period) -> Period {
  claim result == known or (periods.has(result) and holds(start, result))
  claim result.start <= known.start and every each in periods {
    if holds(start, each) { result.start <= each.start }
  }

  last = periods.last() else return known
  first = first_held(start, periods[..periods.size - 1], known)
  if holds(start, last) and last.start < first.start { last } else { first }
}
