// Finds the duties that a new roster would lose from the current one.
part proofs/loss

import ./names { Name }
import ./rest { Period, Rules }
import ./roster { diary, Duty, Roster, Shift }
import ./week

// A shift in the current roster that one nurse is on, or has given away, and why it matters.
pub data Loss { nurse: Name, period: Period, kind: Kind }

pub type Kind = was_given(revision: Size) | gave_away(revision: Size) | worked

// Each duty that a swap has handed to its nurse, and each that one has taken from its nurse, with
// the revision that the latest gave.
pub data SwapHistory { was_given: Map<Duty, Size>, gave_away: Map<Duty, Size> }

// ## What losing nothing promises

// The roster has the nurse on a shift with this name and start.
pub spec fn lists_duty(roster: Roster, nurse: Name, period: Period) -> Bool {
  any listed in roster.shifts {
    listed.period.shift == period.shift
      and listed.period.start == period.start
      and listed.staff.has(nurse)
  }
}

// The next roster takes nobody off a coming shift that they were given.
spec fn keeps_takers_on(current: Roster, next: Roster, history: SwapHistory, now: Moment) -> Bool {
  every shift in current.shifts {
    every nurse in shift.staff {
      if now < shift.period.start
          and history.was_given.has(Duty { nurse, shift: shift.period.shift }) {
        lists_duty(next, nurse, shift.period)
      }
    }
  }
}

// The next roster adds nobody to a coming shift that they gave away.
spec fn keeps_givers_off(current: Roster, next: Roster, history: SwapHistory, now: Moment) -> Bool {
  every shift in current.shifts {
    every nurse: Name {
      if now < shift.period.start
          and history.gave_away.has(Duty { nurse, shift: shift.period.shift }) {
        shift.staff.has(nurse) or not lists_duty(next, nurse, shift.period)
      }
    }
  }
}

// The duty is running, or a rest may still be due after it, or it may count toward a coming week.
spec fn is_recent(rules: Rules, period: Period, now: Moment) -> Bool {
  period.start <= now
    and (now - period.end < rules.min_rest_hours * 1h
      or now - period.end < rules.rest_after_nights_hours * 1h
      or (rules.max_hours_in_7_days is not none and now - period.start < 168h))
}

// The next roster still shows the nurse working at the times of each such duty.
pub spec fn drops_no_recent_duty(current: Roster, next: Roster, nurse: Name, now: Moment) -> Bool {
  every period in dropped(diary(current.shifts, nurse), diary(next.shifts, nurse), now) {
    not is_recent(next.rules, period, now)
  }
}

// The past shifts that a nurse worked, and that the next roster no longer shows them working.
spec fn dropped(worked: [Period], kept: [Period], now: Moment) -> [Period] {
  worked.filter(period => {
    period.start <= now and not kept.any(other => {
      other.start == period.start and other.end == period.end and other.is_night == period.is_night
    })
  })
}

// If the rest rules let a nurse take a coming shift, they would with the dropped shifts listed too.
pub spec fn lets_no_swap_through(current: Roster, next: Roster, nurse: Name, now: Moment) -> Bool {
  is_harmless(next.rules, diary(current.shifts, nurse), diary(next.shifts, nurse), now)
}

// `others` is whatever else the nurse works when they take the shift, after any other swaps.
spec fn is_harmless(rules: Rules, worked: [Period], kept: [Period], now: Moment) -> Bool {
  every taken: Period {
    every others: List<Period> {
      if now < taken.start
          and others.all(other => now < other.start or kept.has(other))
          and rules.is_rested(taken, others) {
        rules.is_rested(taken, others + dropped(worked, kept, now))
      }
    }
  }
}

// ## Finding the losses

pub fn find(current: Roster, next: Roster, history: SwapHistory, now: Moment) -> List<Loss> {
  claim if result.is_empty() {
    keeps_takers_on(current, next, history, now) and keeps_givers_off(current, next, history, now)
  }

  claim if result.is_empty() {
    every nurse: Name {
      drops_no_recent_duty(current, next, nurse, now)
        and lets_no_swap_through(current, next, nurse, now)
    }
  }

  claim if next == current { result.is_empty() }

  losses = takers_taken_off(current, next, history, now)
    + givers_put_back(current, next, history, now)
    + recent_duties_dropped(current, next, now)
  losses.sorted_by(loss => (loss.period.start, loss.period.shift[..], loss.nurse[..]))
}

fn takers_taken_off(
  current: Roster,
  next: Roster,
  history: SwapHistory,
  now: Moment,
) -> List<Loss> {
  claim result.is_empty() == keeps_takers_on(current, next, history, now)

  current.shifts.flat_map(shift => {
    if shift.period.start <= now { return [] }
    shift.staff.filter_map(nurse => {
      revision = try history.was_given.get(Duty { nurse, shift: shift.name() })
      if staff_of(next, shift.period).has(nurse) { return none }
      Loss { nurse, period: shift.period, kind: :was_given(revision) }
    })
  })
}

fn givers_put_back(current: Roster, next: Roster, history: SwapHistory, now: Moment) -> List<Loss> {
  claim result.is_empty() == keeps_givers_off(current, next, history, now)

  current.shifts.flat_map(shift => {
    if shift.period.start <= now { return [] }
    staff_of(next, shift.period).filter_map(nurse => {
      if shift.staff.has(nurse) { return none }
      revision = try history.gave_away.get(Duty { nurse, shift: shift.name() })
      Loss { nurse, period: shift.period, kind: :gave_away(revision) }
    })
  })
}

// Returns who is on the roster's shift with this name and start, or nobody if it has no such shift.
fn staff_of(roster: Roster, period: Period) -> [Name] {
  claim every nurse: Name { result.has(nurse) == lists_duty(roster, nurse, period) }

  if roster.shift(period.shift) is some(shift) and shift.period.start == period.start {
    shift.staff
  } else {
    []
  }
}

fn recent_duties_dropped(current: Roster, next: Roster, now: Moment) -> List<Loss> {
  claim every nurse: Name {
    if result.is_empty() {
      drops_no_recent_duty(current, next, nurse, now)
        and lets_no_swap_through(current, next, nurse, now)
    }
  } by {
    if not current.nurses.has(nurse) { stranger_loses_nothing(current, next, nurse, now) }
  }

  claim if next == current { result.is_empty() }

  var losses = List<Loss>()
  for nurse, _ in current.nurses {
    for period in forgotten_periods(next.rules, current.periods(nurse), next.periods(nurse), now) {
      losses.push(Loss { nurse, period, kind: :worked })
    }
  }

  losses
}

// Returns the recent periods that one nurse worked, and that aren't among those kept.
fn forgotten_periods(rules: Rules, worked: [Period], kept: [Period], now: Moment) -> List<Period> {
  claim if result.is_empty() { is_harmless(rules, worked, kept, now) }
  claim if result.is_empty() {
    every period in dropped(worked, kept, now) { not is_recent(rules, period, now) }
  }

  claim if kept == worked { result.is_empty() }

  // A night that the next roster adds can join older nights to a recent run.
  first_night = start_of_recent_nights(rules, worked + kept, now)
  lost = worked.filter(period => {
    affects_rest = if period.is_night {
      first_night <= period.start
    } else {
      is_fresh(rules, period, now)
    }

    adds_hours = adds_to_coming_weeks(rules, period, now)
    period.start <= now
      and (affects_rest or adds_hours)
      and not is_still_listed(period, worked, kept, each_counts: period.is_night or adds_hours)
  })

  proof if lost.is_empty() {
    old_drops_are_harmless(rules, worked, kept, first_night, now)
  }

  lost
}

// Whether some rest may still be due after this period.
fn is_fresh(rules: Rules, period: Period, now: Moment) -> Bool {
  now - period.end < max(rules.min_rest_hours, rules.rest_after_nights_hours) * 1h
}

// Whether the limit on hours may count this period in the same week as a coming shift.
fn adds_to_coming_weeks(rules: Rules, period: Period, now: Moment) -> Bool {
  rules.max_hours_in_7_days is not none and now - period.start < week.length
}

// Returns when the earliest run with a fresh night in it began, or `now` if none has.
fn start_of_recent_nights(rules: Rules, periods: [Period], now: Moment) -> Moment {
  claim result <= now and are_over(rules, periods, result, now)

  recovery = rules.rest_after_nights_hours * 1h
  var start = now
  loop {
    earlier = periods.first_where(period => {
      period.is_night
        and period.start < start
        and (is_fresh(rules, period, now) or start - period.end < recovery)
    })

    night = earlier else return start
    start = night.start
  }
}

// Two periods at the same times may each count, in a run of nights or in a week's hours. Then one
// can't stand in for both.
fn is_still_listed(period: Period, worked: [Period], kept: [Period], each_counts: Bool) -> Bool {
  needed = if each_counts { count_alike(worked, period) } else { 1 }
  kept.has(period) or count_alike(kept, period) >= needed
}

fn count_alike(periods: [Period], period: Period) -> Int {
  periods.count(other => {
    other.start == period.start and other.end == period.end and other.is_night == period.is_night
  })
}
