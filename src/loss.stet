// Finds the duties that a new roster would lose from the current one.
part proofs/loss

import ./names { Name }
import ./rest { Period, Rules }
import ./roster { diary, Duty, Roster, Shift }
import ./week

// A shift in the current roster that one nurse is on, or has given away, and why it matters.
pub data Loss { nurse: Name, period: Period, kind: Kind }

pub type Kind = was_given(revision: Size) | gave_away(revision: Size) | rest

// Each duty that a swap has handed to its nurse, and each that one has taken from its nurse, with
// the revision that the latest gave.
pub data SwapHistory { was_given: Map<Duty, Size>, gave_away: Map<Duty, Size> }

// ## What losing nothing promises

pub spec fn keeps_duty(next: Roster, nurse: Name, period: Period) -> Bool {
  any kept in next.shifts {
    kept.period.shift == period.shift
      and kept.period.start == period.start
      and kept.staff.has(nurse)
  }
}

pub spec fn keeps_handovers(
  current: Roster,
  next: Roster,
  history: SwapHistory,
  now: Moment,
) -> Bool {
  every shift in current.shifts {
    every nurse in shift.staff {
      if now < shift.period.start
          and history.was_given.has(Duty { nurse, shift: shift.period.shift }) {
        keeps_duty(next, nurse, shift.period)
      }
    }
  }
}

// The next roster adds nobody to this coming shift who gave it away.
pub spec fn are_givers_off(shift: Shift, next: Roster, history: SwapHistory, now: Moment) -> Bool {
  every nurse: Name {
    if now < shift.period.start
        and history.gave_away.has(Duty { nurse, shift: shift.period.shift }) {
      shift.staff.has(nurse) or not keeps_duty(next, nurse, shift.period)
    }
  }
}

// The duty is running, or a rest may still be due after it, or it may count toward a coming week.
spec fn still_matters(rules: Rules, period: Period, now: Moment) -> Bool {
  period.start <= now
    and (now - period.end < rules.min_rest_hours * 1h
      or now - period.end < rules.rest_after_nights_hours * 1h
      or (rules.max_hours_in_7_days is not none and now - period.start < 168h))
}

// The next roster still shows the nurse working at the times of each such duty.
pub spec fn keeps_recent(current: Roster, next: Roster, nurse: Name, now: Moment) -> Bool {
  every period in dropped(diary(current.shifts, nurse), diary(next.shifts, nurse), now) {
    not still_matters(next.rules, period, now)
  }
}

// The past shifts that a nurse worked, and that the next roster no longer shows them working.
spec fn dropped(worked: [Period], kept: [Period], now: Moment) -> [Period] {
  worked.filter(period => {
    period.start <= now and not kept.any(other => {
      other.start == period.start and other.end == period.end and other.is_night == period.is_night
    })
  })
}

// If the rest rules let a nurse take a coming shift, they would with the dropped shifts listed too.
pub spec fn keeps_rest(current: Roster, next: Roster, nurse: Name, now: Moment) -> Bool {
  is_harmless(next.rules, diary(current.shifts, nurse), diary(next.shifts, nurse), now)
}

// `others` is whatever else the nurse works when they take the shift, after any other swaps.
spec fn is_harmless(rules: Rules, worked: [Period], kept: [Period], now: Moment) -> Bool {
  every taken: Period {
    every others: List<Period> {
      if now < taken.start
          and others.all(other => now < other.start or kept.has(other))
          and rules.is_rested(taken, others) {
        rules.is_rested(taken, others + dropped(worked, kept, now))
      }
    }
  }
}

// ## Finding the losses

pub fn find(current: Roster, next: Roster, history: SwapHistory, now: Moment) -> List<Loss> {
  claim if result.is_empty() { keeps_handovers(current, next, history, now) }
  claim if result.is_empty() {
    every shift in current.shifts { are_givers_off(shift, next, history, now) }
  }

  claim if result.is_empty() {
    every nurse: Name {
      keeps_rest(current, next, nurse, now) and keeps_recent(current, next, nurse, now)
    }
  }

  claim if next == current { result.is_empty() }

  var losses = lost_swaps(current, next, history, now)
  for shift in current.shifts { losses.append(givers_put_back(shift, next, history, now)) }
  losses.append(lost_rests(current, next, now))
  losses.sorted_by(loss => (loss.period.start, loss.period.shift[..], loss.nurse[..]))
}

fn lost_swaps(current: Roster, next: Roster, history: SwapHistory, now: Moment) -> List<Loss> {
  claim result.is_empty() == keeps_handovers(current, next, history, now)

  var losses = List<Loss>()
  for shift in current.shifts {
    if shift.period.start <= now { continue }
    for nurse in shift.staff {
      revision = history.was_given.get(Duty { nurse, shift: shift.name() }) else continue
      is_kept = next.shift(shift.name()) is some(kept)
        and kept.period.start == shift.period.start
        and kept.staff.has(nurse)
      if not is_kept {
        losses.push(Loss { nurse, period: shift.period, kind: :was_given(revision) })
      }
    }
  }

  losses
}

fn givers_put_back(shift: Shift, next: Roster, history: SwapHistory, now: Moment) -> List<Loss> {
  claim result.is_empty() == are_givers_off(shift, next, history, now)

  kept = next.shift(shift.name()) else return []
  if shift.period.start <= now or kept.period.start != shift.period.start { return [] }
  kept.staff.filter(nurse => not shift.staff.has(nurse)).filter_map(nurse => {
    revision = try history.gave_away.get(Duty { nurse, shift: shift.name() })
    Loss { nurse, period: shift.period, kind: :gave_away(revision) }
  })
}

fn lost_rests(current: Roster, next: Roster, now: Moment) -> List<Loss> {
  claim every nurse: Name {
    if result.is_empty() {
      keeps_rest(current, next, nurse, now) and keeps_recent(current, next, nurse, now)
    }
  } by {
    if not current.nurses.has(nurse) { stranger_loses_nothing(current, next, nurse, now) }
  }

  claim if next == current { result.is_empty() }

  var losses = List<Loss>()
  for nurse, _ in current.nurses {
    forgotten = lost_rest(next.rules, current.periods(nurse), next.periods(nurse), now)
    losses.append(forgotten.map(period => Loss { nurse, period, kind: :rest }))
  }

  losses
}

// Returns the recent periods that one nurse worked, and that aren't among those kept.
fn lost_rest(rules: Rules, worked: [Period], kept: [Period], now: Moment) -> List<Period> {
  claim if result.is_empty() { is_harmless(rules, worked, kept, now) }
  claim if result.is_empty() {
    every period in dropped(worked, kept, now) { not still_matters(rules, period, now) }
  }

  claim if kept == worked { result.is_empty() }

  // A night that the next roster adds can join older nights to a recent run.
  first_night = start_of_recent_nights(rules, worked + kept, now)
  lost = worked.filter(period => {
    is_recent = if period.is_night {
      first_night <= period.start
    } else {
      is_fresh(rules, period, now)
    }

    adds_hours = adds_to_coming_weeks(rules, period, now)
    period.start <= now
      and (is_recent or adds_hours)
      and not is_still_listed(period, worked, kept, each_counts: period.is_night or adds_hours)
  })

  proof if lost.is_empty() {
    old_drops_are_harmless(rules, worked, kept, first_night, now)
  }

  lost
}

// Whether some rest may still be due after this period.
fn is_fresh(rules: Rules, period: Period, now: Moment) -> Bool {
  now - period.end < max(rules.min_rest_hours, rules.rest_after_nights_hours) * 1h
}

// Whether the limit on hours may count this period in the same week as a coming shift.
fn adds_to_coming_weeks(rules: Rules, period: Period, now: Moment) -> Bool {
  rules.max_hours_in_7_days is not none and now - period.start < week.length
}

// Returns when the earliest run with a fresh night in it began, or `now` if none has.
fn start_of_recent_nights(rules: Rules, periods: [Period], now: Moment) -> Moment {
  claim result <= now and are_over(rules, periods, result, now)

  recovery = rules.rest_after_nights_hours * 1h
  var start = now
  loop {
    earlier = periods.first_where(period => {
      period.is_night
        and period.start < start
        and (is_fresh(rules, period, now) or start - period.end < recovery)
    })

    night = earlier else return start
    start = night.start
  }
}

// Two periods at the same times may each count, in a run of nights or in a week's hours. Then one
// can't stand in for both.
fn is_still_listed(period: Period, worked: [Period], kept: [Period], each_counts: Bool) -> Bool {
  needed = if each_counts { count_alike(worked, period) } else { 1 }
  kept.has(period) or count_alike(kept, period) >= needed
}

fn count_alike(periods: [Period], period: Period) -> Int {
  periods.count(other => {
    other.start == period.start and other.end == period.end and other.is_night == period.is_night
  })
}
