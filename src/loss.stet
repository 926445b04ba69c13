// Finds the duties that a new roster would lose from the current one.
import ./names { Name }
import ./rest { Period, Rules }
import ./roster { diary, Duty, Roster }

// One nurse's duty in the current roster, and why it matters.
pub data Loss { nurse: Name, period: Period, kind: Kind }

pub type Kind = swap(revision: Size) | rest

// Each duty that a swap has handed to its nurse, with the revision that the latest one gave.
pub type Handovers = Map<Duty, Size>

// ## What losing nothing promises

// The past shifts that a nurse worked, and that the next roster no longer shows them working.
spec fn dropped(worked: [Period], kept: [Period], now: Moment) -> [Period] {
  worked.filter(period => {
    period.start <= now and not kept.any(other => {
      other.start == period.start and other.end == period.end and other.is_night == period.is_night
    })
  })
}

// If the rest rules let a nurse take a coming shift, they would with the dropped shifts listed too.
// `others` is what the nurse works by then, after any swaps.
pub spec fn keeps_rest(current: Roster, next: Roster, nurse: Name, now: Moment) -> Bool {
  kept = diary(next.shifts, nurse)
  every taken: Period {
    every others: List<Period> {
      if now < taken.start
          and others.all(other => now < other.start or kept.has(other))
          and next.rules.is_rested(taken, others) {
        next.rules.is_rested(taken, others + dropped(diary(current.shifts, nurse), kept, now))
      }
    }
  }
}

// ## Finding the losses

pub fn find(current: Roster, next: Roster, handovers: Handovers, now: Moment) -> List<Loss> {
  var losses = lost_swaps(current, next, handovers, now)
  for nurse, _ in next.nurses {
    forgotten = lost_rest(next.rules, current.periods(nurse), next.periods(nurse), now)
    losses.append(forgotten.map(period => Loss { nurse, period, kind: :rest }))
  }

  losses.sorted_by(loss => (loss.period.start, loss.period.shift[..], loss.nurse[..]))
}

fn lost_swaps(current: Roster, next: Roster, handovers: Handovers, now: Moment) -> List<Loss> {
  var losses = List<Loss>()
  for shift in current.shifts {
    if shift.period.start <= now { continue }
    for nurse in shift.staff {
      revision = handovers.get(Duty { nurse, shift: shift.name() }) else continue
      is_kept = next.shift(shift.name()) is some(kept)
        and kept.period.start == shift.period.start
        and kept.staff.has(nurse)
      if not is_kept {
        losses.push(Loss { nurse, period: shift.period, kind: :swap(revision) })
      }
    }
  }

  losses
}

// Returns the recent periods that one nurse worked, and that aren't among those kept.
fn lost_rest(rules: Rules, worked: [Period], kept: [Period], now: Moment) -> List<Period> {
  day_cutoff = now - max(rules.min_rest_hours, rules.rest_after_nights_hours) * 1h

  // A night that the next roster adds can join older nights to a recent run.
  night_cutoff = before_runs(rules, worked + kept, day_cutoff)
  worked.filter(period => {
    period.start <= now
      and period.end > (if period.is_night { night_cutoff } else { day_cutoff })
      and not is_still_listed(period, worked, kept)
  })
}

// Moves a cutoff back, until the nights that end after it make up whole runs.
fn before_runs(rules: Rules, periods: [Period], cutoff: Moment) -> Moment {
  recovery = rules.rest_after_nights_hours * 1h
  var earliest = cutoff
  while periods.first_where(each => each.is_night and each.start - recovery < earliest < each.end)
      is some(night) {
    earliest = night.start - recovery
  }

  earliest
}

// Two nights at the same times count as two in a run, so one can't stand in for both.
fn is_still_listed(period: Period, worked: [Period], kept: [Period]) -> Bool {
  needed = if period.is_night { count_alike(worked, period) } else { 1 }
  kept.has(period) or count_alike(kept, period) >= needed
}

fn count_alike(periods: [Period], period: Period) -> Int {
  periods.count(other => {
    other.start == period.start and other.end == period.end and other.is_night == period.is_night
  })
}
