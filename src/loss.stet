// Finds the duties that a new roster would lose from the current one.
import ./names { Name }
import ./rest { Period }
import ./roster { diary, Duty, Roster }

// One nurse's duty in the current roster, and why it matters.
pub data Loss { nurse: Name, period: Period, kind: Kind }

pub type Kind = swap(revision: Size)

// Each duty that a swap has handed to its nurse, with the revision that the latest one gave.
pub type Handovers = Map<Duty, Size>

// ## What losing nothing promises

// The past shifts that a nurse worked, and that the next roster no longer shows them working.
spec fn dropped(worked: [Period], kept: [Period], now: Moment) -> [Period] {
  worked.filter(period => {
    period.start <= now and not kept.any(other => {
      other.start == period.start and other.end == period.end and other.is_night == period.is_night
    })
  })
}

// If the rest rules let a nurse take a coming shift, they would with the dropped shifts listed too.
// `others` is what the nurse works by then, after any swaps.
pub spec fn keeps_rest(current: Roster, next: Roster, nurse: Name, now: Moment) -> Bool {
  kept = diary(next.shifts, nurse)
  every taken: Period {
    every others: List<Period> {
      if now < taken.start
          and others.all(other => now < other.start or kept.has(other))
          and next.rules.is_rested(taken, others) {
        next.rules.is_rested(taken, others + dropped(diary(current.shifts, nurse), kept, now))
      }
    }
  }
}

// ## Finding the losses

pub fn find(current: Roster, next: Roster, handovers: Handovers, now: Moment) -> List<Loss> {
  lost_swaps(current, next, handovers, now)
    .sorted_by(loss => (loss.period.start, loss.period.shift[..], loss.nurse[..]))
}

fn lost_swaps(current: Roster, next: Roster, handovers: Handovers, now: Moment) -> List<Loss> {
  var losses = List<Loss>()
  for shift in current.shifts {
    if shift.period.start <= now { continue }
    for nurse in shift.staff {
      revision = handovers.get(Duty { nurse, shift: shift.name() }) else continue
      is_kept = next.shift(shift.name()) is some(kept)
        and kept.period.start == shift.period.start
        and kept.staff.has(nurse)
      if not is_kept {
        losses.push(Loss { nurse, period: shift.period, kind: :swap(revision) })
      }
    }
  }

  losses
}
