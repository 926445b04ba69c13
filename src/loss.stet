// Finds the duties that a new roster would lose from the current one.
import ./names { Name }
import ./rest { Period }
import ./roster { Duty, Roster }

// One nurse's duty in the current roster, and why it matters.
pub data Loss { nurse: Name, period: Period, kind: Kind }

pub type Kind = swap(revision: Size)

// Each duty that a swap has handed to its nurse, with the revision that the latest one gave.
pub type Handovers = Map<Duty, Size>

pub fn find(current: Roster, next: Roster, handovers: Handovers, now: Moment) -> List<Loss> {
  lost_swaps(current, next, handovers, now)
    .sorted_by(loss => (loss.period.start, loss.period.shift[..], loss.nurse[..]))
}

fn lost_swaps(current: Roster, next: Roster, handovers: Handovers, now: Moment) -> List<Loss> {
  var losses = List<Loss>()
  for shift in current.shifts {
    if shift.period.start <= now { continue }
    for nurse in shift.staff {
      revision = handovers.get(Duty { nurse, shift: shift.name() }) else continue
      is_kept = next.shift(shift.name()) is some(kept)
        and kept.period.start == shift.period.start
        and kept.staff.has(nurse)
      if not is_kept {
        losses.push(Loss { nurse, period: shift.period, kind: :swap(revision) })
      }
    }
  }

  losses
}
