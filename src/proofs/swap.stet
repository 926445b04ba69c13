// Judging the finished roster, as `review` does, comes to the same as judging each handover.
part of swap

spec fn is_nobody_doubled(roster: Roster, exchange: Exchange) -> Bool {
  every i, duty in exchange.duties {
    every shift in roster.shifts {
      if shift.period.shift == duty.shift { not shift.staff.has(exchange.next(i).nurse) }
    }
  }
}

// The exchange was made, from duties that were the nurses' own to shifts that they weren't on.
spec fn is_made(before: Roster, after: Roster, exchange: Exchange, now: Moment) -> Bool {
  is_exchanged(before, after, exchange)
    and is_nobody_doubled(before, exchange)
    and every duty in exchange.duties { is_theirs_to_give(duty, before, now) }
}

proof fn safe_is_fair(before: Roster, after: Roster, exchange: Exchange, now: Moment) {
  require is_made(before, after, exchange, now)
  claim is_safe_change(before, after) == is_fair(before, exchange, now)

  prove every at, was in before.shifts {
    every i, given in exchange.duties {
      if was.period.shift == given.shift {
        is_safe_shift(was, after.shifts[at], after)
          == can_take(before, was, given.nurse, exchange.next(i), now)
      }
    }
  } by {
    one_handover(before, after, exchange, now, at, i)
  }
}

// The shift at position `at` is the one that duty `i` hands over. Its new nurse's other shifts are
// just those that they had before, less the one that they gave up.
proof fn one_handover(
  before: Roster,
  after: Roster,
  exchange: Exchange,
  now: Moment,
  at: Int,
  i: Int,
) {
  require is_made(before, after, exchange, now)
  require 0 <= at < before.shifts.size, 0 <= i < exchange.duties.size
  require before.shifts[at].period.shift == exchange.duties[i].shift

  spec was = before.shifts[at]
  spec given = exchange.duties[i]
  spec taker = exchange.next(i)
  claim identical(after.shifts[at].staff, staff_after(was, given.nurse, taker.nurse))
  claim identical(
    periods_worked(after.shifts, taker.nurse, given.shift),
    periods_worked(before.shifts, taker.nurse, taker.shift),
  )
  claim is_safe_shift(was, after.shifts[at], after)
    == can_take(before, was, given.nurse, taker, now)

  prove every nurse in was.staff {
    exchange.worker(nurse, given.shift) == if nurse == given.nurse { taker.nurse } else { nurse }
  }

  prove identical(after.shifts[at].staff, staff_after(was, given.nurse, taker.nurse))

  // On any other shift, nobody becomes the taker. Without this step, the next one is slow to prove.
  prove every shift in before.shifts {
    every nurse in shift.staff {
      if shift.period.shift != given.shift {
        (exchange.worker(nurse, shift.period.shift) == taker.nurse)
          == (nurse == taker.nurse and shift.period.shift != taker.shift)
      }
    }
  }

  prove every k, shift in before.shifts {
    (after.shifts[k].staff.has(taker.nurse) and shift.period.shift != given.shift)
      == (shift.staff.has(taker.nurse) and shift.period.shift != taker.shift)
  }

  same_periods(after.shifts, given.shift, before.shifts, taker.shift, taker.nurse)
  prove was.staff.has(given.nurse) and now < was.period.start and not was.staff.has(taker.nurse)
  prove after.shifts[at].staff.has(taker.nurse)
  prove every nurse in after.shifts[at].staff { nurse == taker.nurse or was.staff.has(nurse) }
}

proof fn same_periods(a: [Shift], a_except: Name, b: [Shift], b_except: Name, nurse: Name) {
  require a.size == b.size,
    every k in 0..a.size {
      a[k].period == b[k].period
        and (a[k].staff.has(nurse) and a[k].period.shift != a_except)
          == (b[k].staff.has(nurse) and b[k].period.shift != b_except)
    }

  claim identical(periods_worked(a, nurse, a_except), periods_worked(b, nurse, b_except))

  if not a.is_empty() {
    same_periods(a[..a.size - 1], a_except, b[..b.size - 1], b_except, nurse)
  }
}

spec fn is_fault_of_change(obstacle: Obstacle, before: Roster, after: Roster) -> Bool {
  after.shifts.size == before.shifts.size and any at, shift in after.shifts {
    shift.staff != before.shifts[at].staff
      and after.is_fault_of(obstacle, shift, shift.staff)
      and if obstacle is :rest(duty, _) { not before.shifts[at].staff.has(duty.nurse) }
  }
}

proof fn fault_is_real(
  obstacle: Obstacle,
  before: Roster,
  after: Roster,
  exchange: Exchange,
  now: Moment,
) {
  require is_made(before, after, exchange, now), is_fault_of_change(obstacle, before, after)
  claim is_real(obstacle, before, exchange, now)

  prove every at, was in before.shifts {
    every i, given in exchange.duties {
      if was.period.shift == given.shift
          and after.is_fault_of(obstacle, after.shifts[at], after.shifts[at].staff)
          and (if obstacle is :rest(duty, _) { not was.staff.has(duty.nurse) }) {
        stops_taking(obstacle, before, was, given.nurse, exchange.next(i))
      }
    }
  } by {
    one_handover(before, after, exchange, now, at, i)
  }
}

// A nurse's week is their other periods and the taken one, if that's among these shifts.
proof fn work_by_shifts(shifts: [Shift], nurse: Name, taken: Period, start: Moment) {
  require every at, shift in shifts {
    (shift.period.shift != taken.shift or shift.period == taken)
      and every earlier in 0..at { shifts[earlier].period.shift != shift.period.shift }
  }

  spec is_listed = shifts.any(shift => shift.period.shift == taken.shift)
  claim shifts
      .filter(shift => shift.staff.has(nurse) and 0s <= shift.period.start - start < 168h)
      .sum(shift => (shift.period.end - shift.period.start).micros())
    <= week.work(start, periods_worked(shifts, nurse, taken.shift))
      + if is_listed { week.work(start, [taken]) } else { 0 }

  if not shifts.is_empty() {
    work_by_shifts(shifts[..shifts.size - 1], nurse, taken, start)
  }
}

// Just after a fair exchange, each giver is off their shift and each taker is on it.
pub proof fn nothing_to_warn_of(
  before: Roster,
  after: Roster,
  revision: Size,
  made: Exchange,
  now: Moment,
) {
  require is_fair(before, made, now), is_exchanged(before, after, made)
  claim are_warnings([], after, revision, made)

  prove every given in made.duties { not is_on(given, after) }
  prove every at, given in made.duties {
    is_on(Duty { nurse: made.next(at).nurse, shift: given.shift }, after)
  }
}
