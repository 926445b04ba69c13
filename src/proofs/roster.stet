// Two ways to list the same periods.
part of roster

pub spec fn apart_from(periods: [Period], except: Name) -> [Period] {
  periods.filter(period => period.shift != except)
}

proof fn filters_combine(shifts: [Shift], nurse: Name, except: Name) {
  claim identical(apart_from(diary(shifts, nurse), except), periods_worked(shifts, nurse, except))

  if not shifts.is_empty() { filters_combine(shifts[..shifts.size - 1], nurse, except) }
}

// Leaving out a shift that the nurse doesn't work changes nothing.
pub proof fn one_exception(shifts: [Shift], nurse: Name, not_worked: Name, except: Name) {
  require every shift in shifts {
    shift.period.shift != not_worked or not shift.staff.has(nurse)
  }

  claim identical(
    apart_from(periods_worked(shifts, nurse, not_worked), except),
    periods_worked(shifts, nurse, except),
  )

  if not shifts.is_empty() {
    one_exception(shifts[..shifts.size - 1], nurse, not_worked, except)
  }
}
