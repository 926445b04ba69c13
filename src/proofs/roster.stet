// Two ways to list the same periods.
part of roster

spec fn diary(shifts: [Shift], nurse: Name) -> [Period] {
  shifts.filter(shift => shift.staff.has(nurse)).map(shift => shift.period)
}

pub spec fn apart_from(periods: [Period], except: Name) -> [Period] {
  periods.filter(period => period.shift != except)
}

proof fn filters_combine(shifts: [Shift], nurse: Name, except: Name) {
  claim identical(apart_from(diary(shifts, nurse), except), periods_worked(shifts, nurse, except))

  if not shifts.is_empty() { filters_combine(shifts[..shifts.size - 1], nurse, except) }
}
