// The terms in which the search for offers is proved.
part of offers

// The nurse could work this shift in place of their duty, leaving aside its roles.
spec fn is_wanted(shift: Shift, search: Search, duty: Duty) -> Bool {
  search.now < shift.period.start
    and not shift.staff.has(duty.nurse)
    and search.roster.rules.is_rested(
      shift.period,
      periods_worked(search.roster.shifts, duty.nurse, duty.shift),
    )
}

spec fn are_wanted(shifts: [Shift], search: Search, duty: Duty) -> Bool {
  shifts.all(shift => search.roster.shifts.has(shift) and is_wanted(shift, search, duty))
    and every shift in search.roster.shifts {
      if is_wanted(shift, search, duty) { shifts.has(shift) }
    }
}
