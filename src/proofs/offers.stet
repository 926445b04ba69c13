// The terms in which the search for offers is proved.
part of offers

// The nurse could work this shift in place of their duty, leaving aside its roles.
spec fn is_wanted(shift: Shift, roster: Roster, duty: Duty, now: Moment) -> Bool {
  now < shift.period.start
    and not shift.staff.has(duty.nurse)
    and roster.rules.is_rested(shift.period, periods_worked(roster.shifts, duty.nurse, duty.shift))
}

spec fn are_wanted(shifts: [Shift], roster: Roster, duty: Duty, now: Moment) -> Bool {
  shifts.all(shift => roster.shifts.has(shift) and is_wanted(shift, roster, duty, now))
    and every shift in roster.shifts {
      if is_wanted(shift, roster, duty, now) { shifts.has(shift) }
    }
}
