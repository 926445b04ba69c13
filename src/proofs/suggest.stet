// The terms in which the search for colleagues is proved.
part of suggest

// The second nurse could take the first's shift, the third the second's, and the first the third's.
spec fn completes(
  roster: Roster,
  noes: Noes,
  first: Duty,
  second: Duty,
  third: Duty,
  now: Moment,
) -> Bool {
  can_hand_over(roster, first, second, now)
    and can_hand_over(roster, second, third, now)
    and can_hand_over(roster, third, first, now)
    and not noes.has(ring.of_three(first, second, third))
}

// This colleague could take the second nurse's shift, and give theirs to the first.
spec fn closes_ring(
  roster: Roster,
  noes: Noes,
  first: Duty,
  second: Duty,
  third: Duty,
  now: Moment,
) -> Bool {
  third.nurse != first.nurse
    and can_hand_over(roster, second, third, now)
    and can_hand_over(roster, third, first, now)
    and not noes.has(ring.of_three(first, second, third))
}

spec fn may_stand_in(
  roster: Roster,
  first: Duty,
  second: Duty,
  second_shift: Shift,
  nurse: Name,
) -> Bool {
  roster.nurses.has(nurse)
    and nurse != first.nurse
    and not second_shift.staff.has(nurse)
    and cover.can_be_staffed(
      second_shift.roles,
      swap.staff_after(second_shift, second.nurse, nurse),
      roster.nurses,
    )
}

// Each third closes the ring, and each stand-in has either given one or is still a candidate.
spec fn is_sound_so_far(
  roster: Roster,
  noes: Noes,
  first: Duty,
  second: Duty,
  second_shift: Shift,
  now: Moment,
  candidates: Map<Name, List<Period>>,
  thirds: [Duty],
) -> Bool {
  thirds.all(third => closes_ring(roster, noes, first, second, third, now))
    and (every nurse, periods in candidates {
      may_stand_in(roster, first, second, second_shift, nurse)
        and identical(periods, periods_worked(roster.shifts, nurse, second.shift))
    })
    and every nurse: Name {
      if may_stand_in(roster, first, second, second_shift, nurse) {
        candidates.has(nurse) or thirds.any(third => third.nurse == nurse)
      }
    }
}

// None of the remaining candidates could close the ring with this shift.
spec fn is_ruled_out(
  roster: Roster,
  noes: Noes,
  first: Duty,
  second: Duty,
  now: Moment,
  candidates: Map<Name, List<Period>>,
  shift: Shift,
  nurses: [Name],
) -> Bool {
  every nurse in nurses {
    if candidates.has(nurse) {
      not closes_ring(roster, noes, first, second, Duty { nurse, shift: shift.period.shift }, now)
    }
  }
}
