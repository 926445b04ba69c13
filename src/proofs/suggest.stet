// The terms in which the search for colleagues is proved.
part of suggest

// The second nurse could take the first's shift, the third the second's, and the first the third's.
spec fn completes(search: Search, first: Duty, second: Duty, third: Duty) -> Bool {
  search.can_hand_over(first, second)
    and search.can_hand_over(second, third)
    and search.can_hand_over(third, first)
    and not search.noes.has(ring.of_three(first, second, third))
}

// This colleague could take the second nurse's shift, and give theirs to the first.
spec fn Vacancy.is_filled_by(self, third: Duty) -> Bool {
  third.nurse != @first.nurse
    and @search.can_hand_over(@second, third)
    and @search.can_hand_over(third, @first)
    and not @search.noes.has(ring.of_three(@first, @second, third))
}

spec fn Vacancy.may_stand_in(self, nurse: Name) -> Bool {
  nurses = @search.roster.nurses
  nurses.has(nurse)
    and nurse != @first.nurse
    and not @shift.staff.has(nurse)
    and cover.can_be_staffed(@shift.roles, swap.staff_after(@shift, @second.nurse, nurse), nurses)
}

// Each third fills the vacancy, and each stand-in has either given one or is still a candidate.
spec fn Vacancy.is_sound_so_far(self, candidates: Candidates, thirds: [Duty]) -> Bool {
  thirds.all(third => @is_filled_by(third))
    and (every nurse, periods in candidates {
      @may_stand_in(nurse)
        and identical(periods, periods_worked(@search.roster.shifts, nurse, @second.shift))
    })
    and every nurse: Name {
      if @may_stand_in(nurse) {
        candidates.has(nurse) or thirds.any(third => third.nurse == nurse)
      }
    }
}

// None of these nurses who is still a candidate could fill the vacancy by giving this shift.
spec fn Vacancy.is_ruled_out(self, candidates: Candidates, shift: Shift, nurses: [Name]) -> Bool {
  every nurse in nurses {
    if candidates.has(nurse) { not @is_filled_by(Duty { nurse, shift: shift.period.shift }) }
  }
}
