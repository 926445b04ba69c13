// Finds colleagues who could turn a refused swap into a three-way exchange.
part proofs/suggest

import ./cover
import ./names { Name }
import ./rest { Period }
import ./ring
import ./roster { apart_from, Duty, one_exception, periods_worked, Shift }
import ./search { Search }
import ./swap { Exchange }

// The option is the two-way swap's duties, in either order, and then a third.
spec fn extends(option: Exchange, two_way: Exchange) -> Bool {
  option.duties[..] is [first, second, _]
    and two_way.duties[..] is [a, b]
    and ((first == a and second == b) or (first == b and second == a))
}

spec fn is_offered(nurse: Name, options: [Exchange]) -> Bool {
  any option in options { option.duties.size == 3 and option.duties[2].nurse == nurse }
}

// Returns one exchange for each colleague who could complete one, in order of their names.
pub fn three_way_exchanges(search: Search, refused: Exchange) -> List<Exchange> {
  claim never panics except ["deep recursion"]
  claim every option in result { extends(option, refused) and search.would_approve(option) }

  // Nobody is left out who could complete it, either way round and with any of their shifts.
  claim every option: Exchange {
    if extends(option, refused) and search.would_approve(option) {
      is_offered(option.duties[2].nurse, result)
    }
  }

  Search { roster, now, .. } = search
  [first, second] = refused.duties[..] else return []
  if refused.duties.any(duty => swap.obstacle_to_giving(roster, duty, now) is not none) {
    return []
  }

  // At most one of these finds any, since a swap is allowed if both of its handovers are.
  completions(search, first, second) + completions(search, second, first)
}

// Finds the exchanges in which the second nurse takes the first's shift, a colleague takes the
// second's, and the first takes the colleague's.
fn completions(search: Search, first: Duty, second: Duty) -> List<Exchange> {
  proved require swap.is_theirs_to_give(first, search.roster, search.now)
    and swap.is_theirs_to_give(second, search.roster, search.now)
  claim every option in result {
    option.duties[..] is [a, b, third]
      and a == first
      and b == second
      and completes(search, first, second, third)
  }

  claim every third: Duty {
    if completes(search, first, second, third) { is_offered(third.nurse, result) }
  }

  first_shift = search.roster.shift(first.shift) else panic("the duty was checked")
  second_shift = search.roster.shift(second.shift) else panic("the duty was checked")
  second_keeps = search.roster.other_periods(second.nurse, second.shift)
  if not search.can_join(second.nurse, first_shift, second_keeps) { return [] }
  if not search.stays_covered(first_shift, first.nurse, second.nurse) { return [] }

  prove search.can_hand_over(first, second)
  var thirds = Vacancy { search, first, second, shift: second_shift }.third_duties()
  thirds.sort_by(third => third.nurse)
  thirds.map(third => Exchange { duties: [first, second, third] })
}

// The place on `shift` that the second nurse leaves by taking the first's duty. A colleague fills
// it by taking that place, and handing one of their own duties to the first nurse.
data Vacancy { search: read Search, first: Duty, second: Duty, shift: read Shift }

// Colleagues, with all that each of them works.
type Candidates = Map<Name, List<Period>>

// Finds the colleagues who have the skills to stand in.
fn Vacancy.stand_ins(self) -> Candidates {
  claim every nurse: Name { result.has(nurse) == @may_stand_in(nurse) }
  claim every nurse, periods in result {
    identical(periods, periods_worked(@search.roster.shifts, nurse, @second.shift))
  }

  var candidates = Candidates()
  for nurse, _ in @search.roster.nurses {
    is_third = nurse != @first.nurse and not @shift.staff.has(nurse)
    if is_third and @search.stays_covered(@shift, @second.nurse, nurse) {
      candidates[nurse] = @search.roster.other_periods(nurse, @second.shift)
    }
  }

  candidates
}

// Returns one duty for each colleague who could fill the vacancy.
fn Vacancy.third_duties(self) -> List<Duty> {
  proved require @search.roster.shifts.has(@shift) and @shift.period.shift == @second.shift
  proved require @shift.staff.has(@second.nurse) and @search.now < @shift.period.start
  proved require @search.roster.nurses.has(@first.nurse)
  claim every third in result { @is_filled_by(third) }
  claim every third: Duty {
    if @is_filled_by(third) { result.any(found => found.nurse == third.nurse) }
  }

  Vacancy { search, first, second, shift: vacant } = self
  var candidates = @stand_ins(), thirds = List<Duty>()
  first_keeps = search.roster.other_periods(first.nurse, first.shift)
  shifts = @nearest_shifts()
  for at, shift in shifts {
    invariant @is_sound_so_far(candidates, thirds)
    invariant every done in shifts[..at] { @is_ruled_out(candidates, done, done.staff) }

    prove search.roster.shifts.has(shift)
    if shift.period.start <= search.now or shift.name() == second.shift { continue }
    if not search.can_join(first.nurse, shift, first_keeps) { continue }

    for place, nurse in shift.staff {
      invariant @is_sound_so_far(candidates, thirds)
      invariant every done in shifts[..at] { @is_ruled_out(candidates, done, done.staff) }
      invariant @is_ruled_out(candidates, shift, shift.staff[..place])

      periods = candidates.get(nurse) else continue
      keeps = periods.filter(period => period.shift != shift.name())
      prove identical(keeps, apart_from(periods, shift.period.shift))
      proof one_exception(search.roster.shifts, nurse, second.shift, shift.period.shift)
      third = Duty { nurse, shift: shift.name() }
      if search.can_join(nurse, vacant, keeps)
          and search.stays_covered(shift, nurse, first.nurse)
          and not search.noes.has(ring.of_three(first, second, third)) {
        thirds.push(third)
        _ = candidates.swap_remove(nurse)
      }
    }
  }

  thirds
}

// A colleague is asked for the shift closest to the one that they'd take, to disturb their week
// least.
fn Vacancy.nearest_shifts(self) -> List<Shift> {
  claim every shift in result { @search.roster.shifts.has(shift) }
  claim every shift in @search.roster.shifts { result.has(shift) }

  @search.roster.shifts.sorted_by(shift => (shift.period.start - @shift.period.start).abs())
}
