// Finds colleagues who could turn a refused swap into a three-way exchange.
//
// An exchange's nurses and shifts are all different, so each handover can be judged by itself. That
// saves building a whole roster for each candidate, as `swap.review` would. Both are proved to
// agree with `swap.is_fair`.
part proofs/suggest

import ./cover
import ./names { Name }
import ./rest { Period }
import ./ring { Noes }
import ./roster { apart_from, Duty, one_exception, periods_worked, Roster, Shift }
import ./swap { can_hand_over, Exchange }

// The option is the two-way swap's duties, in either order, and then a third.
spec fn extends(option: Exchange, two_way: Exchange) -> Bool {
  option.duties[..] is [first, second, _]
    and two_way.duties[..] is [a, b]
    and ((first == a and second == b) or (first == b and second == a))
}

spec fn is_offered(nurse: Name, options: [Exchange]) -> Bool {
  any option in options { option.duties.size == 3 and option.duties[2].nurse == nurse }
}

// Returns one exchange for each colleague who could complete one, in order of their names.
pub fn three_way_exchanges(
  roster: Roster,
  noes: Noes,
  refused: Exchange,
  now: Moment,
) -> List<Exchange> {
  claim never panics except ["deep recursion"]
  claim every option in result {
    extends(option, refused) and swap.is_fair(roster, option, now) and not noes.has(option.ring())
  }

  // Nobody is left out who could complete it, either way round and with any of their shifts.
  claim every option: Exchange {
    if extends(option, refused)
        and swap.is_fair(roster, option, now)
        and not noes.has(option.ring()) {
      is_offered(option.duties[2].nurse, result)
    }
  }

  [first, second] = refused.duties[..] else return []
  if refused.duties.any(duty => swap.obstacle_to_giving(roster, duty, now) is not none) {
    return []
  }

  // At most one of these finds any, since a swap is allowed if both of its handovers are.
  completions(roster, noes, first, second, now) + completions(roster, noes, second, first, now)
}

// Finds the exchanges in which the second nurse takes the first's shift, a colleague takes the
// second's, and the first takes the colleague's.
fn completions(
  roster: Roster,
  noes: Noes,
  first: Duty,
  second: Duty,
  now: Moment,
) -> List<Exchange> {
  proved require swap.is_theirs_to_give(first, roster, now)
    and swap.is_theirs_to_give(second, roster, now)
  claim every option in result {
    option.duties[..] is [a, b, third]
      and a == first
      and b == second
      and completes(roster, noes, first, second, third, now)
  }

  claim every third: Duty {
    if completes(roster, noes, first, second, third, now) { is_offered(third.nurse, result) }
  }

  first_shift = roster.shift(first.shift) else panic("the duty was checked")
  second_shift = roster.shift(second.shift) else panic("the duty was checked")
  second_keeps = roster.other_periods(second.nurse, second.shift)
  if not can_join(roster, second.nurse, first_shift, second_keeps) { return [] }
  if not stays_covered(roster, first_shift, first.nurse, second.nurse) { return [] }

  prove can_hand_over(roster, first, second, now)
  var thirds = third_duties(roster, noes, first, second, second_shift, now)
  thirds.sort_by(third => third.nurse)
  thirds.map(third => Exchange { duties: [first, second, third] })
}

// Each colleague who has the skills to stand in, and all that they work.
fn stand_ins(
  roster: Roster,
  first: Duty,
  second: Duty,
  second_shift: Shift,
) -> Map<Name, List<Period>> {
  claim every nurse: Name {
    result.has(nurse) == may_stand_in(roster, first, second, second_shift, nurse)
  }

  claim every nurse, periods in result {
    identical(periods, periods_worked(roster.shifts, nurse, second.shift))
  }

  var candidates = Map<Name, List<Period>>()
  for nurse, _ in roster.nurses {
    is_third = nurse != first.nurse and not second_shift.staff.has(nurse)
    if is_third and stays_covered(roster, second_shift, second.nurse, nurse) {
      candidates[nurse] = roster.other_periods(nurse, second.shift)
    }
  }

  candidates
}

// Returns one duty for each colleague who could close the ring.
fn third_duties(
  roster: Roster,
  noes: Noes,
  first: Duty,
  second: Duty,
  second_shift: Shift,
  now: Moment,
) -> List<Duty> {
  proved require roster.shifts.has(second_shift) and second_shift.period.shift == second.shift
  proved require second_shift.staff.has(second.nurse) and now < second_shift.period.start
  proved require roster.nurses.has(first.nurse)
  claim every third in result { closes_ring(roster, noes, first, second, third, now) }
  claim every third: Duty {
    if closes_ring(roster, noes, first, second, third, now) {
      result.any(found => found.nurse == third.nurse)
    }
  }

  var candidates = stand_ins(roster, first, second, second_shift)
  first_keeps = roster.other_periods(first.nurse, first.shift)
  var thirds = List<Duty>()
  shifts = nearest_first(roster, second_shift)
  for at, shift in shifts {
    invariant is_sound_so_far(roster, noes, first, second, second_shift, now, candidates, thirds)
    invariant every done in shifts[..at] {
      is_ruled_out(roster, noes, first, second, now, candidates, done, done.staff)
    }

    prove roster.shifts.has(shift)
    if shift.period.start <= now or shift.name() == second.shift { continue }
    if not can_join(roster, first.nurse, shift, first_keeps) { continue }

    for place, nurse in shift.staff {
      invariant is_sound_so_far(roster, noes, first, second, second_shift, now, candidates, thirds)
      invariant every done in shifts[..at] {
        is_ruled_out(roster, noes, first, second, now, candidates, done, done.staff)
      }

      invariant is_ruled_out(
        roster,
        noes,
        first,
        second,
        now,
        candidates,
        shift,
        shift.staff[..place],
      )

      periods = candidates.get(nurse) else continue
      keeps = periods.filter(period => period.shift != shift.name())
      prove identical(keeps, apart_from(periods, shift.period.shift))
      proof one_exception(roster.shifts, nurse, second.shift, shift.period.shift)
      third = Duty { nurse, shift: shift.name() }
      if can_join(roster, nurse, second_shift, keeps)
          and stays_covered(roster, shift, nurse, first.nurse)
          and not noes.has(ring.of_three(first, second, third)) {
        thirds.push(third)
        _ = candidates.swap_remove(nurse)
      }
    }
  }

  thirds
}

// A colleague is asked for the shift closest to the one that they'd take, to disturb their week
// least.
fn nearest_first(roster: Roster, taken: Shift) -> List<Shift> {
  claim every shift in result { roster.shifts.has(shift) }
  claim every shift in roster.shifts { result.has(shift) }

  roster.shifts.sorted_by(shift => (shift.period.start - taken.period.start).abs())
}

pub fn can_join(roster: Roster, nurse: Name, shift: Shift, others: [Period]) -> Bool {
  not shift.staff.has(nurse) and roster.rules.breach(shift.period, others) is none
}

pub fn stays_covered(roster: Roster, shift: Shift, leaver: Name, joiner: Name) -> Bool {
  proved require not shift.staff.has(joiner)
  claim result
    == cover.can_be_staffed(shift.roles, swap.staff_after(shift, leaver, joiner), roster.nurses)

  staff = shift.staff.map(nurse => if nurse == leaver { joiner } else { nurse })
  cover.fill_roles(shift.roles, staff, roster.nurses) is :filled(_)
}
