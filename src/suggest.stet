// Finds colleagues who could turn a refused swap into a three-way exchange.
//
// An exchange's nurses and shifts are all different, so each handover can be judged by itself. That
// saves building a whole roster for each candidate, as `swap.review` would.
import ./names { Name }
import ./rest { Period }
import ./roster { Duty, Roster, Shift }
import ./swap { Exchange }

// Returns one exchange for each colleague who could complete one, in order of their names.
pub fn three_way_exchanges(roster: Roster, refused: Exchange, now: Moment) -> List<Exchange> {
  [first, second] = refused.duties[..] else return []
  if refused.duties.any(duty => swap.obstacle_to_giving(roster, duty, now) is not none) {
    return []
  }

  // At most one of these finds any, since a swap is allowed if both of its handovers are.
  completions(roster, first, second, now) + completions(roster, second, first, now)
}

// Finds the exchanges in which the second nurse takes the first's shift, a colleague takes the
// second's, and the first takes the colleague's.
fn completions(roster: Roster, first: Duty, second: Duty, now: Moment) -> List<Exchange> {
  first_shift = roster.shift(first.shift) else panic("the duty was checked")
  second_shift = roster.shift(second.shift) else panic("the duty was checked")
  second_keeps = roster.other_periods(second.nurse, second.shift)
  if not can_join(roster, second.nurse, first_shift, second_keeps) { return [] }
  if not stays_covered(roster, first_shift, first.nurse, second.nurse) { return [] }

  // Each colleague who has the skills to stand in, and all that they work.
  var candidates = Map<Name, List<Period>>()
  for nurse, _ in roster.nurses {
    is_third = nurse != first.nurse and not second_shift.staff.has(nurse)
    if is_third and stays_covered(roster, second_shift, second.nurse, nurse) {
      candidates[nurse] = roster.other_periods(nurse, second.shift)
    }
  }

  first_keeps = roster.other_periods(first.nurse, first.shift)
  var thirds = List<Duty>()
  for shift in nearest_first(roster, second_shift) {
    if shift.period.start <= now or shift.name() == second.shift { continue }
    if not can_join(roster, first.nurse, shift, first_keeps) { continue }

    for nurse in shift.staff {
      periods = candidates.get(nurse) else continue
      keeps = periods.filter(period => period.shift != shift.name())
      if can_join(roster, nurse, second_shift, keeps)
          and stays_covered(roster, shift, nurse, first.nurse) {
        thirds.push(Duty { nurse, shift: shift.name() })
        _ = candidates.swap_remove(nurse)
      }
    }
  }

  thirds.sort_by(third => third.nurse)
  thirds.map(third => Exchange { duties: [first, second, third] })
}

// A colleague is asked for the shift closest to the one that they'd take, to disturb their week
// least.
fn nearest_first(roster: Roster, taken: Shift) -> List<Shift> {
  roster.shifts.sorted_by(shift => (shift.period.start - taken.period.start).abs())
}

fn can_join(roster: Roster, nurse: Name, shift: Shift, others: [Period]) -> Bool {
  not shift.staff.has(nurse) and roster.rules.breach(shift.period, others) is none
}

fn stays_covered(roster: Roster, shift: Shift, leaver: Name, joiner: Name) -> Bool {
  staff = shift.staff.map(nurse => if nurse == leaver { joiner } else { nurse })
  roster.cover(Shift { ..shift, staff }) is :filled(_)
}
