// Finds the colleagues who could take a nurse's shift, as a gift or in a two-way swap.
//
// As in suggest.stet, each handover is judged by itself, which saves building a roster for each.
import ./names { Name }
import ./roster { Duty, Roster, Shift }
import ./suggest { can_join, stays_covered }
import ./swap

const colleagues_per_page = 6
const swaps_per_colleague = 3

// How one colleague could help. `swaps` has shifts of theirs that they could give in return.
pub data Offer { colleague: Name, takes_gift: Bool, swaps: List<Name> }

// `more` is the next colleague who could help.
pub data Page { offers: List<Offer>, more: Name? }

// Goes through the colleagues in order of name, leaving out any that come before `from`.
pub fn find(roster: Roster, duty: Duty, from: Name?, now: Moment) -> Page {
  proved require swap.is_theirs_to_give(duty, roster, now)

  given = roster.shift(duty.shift) else panic("the duty was checked")
  wanted = shifts_to_ask_for(roster, duty.nurse, given, now)
  var offers = List<Offer>()
  for colleague in roster.nurses.keys().sorted() {
    if from is some(first) and colleague < first { continue }
    offer = offer_from(roster, colleague, duty.nurse, given, wanted) else continue
    if offers.size == colleagues_per_page { return Page { offers, more: colleague } }
    offers.push(offer)
  }

  Page { offers, more: none }
}

// The coming shifts that the nurse has the rest to work in place of the given one, nearest first.
fn shifts_to_ask_for(roster: Roster, nurse: Name, given: Shift, now: Moment) -> List<Shift> {
  claim every shift in result { not shift.staff.has(nurse) }

  keeps = roster.other_periods(nurse, given.name())
  var shifts = roster.shifts.filter(shift => {
    now < shift.period.start and can_join(roster, nurse, shift, keeps)
  })

  shifts.sort_by(shift => {
    ((shift.period.start - given.period.start).abs(), shift.period.start, shift.period.shift[..])
  })

  shifts
}

// Returns none if the colleague can't help.
fn offer_from(
  roster: Roster,
  colleague: Name,
  nurse: Name,
  given: Shift,
  wanted: [Shift],
) -> Offer? {
  proved require every shift in wanted { not shift.staff.has(nurse) }

  if given.staff.has(colleague) or not stays_covered(roster, given, nurse, colleague) {
    return none
  }

  periods = roster.other_periods(colleague, given.name())
  takes_gift = can_join(roster, colleague, given, periods)
  var swaps = List<Name>()
  for shift in wanted {
    if swaps.size == swaps_per_colleague { break }
    if not shift.staff.has(colleague) { continue }

    keeps = periods.filter(period => period.shift != shift.name())
    if can_join(roster, colleague, given, keeps)
        and stays_covered(roster, shift, colleague, nurse) {
      swaps.push(shift.name())
    }
  }

  if takes_gift or not swaps.is_empty() { Offer { colleague, takes_gift, swaps } } else { none }
}
