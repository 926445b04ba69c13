// Finds the colleagues who could take a nurse's shift, as a gift or in a two-way swap.
//
// As in suggest.stet, each handover is judged by itself, which saves building a roster for each.
part proofs/offers

import ./names { Name }
import ./ring { Noes }
import ./roster { apart_from, Duty, one_exception, periods_worked, Roster, Shift }
import ./suggest { can_join, stays_covered }
import ./swap { can_hand_over, Exchange }

const colleagues_per_page = 6
const swaps_per_colleague = 3

// How one colleague could help. `swaps` has shifts of theirs that they could give in return.
pub data Offer { colleague: Name, takes_gift: Bool, swaps: List<Name> }

// `more` is the next colleague who could help.
pub data Page { offers: List<Offer>, more: Name? }

// ## What a page promises

spec fn can_give(roster: Roster, noes: Noes, duty: Duty, colleague: Name, now: Moment) -> Bool {
  can_hand_over(roster, duty, Duty { nurse: colleague, shift: duty.shift }, now)
    and not noes.has(ring.of_gift(duty, colleague))
}

spec fn can_swap(roster: Roster, noes: Noes, duty: Duty, other: Duty, now: Moment) -> Bool {
  can_hand_over(roster, duty, other, now)
    and can_hand_over(roster, other, duty, now)
    and not noes.has(ring.of_two(duty, other))
}

// Those are just the gifts and two-way swaps that are fair and haven't been told no, and so would
// be approved.
pub proof fn offers_are_fair(roster: Roster, noes: Noes, exchange: Exchange, now: Moment) {
  spec would_pass = swap.is_fair(roster, exchange, now) and not noes.has(exchange.ring())
  claim if exchange.taker is some(colleague) {
    would_pass == can_give(roster, noes, exchange.duties[0], colleague, now)
  }

  claim if exchange.duties[..] is [duty, other] {
    would_pass == can_swap(roster, noes, duty, other, now)
  }
}

spec fn can_help(roster: Roster, noes: Noes, duty: Duty, colleague: Name, now: Moment) -> Bool {
  can_give(roster, noes, duty, colleague, now) or any shift: Name {
    can_swap(roster, noes, duty, Duty { nurse: colleague, shift }, now)
  }
}

// It offers something, and all of it is fair. It leaves out a swap only if it has three others.
spec fn Offer.is_right(self, roster: Roster, noes: Noes, duty: Duty, now: Moment) -> Bool {
  (@takes_gift or not @swaps.is_empty())
    and @takes_gift == can_give(roster, noes, duty, @colleague, now)
    and @swaps.all(shift => can_swap(roster, noes, duty, Duty { nurse: @colleague, shift }, now))
    and every shift: Name {
      if can_swap(roster, noes, duty, Duty { nurse: @colleague, shift }, now) {
        @swaps.has(shift) or @swaps.size == 3
      }
    }
}

// The name is `from` or later, and comes before `more`.
spec fn is_between(name: Name, from: Name?, more: Name?) -> Bool {
  not (from is some(first) and name < first) and if more is some(next) { name < next }
}

// ## Finding one

// Goes through the colleagues in order of name, leaving out any that come before `from`.
pub fn find(roster: Roster, noes: Noes, duty: Duty, from: Name?, now: Moment) -> Page {
  proved require swap.is_theirs_to_give(duty, roster, now)
  claim never panics except ["deep recursion"]
  claim every offer in result.offers {
    offer.is_right(roster, noes, duty, now) and is_between(offer.colleague, from, result.more)
  }

  // Nobody is left out who could help, and the next page starts after a full one.
  claim every colleague: Name {
    if is_between(colleague, from, result.more) and can_help(roster, noes, duty, colleague, now) {
      result.offers.any(offer => offer.colleague == colleague)
    }
  }

  claim if result.more is some(next) {
    result.offers.size == 6 and can_help(roster, noes, duty, next, now)
  }

  given = roster.shift(duty.shift) else panic("the duty was checked")
  wanted = shifts_to_ask_for(roster, duty, given.period.start, now)
  var offers = List<Offer>()
  colleagues = roster.nurses.keys().sorted()
  prove every colleague: Name {
    if can_help(roster, noes, duty, colleague, now) { roster.nurses.has(colleague) }
  }

  prove every colleague: Name {
    if roster.nurses.has(colleague) { colleagues.has(colleague) }
  }

  for at, colleague in colleagues {
    invariant every offer in offers {
      offer.is_right(roster, noes, duty, now)
        and is_between(offer.colleague, from, none)
        and colleagues[..at].has(offer.colleague)
    }

    invariant every done in colleagues[..at] {
      if is_between(done, from, none) and can_help(roster, noes, duty, done, now) {
        offers.any(offer => offer.colleague == done)
      }
    }

    if from is some(first) and colleague < first { continue }
    offer = offer_from(roster, noes, colleague, duty, given, wanted, now) else continue
    prove every done in colleagues[..at] { done < colleague }
    if offers.size == colleagues_per_page { return Page { offers, more: colleague } }
    offers.push(offer)
  }

  Page { offers, more: none }
}

// The coming shifts that the nurse has the rest to work in place of their duty, nearest first.
fn shifts_to_ask_for(roster: Roster, duty: Duty, start: Moment, now: Moment) -> List<Shift> {
  claim are_wanted(result, roster, duty, now)

  keeps = roster.other_periods(duty.nurse, duty.shift)
  var shifts = roster.shifts.filter(shift => {
    now < shift.period.start and can_join(roster, duty.nurse, shift, keeps)
  })

  shifts.sort_by(shift => {
    ((shift.period.start - start).abs(), shift.period.start, shift.period.shift[..])
  })

  shifts
}

fn offer_from(
  roster: Roster,
  noes: Noes,
  colleague: Name,
  duty: Duty,
  given: Shift,
  wanted: [Shift],
  now: Moment,
) -> Offer? {
  proved require roster.shifts.has(given) and given.period.shift == duty.shift
  proved require given.staff.has(duty.nurse) and now < given.period.start
  proved require roster.nurses.has(colleague) and are_wanted(wanted, roster, duty, now)
  claim (result is not none) == can_help(roster, noes, duty, colleague, now)
  claim if result is some(offer) {
    offer.colleague == colleague and offer.is_right(roster, noes, duty, now)
  }

  if given.staff.has(colleague) or not stays_covered(roster, given, duty.nurse, colleague) {
    return none
  }

  periods = roster.other_periods(colleague, duty.shift)
  takes_gift =
    can_join(roster, colleague, given, periods) and not noes.has(ring.of_gift(duty, colleague))
  prove takes_gift == can_give(roster, noes, duty, colleague, now)
  var swaps = List<Name>()
  for at, shift in wanted {
    invariant swaps.all(
      name => can_swap(roster, noes, duty, Duty { nurse: colleague, shift: name }, now)
    )
    invariant every done in wanted[..at] {
      if can_swap(roster, noes, duty, Duty { nurse: colleague, shift: done.period.shift }, now) {
        swaps.has(done.period.shift)
      }
    }

    if swaps.size == swaps_per_colleague { break }
    prove roster.shifts.has(shift)
    if not shift.staff.has(colleague) { continue }

    keeps = periods.filter(period => period.shift != shift.name())
    prove identical(keeps, apart_from(periods, shift.period.shift))
    proof one_exception(roster.shifts, colleague, duty.shift, shift.period.shift)
    if can_join(roster, colleague, given, keeps)
        and stays_covered(roster, shift, colleague, duty.nurse)
        and not noes.has(ring.of_two(duty, Duty { nurse: colleague, shift: shift.name() })) {
      swaps.push(shift.name())
    }
  }

  prove if not swaps.is_empty() {
    can_swap(roster, noes, duty, Duty { nurse: colleague, shift: swaps[0] }, now)
  }

  if takes_gift or not swaps.is_empty() { Offer { colleague, takes_gift, swaps } } else { none }
}
