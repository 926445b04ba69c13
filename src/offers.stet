// Finds the colleagues who could take a nurse's shift, as a gift or in a two-way swap.
part proofs/offers

import ./names { Name }
import ./ring
import ./roster { apart_from, Duty, one_exception, periods_worked, Shift }
import ./search { Search }
import ./swap { Exchange }

const colleagues_per_page = 6
const swaps_per_colleague = 3

// How one colleague could help. `swaps` has shifts of theirs that they could give in return.
pub data Offer { colleague: Name, takes_gift: Bool, swaps: List<Name> }

// `more` is the next colleague who could help.
pub data Page { offers: List<Offer>, more: Name? }

// ## What a page promises

spec fn can_give(search: Search, duty: Duty, colleague: Name) -> Bool {
  search.can_hand_over(duty, Duty { nurse: colleague, shift: duty.shift })
    and not search.noes.has(ring.of_gift(duty, colleague))
}

spec fn can_swap(search: Search, duty: Duty, other: Duty) -> Bool {
  search.can_hand_over(duty, other)
    and search.can_hand_over(other, duty)
    and not search.noes.has(ring.of_two(duty, other))
}

// Those are just the gifts and two-way swaps that would be approved.
pub proof fn offers_are_fair(search: Search, exchange: Exchange) {
  claim if exchange.taker is some(colleague) {
    search.would_approve(exchange) == can_give(search, exchange.duties[0], colleague)
  }

  claim if exchange.duties[..] is [duty, other] {
    search.would_approve(exchange) == can_swap(search, duty, other)
  }
}

spec fn can_help(search: Search, duty: Duty, colleague: Name) -> Bool {
  can_give(search, duty, colleague)
    or any shift: Name { can_swap(search, duty, Duty { nurse: colleague, shift }) }
}

// It offers something, and all of it is fair. It leaves out a swap only if it has three others.
spec fn Offer.is_right(self, search: Search, duty: Duty) -> Bool {
  (@takes_gift or not @swaps.is_empty())
    and @takes_gift == can_give(search, duty, @colleague)
    and @swaps.all(shift => can_swap(search, duty, Duty { nurse: @colleague, shift }))
    and every shift: Name {
      if can_swap(search, duty, Duty { nurse: @colleague, shift }) {
        @swaps.has(shift) or @swaps.size == 3
      }
    }
}

// The name is `from` or later, and comes before `more`.
spec fn is_between(name: Name, from: Name?, more: Name?) -> Bool {
  not (from is some(first) and name < first) and if more is some(next) { name < next }
}

// ## Finding one

// Goes through the colleagues in order of name, leaving out any that come before `from`.
pub fn find(search: Search, duty: Duty, from: Name?) -> Page {
  proved require swap.is_theirs_to_give(duty, search.roster, search.now)
  claim never panics except ["deep recursion"]
  claim every offer in result.offers {
    offer.is_right(search, duty) and is_between(offer.colleague, from, result.more)
  }

  // Nobody is left out who could help, and the next page starts after a full one.
  claim every colleague: Name {
    if is_between(colleague, from, result.more) and can_help(search, duty, colleague) {
      result.offers.any(offer => offer.colleague == colleague)
    }
  }

  claim if result.more is some(next) { result.offers.size == 6 and can_help(search, duty, next) }

  given = search.roster.shift(duty.shift) else panic("the duty was checked")
  wanted = shifts_to_ask_for(search, duty, given.period.start)
  var offers = List<Offer>()
  colleagues = search.roster.nurses.keys().sorted()
  prove every colleague: Name {
    if can_help(search, duty, colleague) { search.roster.nurses.has(colleague) }
  }

  prove every colleague: Name {
    if search.roster.nurses.has(colleague) { colleagues.has(colleague) }
  }

  for at, colleague in colleagues {
    invariant every offer in offers {
      offer.is_right(search, duty)
        and is_between(offer.colleague, from, none)
        and colleagues[..at].has(offer.colleague)
    }

    invariant every done in colleagues[..at] {
      if is_between(done, from, none) and can_help(search, duty, done) {
        offers.any(offer => offer.colleague == done)
      }
    }

    if from is some(first) and colleague < first { continue }
    offer = offer_from(search, colleague, duty, given, wanted) else continue
    prove every done in colleagues[..at] { done < colleague }
    if offers.size == colleagues_per_page { return Page { offers, more: colleague } }
    offers.push(offer)
  }

  Page { offers, more: none }
}

// The coming shifts that the nurse has the rest to work in place of their duty, nearest first.
fn shifts_to_ask_for(search: Search, duty: Duty, start: Moment) -> List<Shift> {
  claim are_wanted(result, search, duty)

  keeps = search.roster.other_periods(duty.nurse, duty.shift)
  var shifts = search.roster.shifts.filter(shift => {
    search.now < shift.period.start and search.can_join(duty.nurse, shift, keeps)
  })

  shifts.sort_by(shift => {
    ((shift.period.start - start).abs(), shift.period.start, shift.period.shift[..])
  })

  shifts
}

fn offer_from(
  search: Search,
  colleague: Name,
  duty: Duty,
  given: Shift,
  wanted: [Shift],
) -> Offer? {
  proved require search.roster.shifts.has(given) and given.period.shift == duty.shift
  proved require given.staff.has(duty.nurse) and search.now < given.period.start
  proved require search.roster.nurses.has(colleague) and are_wanted(wanted, search, duty)
  claim (result is not none) == can_help(search, duty, colleague)
  claim if result is some(offer) {
    offer.colleague == colleague and offer.is_right(search, duty)
  }

  if given.staff.has(colleague) or not search.stays_covered(given, duty.nurse, colleague) {
    return none
  }

  periods = search.roster.other_periods(colleague, duty.shift)
  takes_gift = search.can_join(colleague, given, periods)
    and not search.noes.has(ring.of_gift(duty, colleague))
  prove takes_gift == can_give(search, duty, colleague)
  var swaps = List<Name>()
  for at, shift in wanted {
    invariant swaps.all(name => can_swap(search, duty, Duty { nurse: colleague, shift: name }))
    invariant every done in wanted[..at] {
      if can_swap(search, duty, Duty { nurse: colleague, shift: done.period.shift }) {
        swaps.has(done.period.shift)
      }
    }

    if swaps.size == swaps_per_colleague { break }
    prove search.roster.shifts.has(shift)
    if not shift.staff.has(colleague) { continue }

    keeps = periods.filter(period => period.shift != shift.name())
    prove identical(keeps, apart_from(periods, shift.period.shift))
    proof one_exception(search.roster.shifts, colleague, duty.shift, shift.period.shift)
    if search.can_join(colleague, given, keeps)
        and search.stays_covered(shift, colleague, duty.nurse)
        and not search.noes.has(ring.of_two(duty, Duty { nurse: colleague, shift: shift.name() })) {
      swaps.push(shift.name())
    }
  }

  prove if not swaps.is_empty() {
    can_swap(search, duty, Duty { nurse: colleague, shift: swaps[0] })
  }

  if takes_gift or not swaps.is_empty() { Offer { colleague, takes_gift, swaps } } else { none }
}
