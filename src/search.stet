// What the two searches for colleagues share: a refusal's, in suggest.stet, and FIND's, in
// offers.stet.
//
// An exchange's nurses and shifts are all different, so each handover can be judged by itself. That
// saves building a whole roster for each candidate, as `swap.review` would. Both ways are proved to
// agree with `swap.is_fair`.
import ./cover
import ./names { Name }
import ./rest { Period }
import ./ring { Noes }
import ./roster { Duty, Roster, Shift }
import ./swap { Exchange }

// The roster and the noes of one revision, and the time to judge by.
pub data Search { roster: read Roster, noes: Noes, now: Moment }

// A request for this exchange, at the search's revision and time, would be approved.
pub spec fn Search.would_approve(self, exchange: Exchange) -> Bool {
  swap.is_fair(@roster, exchange, @now) and not @noes.has(exchange.ring())
}

pub spec fn Search.can_hand_over(self, given: Duty, taker: Duty) -> Bool {
  swap.can_hand_over(@roster, given, taker, @now)
}

// Whether the nurse isn't on the shift yet, and has the rest to work it as well as `others`.
pub fn Search.can_join(self, nurse: Name, shift: Shift, others: [Period]) -> Bool {
  not shift.staff.has(nurse) and @roster.rules.breach(shift.period, others) is none
}

pub fn Search.stays_covered(self, shift: Shift, leaver: Name, joiner: Name) -> Bool {
  proved require not shift.staff.has(joiner)
  claim result
    == cover.can_be_staffed(shift.roles, swap.staff_after(shift, leaver, joiner), @roster.nurses)

  staff = shift.staff.map(nurse => if nurse == leaver { joiner } else { nurse })
  cover.fill_roles(shift.roles, staff, @roster.nurses) is :filled(_)
}
