// Reviews an exchange of shifts, and works out the roster that it would leave.
part proofs/swap

import ./cover
import ./names { Name }
import ./roster { Duty, Obstacle, periods_worked, Roster, Shift }
import ./rest { Period }
import ./ring { Ring }
import ./week

// In a swap, each nurse hands their shift to the next, and the last hands theirs to the first. A
// gift has one duty, which goes to its taker.
pub data Exchange { duties: List<Duty>, taker: Name? = none }
  where if taker is some(nurse) { is_gift(duties, nurse) } else { is_exchange(duties) }

fn is_gift(duties: [Duty], taker: Name) -> Bool { duties.size == 1 and duties[0].nurse != taker }

fn is_exchange(duties: [Duty]) -> Bool {
  2 <= duties.size <= 3 and every i in 0..duties.size {
    every j in 0..i {
      duties[i].nurse != duties[j].nurse and duties[i].shift != duties[j].shift
    }
  }
}

// Returns none unless there are two or three duties, with different nurses and different shifts.
pub fn Exchange.of(duties: [Duty]) -> Exchange? {
  if is_exchange(duties) { Exchange { duties } } else { none }
}

// Returns none if the nurse would be giving the shift to themselves.
pub fn Exchange.gift(duty: Duty, taker: Name) -> Exchange? {
  if is_gift([duty], taker) { Exchange { duties: [duty], taker } } else { none }
}

// The duty of the nurse who is handed the one at this position. Their rest is judged by their other
// shifts, and a gift's taker keeps every shift, so their duty is the one that they take.
pub spec fn Exchange.next(self, at: Int) -> Duty {
  if @taker is some(nurse) { return Duty { nurse, shift: @duties[0].shift } }
  if 0 <= at < @duties.size - 1 { @duties[at + 1] } else { @duties[0] }
}

// Each handover in this exchange is in the other too: the same shift, from and to the same nurses.
pub spec fn Exchange.is_within(self, other: Exchange) -> Bool {
  every at, duty in @duties {
    any other_at, other_duty in other.duties {
      other_duty == duty and other.next(other_at).nurse == @next(at).nurse
    }
  }
}

// One shift's change of hands: the giver's duty, and the one that its taker has in its place.
pub data Handover { given: Duty, taken: Duty }

// Returns them in the order that the givers are named.
pub fn Exchange.handovers(self) -> List<Handover> {
  claim result.size == @duties.size and every at, given in @duties {
    result[at] == Handover { given, taken: Duty { nurse: @next(at).nurse, shift: given.shift } }
  }

  @duties.map(given => {
    Handover { given, taken: Duty { nurse: @worker(given.nurse, given.shift), shift: given.shift } }
  })
}

// Who works this duty once the exchange is made.
pub fn Exchange.worker(self, nurse: Name, shift: Name) -> Name {
  claim every i, duty in @duties {
    if duty.nurse == nurse and duty.shift == shift { result == @next(i).nurse and result != nurse }
  }

  claim result == nurse or any duty in @duties { duty.nurse == nurse and duty.shift == shift }
  claim result == nurse or @taker == result or any duty in @duties { duty.nurse == result }

  at = @duties.find_where(duty => duty.nurse == nurse and duty.shift == shift) else return nurse
  @taker else @duties[(at + 1) % @duties.size].nurse
}

// A repeat of a yes and a copy of a no are both known by this.
pub fn Exchange.ring(self) -> Ring {
  if @taker is some(nurse) { return ring.of_gift(@duties[0], nurse) }
  if @duties[..] is [a, b, c] {
    ring.of_three(a, b, c)
  } else {
    ring.of_two(@duties[0], @duties[1])
  }
}

// Building a ring copies its names, so this rules out most other exchanges before it does.
pub fn Exchange.has_ring(self, other: Ring) -> Bool {
  claim result == (@ring() == other)

  given = @duties[0]
  (given == other.first or given == other.second or given == other.third) and @ring() == other
}

// Two exchanges have the same ring just if they make the same handovers.
pub proof fn copies_share_a_ring(a: Exchange, b: Exchange) {
  claim (a.ring() == b.ring()) == (a.is_within(b) and b.is_within(a))
}

pub type Review = allowed(after: Roster) | refused(List<Obstacle>)

// ## What an allowed exchange promises

// The nurse works this shift, and it's still to come.
pub spec fn is_theirs_to_give(duty: Duty, roster: Roster, now: Moment) -> Bool {
  any shift in roster.shifts {
    shift.name() == duty.shift and shift.staff.has(duty.nurse) and now < shift.period.start
  }
}

// Each nurse who would give up a shift is on it, whether or not it has started.
pub spec fn are_givers_on(roster: Roster, exchange: Exchange) -> Bool {
  every duty in exchange.duties {
    any shift in roster.shifts { shift.name() == duty.shift and shift.staff.has(duty.nurse) }
  }
}

// Every duty in the exchange has changed hands, and all else is as it was.
pub spec fn is_exchanged(before: Roster, after: Roster, exchange: Exchange) -> Bool {
  after.rules == before.rules
    and identical(after.nurses, before.nurses)
    and after.shifts.size == before.shifts.size
    and every at, was in before.shifts {
      after.shifts[at].period == was.period
        and after.shifts[at].roles == was.roles
        and after.shifts[at].staff == was.staff.map(nurse => exchange.worker(nurse, was.name()))
    }
}

// Each shift whose staff changed has its roles filled, and whoever is new to it is rested.
pub spec fn is_safe_change(before: Roster, after: Roster) -> Bool {
  after.shifts.size == before.shifts.size
    and every at, shift in after.shifts { is_safe_shift(before.shifts[at], shift, after) }
}

spec fn is_safe_shift(was: Shift, shift: Shift, after: Roster) -> Bool {
  (shift.staff == was.staff or after.is_covered(shift))
    and every nurse in shift.staff { was.staff.has(nurse) or after.is_rested(nurse, shift) }
}

// No safe change leaves a nurse with two shifts that clash, unless they already had both. This goes
// by the shifts' positions, so it can't miss one because of its name.
pub proof fn nobody_gains_a_clash(before: Roster, after: Roster, nurse: Name, i: Size, j: Size) {
  require is_safe_change(before, after), i < j < after.shifts.size
  require after.shifts[i].staff.has(nurse) and after.shifts[j].staff.has(nurse)
  require not (before.shifts[i].staff.has(nurse) and before.shifts[j].staff.has(nurse))

  claim after.shifts[j].period.start - after.shifts[i].period.end
    >= after.rules.min_rest_hours * 1h
    >= 0s
}

// No safe change leaves a nurse over the limit on hours in any 168 that hold a shift they took.
// This counts from any moment at all, and goes by every shift that they're on, whatever its name.
pub proof fn nobody_is_overworked(
  before: Roster,
  after: Roster,
  nurse: Name,
  at: Size,
  start: Moment,
) {
  require is_safe_change(before, after), at < after.shifts.size
  require after.shifts[at].staff.has(nurse) and not before.shifts[at].staff.has(nurse)
  require 0s <= after.shifts[at].period.start - start < 168h

  claim if after.rules.max_hours_in_7_days is some(limit) {
    after.shifts
        .filter(shift => shift.staff.has(nurse) and 0s <= shift.period.start - start < 168h)
        .sum(shift => (shift.period.end - shift.period.start).micros())
      <= (limit * 1h).micros()
  }

  if after.rules.max_hours_in_7_days is some(limit) {
    taken = after.shifts[at].period
    others = periods_worked(after.shifts, nurse, taken.shift)
    week.any_start_will_do((limit * 1h).micros(), taken, others, start)
    work_by_shifts(after.shifts, nurse, taken, start)
  }
}

// ## When an exchange has to be allowed, and what a refusal may say

pub spec fn staff_after(shift: Shift, leaver: Name, joiner: Name) -> [Name] {
  shift.staff.map(nurse => if nurse == leaver { joiner } else { nurse })
}

// The taker could have the given shift, in place of their own.
pub spec fn can_hand_over(roster: Roster, given: Duty, taker: Duty, now: Moment) -> Bool {
  any shift in roster.shifts {
    shift.period.shift == given.shift and can_take(roster, shift, given.nurse, taker, now)
  }
}

pub spec fn can_take(roster: Roster, shift: Shift, giver: Name, taker: Duty, now: Moment) -> Bool {
  now < shift.period.start
    and shift.staff.has(giver)
    and roster.nurses.has(taker.nurse)
    and not shift.staff.has(taker.nurse)
    and roster.rules.is_rested(
      shift.period,
      periods_worked(roster.shifts, taker.nurse, taker.shift),
    )
    and cover.can_be_staffed(shift.roles, staff_after(shift, giver, taker.nurse), roster.nurses)
}

pub spec fn is_fair(roster: Roster, exchange: Exchange, now: Moment) -> Bool {
  every at, given in exchange.duties { can_hand_over(roster, given, exchange.next(at), now) }
}

pub spec fn are_reasons(
  found: [Obstacle],
  roster: Roster,
  exchange: Exchange,
  now: Moment,
) -> Bool {
  not found.is_empty() and every obstacle in found { is_real(obstacle, roster, exchange, now) }
}

// All that the obstacle says is so, of one of the exchange's handovers.
spec fn is_real(obstacle: Obstacle, roster: Roster, exchange: Exchange, now: Moment) -> Bool {
  any at, given in exchange.duties {
    stops_giving(obstacle, roster, given, now)
      or (obstacle is :unknown_nurse(nurse)
        and nurse == exchange.next(at).nurse
        and not roster.nurses.has(nurse))
      or any shift in roster.shifts {
        shift.period.shift == given.shift
          and stops_taking(obstacle, roster, shift, given.nurse, exchange.next(at))
      }
  }
}

spec fn stops_giving(obstacle: Obstacle, roster: Roster, given: Duty, now: Moment) -> Bool {
  shift = roster.shifts.first_where(each => each.period.shift == given.shift)
  match obstacle {
    :unknown_nurse(nurse) => nurse == given.nurse and not roster.nurses.has(nurse)
    :unknown_shift(name) => name == given.shift and shift is none
    :not_working(duty) => duty == given and shift is some(found) and not found.staff.has(duty.nurse)
    :started(name) => name == given.shift and shift is some(found) and found.period.start <= now
    else => false
  }
}

spec fn stops_taking(
  obstacle: Obstacle,
  roster: Roster,
  shift: Shift,
  giver: Name,
  taker: Duty,
) -> Bool {
  taken = Duty { nurse: taker.nurse, shift: shift.period.shift }
  kept = periods_worked(roster.shifts, taker.nurse, taker.shift)
  match obstacle {
    :already_working(duty) => duty == taken and shift.staff.has(taker.nurse)
    :rest(duty, breach) => duty == taken and roster.rules.is_broken_by(breach, shift.period, kept)
    :skills(name, shortage) => name == taken.shift
      and shortage.is_real(shift.roles, staff_after(shift, giver, taker.nurse), roster.nurses)
    else => false
  }
}

// ## Reviewing one

pub fn review(roster: Roster, exchange: Exchange, now: Moment) -> Review {
  // A request that panicked would get no answer. Only the matching recurses.
  claim never panics except ["deep recursion"]

  claim if result is :allowed(_) {
    every duty in exchange.duties { is_theirs_to_give(duty, roster, now) }
  }

  claim if result is :allowed(after) { is_exchanged(roster, after, exchange) }
  claim if result is :allowed(after) { is_safe_change(roster, after) }
  claim (result is :allowed(_)) == is_fair(roster, exchange, now)
  claim if result is :refused(found) { are_reasons(found, roster, exchange, now) }

  var mistakes = exchange.duties.filter_map(duty => obstacle_to_giving(roster, duty, now))
  if exchange.taker is some(taker) and not roster.nurses.has(taker) {
    mistakes.push(:unknown_nurse(taker))
  }

  if not mistakes.is_empty() { return :refused(mistakes) }

  doubled = double_bookings(roster, exchange)
  if not doubled.is_empty() { return :refused(doubled) }

  after = exchanged(roster, exchange)
  proof safe_is_fair(roster, after, exchange, now)
  obstacles = obstacles_to_change(roster, after)
  prove every obstacle in obstacles { is_real(obstacle, roster, exchange, now) } by {
    fault_is_real(obstacle, roster, after, exchange, now)
  }

  if obstacles.is_empty() { :allowed(after) } else { :refused(obstacles) }
}

pub fn has_givers(roster: Roster, exchange: Exchange) -> Bool {
  claim result == are_givers_on(roster, exchange)

  exchange.duties.all(duty => roster.has(duty))
}

pub fn obstacle_to_giving(roster: Roster, duty: Duty, now: Moment) -> Obstacle? {
  claim (result is none) == is_theirs_to_give(duty, roster, now)
  claim if result is some(obstacle) { stops_giving(obstacle, roster, duty, now) }

  if not roster.nurses.has(duty.nurse) { return :unknown_nurse(duty.nurse) }
  shift = roster.shift(duty.shift) else return :unknown_shift(duty.shift)
  if not shift.staff.has(duty.nurse) { return :not_working(duty) }
  if shift.period.start <= now { :started(duty.shift) } else { none }
}

// Finds those who would be handed a place on a shift that they already work.
fn double_bookings(roster: Roster, exchange: Exchange) -> List<Obstacle> {
  claim result.is_empty() == is_nobody_doubled(roster, exchange)
  claim every now: Moment {
    every obstacle in result { is_real(obstacle, roster, exchange, now) }
  }

  var obstacles = List<Obstacle>()
  for handover in exchange.handovers() {
    if roster.has(handover.taken) { obstacles.push(:already_working(handover.taken)) }
  }

  obstacles
}

fn exchanged(roster: Roster, exchange: Exchange) -> Roster {
  proved require every duty in exchange.duties { roster.nurses.has(duty.nurse) }
  proved require if exchange.taker is some(taker) { roster.nurses.has(taker) }
  proved require is_nobody_doubled(roster, exchange)
  claim is_exchanged(roster, result, exchange)

  shifts = roster.shifts.map(shift => {
    staff = shift.staff.map(nurse => exchange.worker(nurse, shift.name()))
    prove staff.all_distinct(nurse => nurse)
    Shift { ..shift, staff }
  })

  Roster(roster.rules, roster.nurses, shifts)
}

// The rules are checked on the finished roster, so a shift that's given up counts against nobody.
fn obstacles_to_change(before: Roster, after: Roster) -> List<Obstacle> {
  require after.shifts.size == before.shifts.size
  claim result.is_empty() == is_safe_change(before, after)
  claim every obstacle in result { is_fault_of_change(obstacle, before, after) }

  var obstacles = List<Obstacle>()
  for at, shift in after.shifts {
    was = before.shifts[at]
    if shift.staff != was.staff {
      newcomers = shift.staff.filter(nurse => not was.staff.has(nurse))
      obstacles.append(after.obstacles_on(shift, newcomers))
    }
  }

  obstacles
}

// ## What has changed since one was made

// How the roster at this revision differs from what one of an exchange's handovers left.
pub type Warning = on_again(giver: Duty, revision: Size) | no_longer_on(taker: Duty, revision: Size)

spec fn is_on(duty: Duty, roster: Roster) -> Bool {
  any shift in roster.shifts {
    shift.period.shift == duty.shift and shift.staff.has(duty.nurse)
  }
}

// The warning is true of the handover at this position, on the roster at this revision.
spec fn Warning.is_due(self, roster: Roster, revision: Size, made: Exchange, at: Int) -> Bool {
  0 <= at < made.duties.size and match self {
    :on_again(giver, named) =>
      named == revision and giver == made.duties[at] and is_on(giver, roster)
    :no_longer_on(taker, named) => named == revision
      and taker == Duty { nurse: made.next(at).nurse, shift: made.duties[at].shift }
      and not is_on(taker, roster)
  }
}

// These are just the warnings that are due.
pub spec fn are_warnings(found: [Warning], roster: Roster, revision: Size, made: Exchange) -> Bool {
  every warning: Warning {
    found.has(warning)
      == any at in 0..made.duties.size { warning.is_due(roster, revision, made, at) }
  }
}

pub fn warnings(roster: Roster, revision: Size, made: Exchange) -> List<Warning> {
  claim are_warnings(result, roster, revision, made)

  var found = List<Warning>()
  for at, handover in made.handovers() {
    invariant every warning: Warning {
      found.has(warning) == any done in 0..at { warning.is_due(roster, revision, made, done) }
    }

    Handover { given, taken } = handover
    prove roster.has(given) == is_on(given, roster) and roster.has(taken) == is_on(taken, roster)
    if roster.has(given) { found.push(:on_again(given, revision)) }
    if not roster.has(taken) { found.push(:no_longer_on(taken, revision)) }
  }

  found
}
