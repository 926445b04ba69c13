// Tries drawn requests on the real state, and keeps the plain model's history beside it.
import random
import ./fixtures { day_shift, published, small_ward }
import ./model { History, Request }
import ./names { Name }
import ./roster { Duty, Roster, Shift }
import ./state { Proposal, Publication, State, Verdict }
import ./swap { Exchange }

pub data Trial { state: State, history: History }

// The roster is published as revision 1.
pub fn Trial.new(roster: Roster) -> Trial {
  Trial { state: published(roster), history: History { revision: 1, published: 1 } }
}

pub fn Trial.submit(edit self, request: Request, now: Moment) -> Verdict {
  verdict = @state.submit(proposal_of(request) else panic("the request is malformed"), now)
  @history.record_answer(request, first_line(verdict))
  verdict
}

pub fn Trial.publish(edit self, roster: Roster, now: Moment, anyway: Bool = false) -> Publication {
  publication = @state.publish(@history.revision, roster, now, anyway)
  if publication is :published(_) { @history.record_publish() }
  publication
}

// Asks to swap the first few duties, or if that's just one, to give it to the second's nurse.
pub fn request_for(duties: [Duty], count: Size, revision: Size) -> Request {
  taker = if count == 1 { some(duties[1].nurse) } else { none }
  Request { revision, duties: duties[..count], taker }
}

// Returns none if the request names a nurse or a shift twice.
pub fn proposal_of(request: Request) -> Proposal? {
  Request { revision, duties, taker } = request
  exchange = if taker is some(nurse) {
    Exchange.gift(duties[0], nurse)
  } else {
    Exchange.of(duties)
  }

  Proposal { revision, exchange: try exchange }
}

pub fn first_line(verdict: Verdict) -> Text {
  match verdict {
    :allowed(current, _) => "ALLOWED {current}"
    :approved(revision, _) => "APPROVED {revision}"
    :refused(current, _) => "REFUSED {current}"
    :stale(current) => "STALE {current}"
  }
}

// ## A ward so small that requests often recur

// Any nurse could work any of these shifts.
pub fn tiny_ward() -> Roster {
  small_ward([
    day_shift("x", 24, 32, ["a"]),
    day_shift("y", 48, 56, ["b"]),
    day_shift("z", 72, 80, ["c"]),
  ])
}

// The tiny ward, with anyone on each shift. Some shifts may be gone, or be a week later.
pub fn any_tiny_ward(edit rng: random.Rng) -> Roster {
  var shifts = List<Shift>()
  for at, shift in tiny_ward().shifts {
    if rng.below(8) == 0 { continue }
    start = 24 * (at + 1) + if rng.below(8) == 0 { 168 } else { 0 }
    staff = tiny_ward().nurses.keys().filter(_ => rng.below(2) == 0)
    shifts.push(day_shift(shift.name(), start, start + 8, staff))
  }

  Roster(tiny_ward().rules, tiny_ward().nurses, shifts.sorted_by(shift => shift.period.start))
}

// Hands over one to three of the shifts, in any order, from and to anyone, at a nearby revision.
pub fn any_tiny_request(revision: Size, edit rng: random.Rng) -> Request {
  var nurses: List<Name> = ["a", "b", "c"], shifts: List<Name> = ["x", "y", "z"]
  rng.shuffle(edit nurses)
  rng.shuffle(edit shifts)
  duties = List.filled_by(3, i => Duty { nurse: nurses[i], shift: shifts[i] })
  request_for(duties, 1 + rng.below(3), max(revision + 2 - rng.below(6), 0))
}
