// A slow, plain version of the rules, which calls none of the real code's, and wards to try it on.
import random
import ./cover { Skills }
import ./names { Name }
import ./rest { Period, Rules }
import ./roster { Duty, Roster, Shift }

// Six days of shifts, some of which overlap. The roster may well break its own rules. In an odd
// ward, shifts also start together, lie inside one another, and are nights at any time of day.
// With a limit on hours, they're spread over more than a week.
pub fn random_ward(edit rng: random.Rng, is_odd: Bool, has_limit: Bool) -> Roster {
  rules = Rules {
    min_rest_hours: 4 * rng.below(4),
    max_nights_in_a_row: 1 + rng.below(3),
    rest_after_nights_hours: 24 + 8 * rng.below(4),
    max_hours_in_7_days: if has_limit { 16 + rng.below(20) } else { none },
  }

  spacing = if has_limit { 14h } else { 8h }
  var skills = Skills(), shifts = List<Shift>()
  var nurses: List<Name> = ["h", "g", "f", "e", "d", "c", "b", "a", "i", "j", "k", "l"]
  for nurse in nurses { skills[nurse] = random_skills(edit rng, 3) }

  for slot in 0..18 {
    var start = Moment.epoch() + slot * spacing, length = 8h + rng.below(2) * 1h
    var is_night = slot % 3 == 2
    if is_odd {
      if shifts.last() is some(last) and rng.below(4) == 0 { start = last.period.start }
      length = [1h, 4h, 8h, 32h][rng.below(4)]
      is_night = rng.below(2) == 0
    }

    rng.shuffle(edit nurses)
    size = 1 + rng.below(3)
    role_count = size - rng.below(2)
    shifts.push(Shift {
      period: Period { shift: "s{slot}", start, end: start + length, is_night },
      roles: random_skills(edit rng, role_count),
      staff: nurses[..size],
    })
  }

  Roster(rules, skills, shifts)
}

fn random_skills(edit rng: random.Rng, count: Int) -> List<Name> {
  var skills = List<Name>()
  for _ in 0..count { skills.push("skill{rng.below(3)}") }
  skills
}

pub fn all_duties(roster: Roster) -> List<Duty> {
  roster.shifts.flat_map(shift => shift.staff.map(nurse => Duty {
    nurse,
    shift: shift.period.shift,
  }))
}

fn position(roster: Roster, duty: Duty) -> Size {
  roster.shifts.find_where(shift => shift.period.shift == duty.shift) else panic("no such shift")
}

pub fn start_of(roster: Roster, duty: Duty) -> Moment {
  roster.shifts[position(roster, duty)].period.start
}

// The duties have to be on the roster. With a taker, there's one duty, which is given away.
pub fn is_allowed(roster: Roster, duties: [Duty], now: Moment, taker: Name? = none) -> Bool {
  var shifts = copy roster.shifts, taken = List<Duty>()
  for i, duty in duties {
    nurse = taker else duties[(i + 1) % duties.size].nurse
    at = position(roster, duty)
    edit shift = shifts[at]
    if shift.period.start <= now or shift.staff.has(nurse) { return false }
    shift.staff.retain(other => other != duty.nurse)
    shift.staff.push(nurse)
    taken.push(Duty { nurse, shift: duty.shift })
  }

  after = Roster(roster.rules, roster.nurses, shifts)
  taken.all(duty => {
    shift = after.shifts[position(after, duty)]
    can_fill(after, shift.roles, shift.staff) and is_rested(after, duty)
  })
}

pub fn can_fill(roster: Roster, roles: [Name], staff: [Name]) -> Bool {
  role = roles.first() else return true
  staff.any(nurse => {
    roster.nurses[nurse].has(role)
      and can_fill(roster, roles[1..], staff.filter(other => other != nurse))
  })
}

// Reads through the nurse's diary in order, looking for a breach that involves this duty.
pub fn is_rested(roster: Roster, duty: Duty) -> Bool {
  recovery = roster.rules.rest_after_nights_hours * 1h
  diary = diary_of(roster, duty.nurse)
  for i, later in diary {
    for earlier in diary[..i] {
      if earlier.shift != duty.shift and later.shift != duty.shift { continue }
      if later.start < earlier.end + roster.rules.min_rest_hours * 1h { return false }
      if earlier.is_night and not later.is_night and later.start < earlier.end + recovery {
        return false
      }
    }
  }

  var run = List<Period>()
  for night in diary.filter(period => period.is_night) {
    if run.all(earlier => night.start >= earlier.end + recovery) { run.clear() }
    run.push(night)
    if run.size > roster.rules.max_nights_in_a_row and run.any(each => each.shift == duty.shift) {
      return false
    }
  }

  limit = roster.rules.max_hours_in_7_days else return true
  heaviest_week(roster, duty) <= limit * 1h
}

pub fn heaviest_week(roster: Roster, duty: Duty) -> Duration {
  diary = diary_of(roster, duty.nurse)
  var heaviest = 0s
  for first in diary {
    week = diary.filter(each => first.start <= each.start and each.start < first.start + 168h)
    var total = 0s
    for each in week { total += each.end - each.start }
    if week.any(each => each.shift == duty.shift) { heaviest = max(heaviest, total) }
  }

  heaviest
}

// A request for a swap or a gift, with the revision that it names.
pub data Request { revision: Size, duties: List<Duty>, taker: Name? }

// A request that was made, and the revision that it brought the roster to.
pub data Approval { request: Request, new_revision: Size }

// All that has happened to a ward, oldest first. `published` is the revision that the latest
// publish gave, and `noes` has the requests that were refused or stale.
pub data History {
  revision: Size,
  published: Size,
  approvals: List<Approval> = [],
  noes: List<Request> = [],
}

pub fn History.record_publish(edit self) {
  @revision += 1
  @published = @revision
}

// The answer is the first line of the request's reply.
pub fn History.record_answer(edit self, request: Request, answer: Str) {
  if answer == "APPROVED {@revision + 1}" {
    @revision += 1
    @approvals.push(Approval { request, new_revision: @revision })
  } else if not answer.starts_with("APPROVED") {
    @noes.push(request)
  }
}

pub fn History.was_told_no(self, request: Request) -> Bool {
  @noes.any(earlier => is_copy(earlier, request))
}

fn is_copy(a: Request, b: Request) -> Bool { a.revision == b.revision and moves(a) == moves(b) }

// The first line of the reply that a request should get.
pub fn answer(roster: Roster, history: History, request: Request, now: Moment) -> Text {
  for approval in history.approvals {
    if is_copy(approval.request, request) { return "APPROVED {approval.new_revision}" }
  }

  are_on = request.duties.all(duty => all_duties(roster).has(duty))
  is_still_open = history.published <= request.revision < history.revision and are_on
  if request.revision != history.revision and not is_still_open {
    "STALE {history.revision}"
  } else if are_on and is_allowed(roster, request.duties, now, request.taker) {
    was_told_no = history.was_told_no(request)
    if was_told_no { "STALE {history.revision}" } else { "APPROVED {history.revision + 1}" }
  } else {
    "REFUSED {history.revision}"
  }
}

// The lines that should follow an approval's moves, when the roster is at this revision.
pub fn warnings(roster: Roster, revision: Size, request: Request) -> List<Text> {
  var lines = List<Text>()
  for given, taker in moves(request) {
    if all_duties(roster).has(given) {
      lines.push("warning {given.nurse} is on {given.shift} again at revision {revision}")
    }

    if not all_duties(roster).has(Duty { nurse: taker, shift: given.shift }) {
      lines.push("warning {taker} is no longer on {given.shift} at revision {revision}")
    }
  }

  lines
}

// Each duty that a request hands over, and who would take it.
pub fn moves(request: Request) -> Map<Duty, Name> {
  var takers = Map<Duty, Name>()
  for i, duty in request.duties {
    takers[duty] = request.taker else request.duties[(i + 1) % request.duties.size].nurse
  }

  takers
}

// The lines that publishing `file` should be refused with.
pub fn losses(roster: Roster, history: History, file: Roster, now: Moment) -> List<Text> {
  var lines = List<Text>()
  added = all_duties(file).filter(duty => {
    not all_duties(roster).has(duty)
      and roster.shifts.any(shift => shift.period.shift == duty.shift)
  })

  for duty in (all_duties(roster) + added).sorted_by(
    each => (start_of(roster, each), each.shift[..], each.nurse[..])
  ) {
    period = roster.shifts[position(roster, duty)].period
    listed = diary_of(file, duty.nurse)
    if added.has(duty) {
      swap = history.approvals.last_where(each => each.request.duties.has(duty)) else continue
      if now < period.start and start_of(file, duty) == period.start {
        lines.push(
          "loses swap: {duty.nurse} gave away {duty.shift} at revision {swap.new_revision}"
        )
      }
    } else if now < period.start {
      swap = history.approvals.last_where(each => hands_over(each.request, duty)) else continue
      if not listed.any(each => each.shift == period.shift and each.start == period.start) {
        lines.push(
          "loses swap: {duty.nurse} was given {duty.shift} at revision {swap.new_revision}"
        )
      }
    } else {
      worked = diary_of(roster, duty.nurse)
      copies = listed.count(each => Period { ..each, shift: period.shift } == period)
      originals = worked.count(each => Period { ..each, shift: period.shift } == period)
      is_this_week = file.rules.max_hours_in_7_days is not none and period.start > now - 168h
      is_lost = copies == 0
        or ((period.is_night or is_this_week) and copies < originals and not listed.has(period))
      if is_lost and (is_this_week or is_recent(period, worked + listed, file.rules, now)) {
        lines.push("loses rest: {duty.nurse} worked {duty.shift}")
      }
    }
  }

  lines
}

fn diary_of(roster: Roster, nurse: Name) -> List<Period> {
  roster.shifts.filter(shift => shift.staff.has(nurse)).map(shift => shift.period)
}

fn hands_over(request: Request, duty: Duty) -> Bool {
  moves(request).any((given, taker) => given.shift == duty.shift and taker == duty.nurse)
}

fn is_recent(period: Period, diary: [Period], rules: Rules, now: Moment) -> Bool {
  recovery = rules.rest_after_nights_hours * 1h
  var run: List<Period> = [period]
  if period.is_night {
    for night in diary
        .filter(each => each.is_night and each.start <= now)
        .sorted_by(each => each.start) {
      if run.any(each => night.start < each.end + recovery) { run.push(night) }
    }
  }

  run.any(each => now - each.end < recovery or now - each.end < rules.min_rest_hours * 1h)
}
