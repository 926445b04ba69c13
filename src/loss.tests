// The losses are found through `State.publish`, which gives them the history of its swaps.
import random
import ./explain { explain_loss }
import ./fixtures {
  coming_days, day_shift, exchange_of, last_night, limited_rules, morning, night_shift, published,
  small_ward, ward_with,
}
import ./model { Request }
import ./roster { Shift }
import ./roster_file
import ./state { Proposal, State }
import ./trials { any_tiny_request, any_tiny_ward, proposal_of, request_for, tiny_ward, Trial }

const two_way = "ann mon-early cat thu-early"

// The lines that publishing this roster would be refused with.
fn State.objections(self, next: Roster, now: Moment = Moment.epoch()) -> List<Text> {
  var state = copy self
  :refused(losses) = state.publish(@revision, next, now) else return []
  losses.map(loss => explain_loss(loss))
}

// The sample ward, once each of these swaps has been made in turn.
fn after_swaps(swaps: [Str]) -> State {
  var state = published()
  for at, swap in swaps {
    proposal = Proposal { revision: at + 1, exchange: exchange_of(swap) }
    expect state.submit(proposal, Moment.epoch()) == :approved(at + 2, [])
  }

  state
}

test "a lost swap gives the latest revision that handed the shift to its present nurse" {
  state = after_swaps([two_way, "cat mon-early ann thu-early", two_way])
  expect state.objections(ward_with([("mon-early", ["dev"]), ("thu-early", [])])) == [
    "loses swap: cat was given mon-early at revision 4",
    "loses swap: ann was given thu-early at revision 4",
  ]
}

test "a swapped duty needs its shift's name and start, and its nurse on the ward" {
  state = after_swaps([two_way])
  file = roster_file.encode(roster_file.Draft { revision: 2, roster: state.roster })
  (text, replacement, is_lost) = each(
    ("mon-early", "monday", true),
    ("01T07:00", "01T07:01", true),
    ("cat", "kit", true),
    ("01T15:00", "01T16:00", false),
    ("dev", "dee", false),
  )
  lines = state.objections(roster_file.decode(file.replace(text, replacement)).roster)
  expect lines == if is_lost { ["loses swap: cat was given mon-early at revision 2"] } else { [] }
}

test "a night that a file adds makes the earlier nights of its run recent" {
  earlier = night_shift("earlier", -59, -49, ["ann"])
  state = published(small_ward(coming_days + [earlier]))
  expect state.objections(small_ward(coming_days), morning) == []
  expect state.objections(small_ward(coming_days + [last_night]), morning)
    == ["loses rest: ann worked earlier"]
}

test "a shift can stand in for a day at the same times, but not for a second night" {
  var first = copy last_night
  first.period.is_night = each(false, true)
  twin = Shift { ..first, period: Period { ..first.period, shift: "twin" } }
  expect published(small_ward([first, twin])).objections(small_ward([first]), morning)
    == if first.period.is_night { ["loses rest: ann worked twin"] } else { [] }
}

test "a duty is recent for 168 hours from its start, if the file has a limit on hours" {
  shifts = coming_days + [day_shift("old", -168, -156, ["ann"])]
  state = published(small_ward(shifts))
  limited = small_ward(coming_days, limited_rules)
  expect state.objections(limited, morning - 1us) == ["loses rest: ann worked old"]
  expect state.objections(limited, morning) == []
  expect published(small_ward(shifts, limited_rules))
      .objections(small_ward(coming_days), morning - 1us)
    == []
}

test "a shift can't stand in for a day at the same times while both add to a nurse's hours" {
  first = day_shift("first", -100, -92, ["ann"])
  state = published(small_ward([first, day_shift("twin", -100, -92, ["ann"])]))
  expect state.objections(small_ward([first], limited_rules), morning)
    == ["loses rest: ann worked twin"]

  // A week on, they're still recent by this rest, for which one is as good as two.
  long_rest = Rules { ..limited_rules, rest_after_nights_hours: 744 }
  expect state.objections(small_ward([first], long_rest), morning + 168h) == []
}

// ## Drawn files

fn random_rules(edit rng: random.Rng, has_limit: Bool) -> Rules {
  Rules {
    min_rest_hours: [0, 11, 60][rng.below(3)],
    max_nights_in_a_row: 1 + rng.below(5),
    rest_after_nights_hours: 24 + 11 * rng.below(3),
    max_hours_in_7_days: if has_limit { 8 + rng.below(40) } else { none },
  }
}

// Drops, renames, moves and restaffs some shifts, changes the rules, and may lose a nurse.
fn edited(roster: Roster, edit rng: random.Rng) -> Roster {
  var nurses = copy roster.nurses, shifts = List<Shift>()
  if rng.below(2) == 0 { nurses.swap_remove("a") }
  for shift in roster.shifts {
    var next = copy shift
    match rng.below(12) {
      0 | 1 => continue
      2 => next.period.shift = "new-{shift.name()}"
      3 => next.period = Period { ..shift.period, start: shift.period.start - 1h }
      4 => next.period = Period { ..shift.period, end: shift.period.end + 1h }
      5 => next.period.is_night = not shift.period.is_night
      6 => next.staff = roster.shifts[rng.below(roster.shifts.size)].staff
      else => {}
    }

    shifts.push(Shift { ..next, staff: next.staff.filter(nurse => nurses.has(nurse)) })
  }

  rules = random_rules(edit rng, has_limit: roster.rules.max_hours_in_7_days is not none)
  Roster(rules, nurses, shifts.sorted_by(shift => shift.period.start))
}

test "no file that's published lets a swap through that its dropped shifts would have stopped" {
  has_limit = each(false, true)
  spacing = if has_limit { 60 } else { 24 }
  var rng = random.new(3), harmless_count = 0
  for _ in 0..4_000 {
    rules = random_rules(edit rng, has_limit)
    soon = 1 + rng.below(24)
    var file: List<Shift> = [
      day_shift("today", soon, soon + 8, ["bob"]),
      night_shift("tonight", soon, soon + 8, ["cat"]),
      day_shift("later", 200, 208, ["ann"]),
    ]

    // Each of Ann's past shifts is kept, dropped or added, or was listed twice and now isn't.
    var current = copy file, dropped = List<Shift>()
    for day in 0..5 {
      start = -spacing * day - rng.below(spacing)
      end = start + [1, 10, 10, 60][rng.below(4)]
      var shift = night_shift("past{day}", start, end, ["ann"])
      shift.period.is_night = rng.below(5) > 0
      fate = rng.below(6)
      if fate > 0 { current.push(shift) }
      if fate == 1 or fate == 2 { dropped.push(shift) } else { file.push(shift) }
      if fate == 3 {
        shift.period.shift = "twin{day}"
        current.push(shift)
        dropped.push(shift)
      }
    }

    next = small_ward(file, rules)
    if not published(small_ward(current)).objections(next, morning).is_empty() { continue }
    for swap in ["ann later bob today", "ann later cat tonight"] {
      duties = exchange_of(swap).duties
      if model.is_allowed(next, duties, morning) {
        expect model.is_allowed(small_ward(file + dropped, rules), duties, morning)
        if not dropped.is_empty() { harmless_count += 1 }
      }
    }
  }

  expect harmless_count > 100
}

test "no series of files lets a swap through that a shift which any of them listed would stop" {
  has_limit = each(false, true)
  var rng = random.new(10), return_count = 0
  for _ in 0..2_000 {
    rules = random_rules(edit rng, has_limit)
    past = List.filled_by(1 + rng.below(3), day => {
      start = -10 - rng.below(300)
      var shift = night_shift("past{day}", start, start + 10, ["ann"])
      shift.period.is_night = rng.below(2) == 0
      shift
    })

    // Ann is on the ward only while she has a shift. Each file may drop any of hers.
    var state = published(small_ward(coming_days + past, rules)), has_left = false
    for _ in 0..3 {
      shifts = state.roster.shifts.filter(shift => shift.name() == "today" or rng.below(2) == 0)
      _ = state.publish(state.revision, small_ward(shifts, rules), morning)
      if not state.roster.nurses.has("ann") { has_left = true }
    }

    remembered = state.roster.shifts.filter(shift => past.has(shift))
    expect state.publish(state.revision, small_ward(coming_days + remembered, rules), morning)
      == :published([])
    swap = Proposal { revision: state.revision, exchange: exchange_of("ann later bob today") }
    if state.submit(swap, morning) is :approved(_, _) {
      expect model.is_allowed(small_ward(coming_days + past, rules), swap.exchange.duties, morning)
      if has_left { return_count += 1 }
    }
  }

  expect return_count > 20
}

test "on random wards, a file is refused for just the duties that the plain model says it loses" {
  is_odd = each(false, true)
  has_limit = each(false, true)
  var rng = random.new(4), all_lines = List<Text>()
  for _ in 0..400 {
    var trial = Trial(model.random_ward(edit rng, is_odd, has_limit))
    for turn in 0..50 {
      var duties = model.all_duties(trial.state.roster)
      rng.shuffle(edit duties)
      request =
        request_for(duties, if turn % 5 == 0 { 1 } else { 2 + rng.below(2) }, trial.state.revision)
      if proposal_of(request) is not none { _ = trial.submit(request, Moment.epoch()) }
    }

    Trial { state, history } = trial
    now = Moment.epoch() + rng.below(if has_limit { 420 } else { 180 }) * 1h
    file = edited(state.roster, edit rng)
    lines = state.objections(file, now)
    expect lines == model.losses(state.roster, history, file, now)
    all_lines.append(lines)

    exported =
      roster_file.encode(roster_file.Draft { revision: state.revision, roster: state.roster })
    draft = roster_file.decode(exported)
    expect trial.state.publish(draft.revision, draft.roster, now) == :published([])
  }

  for kind in ["loses swap", "loses rest"] {
    expect all_lines.count(line => line.starts_with(kind)) > 100
  }
}

test "through any swaps and files, nobody is put back unwarned on a coming shift they gave away" {
  var rng = random.new(9), put_back_count = 0, published_count = 0
  for _ in 0..60 {
    var trial = Trial(tiny_ward())
    for _ in 0..100 {
      for _ in 0..4 {
        request = Request { ..any_tiny_request(0, edit rng), revision: trial.state.revision }
        _ = trial.submit(request, morning)
      }

      Trial { state, history } = trial
      file = any_tiny_ward(edit rng)
      now = morning + rng.below(4) * 24h
      lines = state.objections(file, now)
      puts_back = history.approvals.flat_map(approval => approval.request.duties).any(given => {
        state.roster.shift(given.shift) is some(was)
          and file.shift(given.shift) is some(next)
          and now < was.period.start == next.period.start
          and next.staff.has(given.nurse)
          and not was.staff.has(given.nurse)
      })

      expect lines.any(line => line.contains(" gave away ")) == puts_back
      expect lines == model.losses(state.roster, history, file, now)
      if puts_back { put_back_count += 1 }
      if trial.publish(file, now, anyway: rng.below(8) == 0) is :published(_) {
        published_count += 1
      }
    }
  }

  expect put_back_count > 100 and published_count > 100
}
