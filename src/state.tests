import random
import ./explain { explain_loss }
import ./fixtures {
  coming_days, day_shift, exchange_of, last_night, limited_rules, morning, night_shift, published,
  small_ward, ward, ward_with,
}
import ./model { History, Request }
import ./replies
import ./rest { Period }
import ./roster { Shift }
import ./roster_file
import ./trials {
  any_tiny_request, any_tiny_ward, first_line, proposal_of, request_for, tiny_ward, Trial,
}

const two_way = "ann mon-early cat thu-early"

fn State.request(edit self, revision: Size, text: Str) -> Verdict {
  @submit(Proposal { revision, exchange: exchange_of(text) }, Moment.epoch())
}

test "a repeat is approved again and changes nothing, even once its shifts have started" {
  var state = published()
  expect state.request(1, two_way) == :approved(2, [])
  swapped = copy state.roster

  repeat = Proposal { revision: 1, exchange: exchange_of(two_way) }
  expect state.submit(repeat, each(Moment.epoch(), ward().shifts[6].period.end)) == :approved(2, [])
  expect state.revision == 2 and state.roster == swapped and swapped != ward()
}

// The warnings that `two_way` gets once both of its shifts have gone back.
fn undone_at(revision: Size) -> List<Warning> {
  [
    :on_again(Duty { nurse: "ann", shift: "mon-early" }, revision),
    :no_longer_on(Duty { nurse: "cat", shift: "mon-early" }, revision),
    :on_again(Duty { nurse: "cat", shift: "thu-early" }, revision),
    :no_longer_on(Duty { nurse: "ann", shift: "thu-early" }, revision),
  ]
}

test "a late copy doesn't redo a swap that has since been undone" {
  var state = published()
  expect state.request(1, two_way) == :approved(2, [])
  if each(true, false) {
    expect state.request(2, "cat mon-early ann thu-early") == :approved(3, [])
  } else {
    expect state.publish(2, ward(), Moment.epoch(), anyway: true) is :published(_)
  }

  expect state.request(1, two_way) == :approved(2, undone_at(3))
  expect state.revision == 3 and state.roster == ward()
}

test "a repeat may start from any of its nurses, but must make the same handovers" {
  var state = published()
  expect state.request(1, "ann mon-early cat thu-early gus tue-late") == :approved(2, [])
  expect state.request(1, "cat thu-early gus tue-late ann mon-early") == :approved(2, [])
  expect state.request(1, each("ann mon-early gus tue-late cat thu-early", two_way)) == :stale(2)
}

test "a gift isn't a repeat of a swap that it's part of, nor that swap of the gift" {
  requests = ["ann mon-early cat", "ann mon-early eve", two_way]
  made = requests[each(0..3)]
  var state = published()
  expect state.request(1, made) == :approved(2, [])
  for request in requests {
    expect state.request(1, request) == if request == made { :approved(2, []) } else { :stale(2) }
  }
}

test "a proposal from before the publish, or for a revision still to come, is stale" {
  var state = published()
  expect state.request(each(0, 2), two_way) == :stale(1)
}

test "a repeat names its first copy's revision, and not the one that the swap was made at" {
  var state = published()
  expect state.request(1, "fay wed-early eve") == :approved(2, [])
  expect state.request(1, two_way) == :approved(3, [])
  checked = Proposal { revision: 2, exchange: exchange_of(two_way) }
  expect state.judge(checked, Moment.epoch()) == :stale(3)

  expect state.request(1, "cat mon-early ann thu-early") == :approved(4, [])
  expect state.request(2, two_way) == :approved(5, [])
  expect state.publish(5, ward(), Moment.epoch(), anyway: true) is :published(_)
  expect state.request(1, two_way) == :approved(3, undone_at(6))
  expect state.request(2, two_way) == :approved(5, undone_at(6))
  expect state.request(each(3, 4, 5), two_way) == :stale(6)
}

test "a request for an earlier revision is refused for a started shift or an unknown taker" {
  var state = published()
  expect state.request(1, "fay wed-early eve") == :approved(2, [])
  expect state.request(1, "ann mon-early zed") == :refused(2, [:unknown_nurse("zed")])

  late = Proposal { revision: 1, exchange: exchange_of(two_way) }
  expect state.submit(late, ward().shifts[0].period.start) == :refused(2, [:started("mon-early")])
}

test "data that was saved without the named revisions shows its publishes and its repeats" {
  var state = published()
  expect state.request(1, "fay wed-early eve") == :approved(2, [])
  expect state.publish(2, copy state.roster, Moment.epoch()) == :published([])
  expect state.request(3, "ann mon-early cat") == :approved(4, [])
  expect state.request(4, "cat mon-early ann") == :approved(5, [])
  state.named_revisions.clear()

  expect state.request(1, "fay wed-early eve") == :approved(2, [])
  expect state.request(3, "ann mon-early cat") == :approved(4, undone_at(5)[..2])
  expect state.request(each(1, 2), two_way) == :stale(5)
  expect state.request(3, two_way) == :approved(6, [])
}

test "a roster from before a swap can't be published over it" {
  var state = published()
  expect state.request(1, two_way) == :approved(2, [])
  expect state.publish(1, ward(), Moment.epoch(), anyway: each(false, true)) == :stale
}

// The lines that publishing this roster would be refused with.
fn State.objections(self, next: Roster, now: Moment = Moment.epoch()) -> List<Text> {
  var state = copy self
  :refused(losses) = state.publish(@revision, next, now) else return []
  losses.map(loss => explain_loss(loss))
}

test "a lost swap gives the latest revision that handed the shift to its present nurse" {
  var state = published()
  expect state.request(1, two_way) == :approved(2, [])
  expect state.request(2, "cat mon-early ann thu-early") == :approved(3, [])
  expect state.request(3, two_way) == :approved(4, [])
  expect state.objections(ward_with([("mon-early", ["dev"]), ("thu-early", [])])) == [
    "loses swap: cat was given mon-early at revision 4",
    "loses swap: ann was given thu-early at revision 4",
  ]
}

test "a swapped duty needs its shift's name and start, and its nurse on the ward" {
  var state = published()
  expect state.request(1, two_way) == :approved(2, [])
  file = roster_file.encode(roster_file.Draft { revision: 2, roster: state.roster })
  (text, replacement, is_lost) = each(
    ("mon-early", "monday", true),
    ("01T07:00", "01T07:01", true),
    ("cat", "kit", true),
    ("01T15:00", "01T16:00", false),
    ("dev", "dee", false),
  )
  lines = state.objections(roster_file.decode(file.replace(text, replacement)).roster)
  expect lines == if is_lost { ["loses swap: cat was given mon-early at revision 2"] } else { [] }
}

test "a night that a file adds makes the earlier nights of its run recent" {
  earlier = night_shift("earlier", -59, -49, ["ann"])
  state = published(small_ward(coming_days + [earlier]))
  expect state.objections(small_ward(coming_days), morning) == []
  expect state.objections(small_ward(coming_days + [last_night]), morning)
    == ["loses rest: ann worked earlier"]
}

test "a shift can stand in for a day at the same times, but not for a second night" {
  var first = copy last_night
  first.period.is_night = each(false, true)
  twin = Shift { ..first, period: Period { ..first.period, shift: "twin" } }
  expect published(small_ward([first, twin])).objections(small_ward([first]), morning)
    == if first.period.is_night { ["loses rest: ann worked twin"] } else { [] }
}

test "a duty is recent for 168 hours from its start, if the file has a limit on hours" {
  shifts = coming_days + [day_shift("old", -168, -156, ["ann"])]
  state = published(small_ward(shifts))
  limited = small_ward(coming_days, limited_rules)
  expect state.objections(limited, morning - 1us) == ["loses rest: ann worked old"]
  expect state.objections(limited, morning) == []
  expect published(small_ward(shifts, limited_rules))
      .objections(small_ward(coming_days), morning - 1us)
    == []
}

test "a shift can't stand in for a day at the same times while both add to a nurse's hours" {
  first = day_shift("first", -100, -92, ["ann"])
  state = published(small_ward([first, day_shift("twin", -100, -92, ["ann"])]))
  expect state.objections(small_ward([first], limited_rules), morning)
    == ["loses rest: ann worked twin"]

  // A week on, they're still recent by this rest, for which one is as good as two.
  long_rest = Rules { ..limited_rules, rest_after_nights_hours: 744 }
  expect state.objections(small_ward([first], long_rest), morning + 168h) == []
}

fn random_rules(edit rng: random.Rng, has_limit: Bool) -> Rules {
  Rules {
    min_rest_hours: [0, 11, 60][rng.below(3)],
    max_nights_in_a_row: 1 + rng.below(5),
    rest_after_nights_hours: 24 + 11 * rng.below(3),
    max_hours_in_7_days: if has_limit { 8 + rng.below(40) } else { none },
  }
}

test "no file that's published lets a swap through that its dropped shifts would have stopped" {
  has_limit = each(false, true)
  spacing = if has_limit { 60 } else { 24 }
  var rng = random.new(3), harmless_count = 0
  for _ in 0..4_000 {
    rules = random_rules(edit rng, has_limit)
    soon = 1 + rng.below(24)
    var file: List<Shift> = [
      day_shift("today", soon, soon + 8, ["bob"]),
      night_shift("tonight", soon, soon + 8, ["cat"]),
      day_shift("later", 200, 208, ["ann"]),
    ]

    // Each of Ann's past shifts is kept, dropped or added, or was listed twice and now isn't.
    var current = copy file, dropped = List<Shift>()
    for day in 0..5 {
      start = -spacing * day - rng.below(spacing)
      end = start + [1, 10, 10, 60][rng.below(4)]
      var shift = night_shift("past{day}", start, end, ["ann"])
      shift.period.is_night = rng.below(5) > 0
      fate = rng.below(6)
      if fate > 0 { current.push(shift) }
      if fate == 1 or fate == 2 { dropped.push(shift) } else { file.push(shift) }
      if fate == 3 {
        shift.period.shift = "twin{day}"
        current.push(shift)
        dropped.push(shift)
      }
    }

    next = small_ward(file, rules)
    if not published(small_ward(current)).objections(next, morning).is_empty() { continue }
    for swap in ["ann later bob today", "ann later cat tonight"] {
      duties = exchange_of(swap).duties
      if model.is_allowed(next, duties, morning) {
        expect model.is_allowed(small_ward(file + dropped, rules), duties, morning)
        if not dropped.is_empty() { harmless_count += 1 }
      }
    }
  }

  expect harmless_count > 100
}

test "no series of files lets a swap through that a shift which any of them listed would stop" {
  has_limit = each(false, true)
  var rng = random.new(10), return_count = 0
  for _ in 0..2_000 {
    rules = random_rules(edit rng, has_limit)
    past = List.filled_by(1 + rng.below(3), day => {
      start = -10 - rng.below(300)
      var shift = night_shift("past{day}", start, start + 10, ["ann"])
      shift.period.is_night = rng.below(2) == 0
      shift
    })

    // Ann is on the ward only while she has a shift. Each file may drop any of hers.
    var state = published(small_ward(coming_days + past, rules)), has_left = false
    for _ in 0..3 {
      shifts = state.roster.shifts.filter(shift => shift.name() == "today" or rng.below(2) == 0)
      _ = state.publish(state.revision, small_ward(shifts, rules), morning)
      if not state.roster.nurses.has("ann") { has_left = true }
    }

    remembered = state.roster.shifts.filter(shift => past.has(shift))
    expect state.publish(state.revision, small_ward(coming_days + remembered, rules), morning)
      == :published([])
    swap = Proposal { revision: state.revision, exchange: exchange_of("ann later bob today") }
    if state.submit(swap, morning) is :approved(_, _) {
      expect model.is_allowed(small_ward(coming_days + past, rules), swap.exchange.duties, morning)
      if has_left { return_count += 1 }
    }
  }

  expect return_count > 20
}

// Drops, renames, moves and restaffs some shifts, changes the rules, and may lose a nurse.
fn edited(roster: Roster, edit rng: random.Rng) -> Roster {
  var nurses = copy roster.nurses, shifts = List<Shift>()
  if rng.below(2) == 0 { nurses.swap_remove("a") }
  for shift in roster.shifts {
    var next = copy shift
    match rng.below(12) {
      0 | 1 => continue
      2 => next.period.shift = "new-{shift.name()}"
      3 => next.period = Period { ..shift.period, start: shift.period.start - 1h }
      4 => next.period = Period { ..shift.period, end: shift.period.end + 1h }
      5 => next.period.is_night = not shift.period.is_night
      6 => next.staff = roster.shifts[rng.below(roster.shifts.size)].staff
      else => {}
    }

    shifts.push(Shift { ..next, staff: next.staff.filter(nurse => nurses.has(nurse)) })
  }

  rules = random_rules(edit rng, has_limit: roster.rules.max_hours_in_7_days is not none)
  Roster(rules, nurses, shifts.sorted_by(shift => shift.period.start))
}

test "on random wards, a file is refused for just the duties that the plain model says it loses" {
  is_odd = each(false, true)
  has_limit = each(false, true)
  var rng = random.new(4), all_lines = List<Text>()
  for _ in 0..400 {
    var trial = Trial(model.random_ward(edit rng, is_odd, has_limit))
    for turn in 0..50 {
      var duties = model.all_duties(trial.state.roster)
      rng.shuffle(edit duties)
      request =
        request_for(duties, if turn % 5 == 0 { 1 } else { 2 + rng.below(2) }, trial.state.revision)
      if proposal_of(request) is not none { _ = trial.submit(request, Moment.epoch()) }
    }

    Trial { state, history } = trial
    now = Moment.epoch() + rng.below(if has_limit { 420 } else { 180 }) * 1h
    file = edited(state.roster, edit rng)
    lines = state.objections(file, now)
    expect lines == model.losses(state.roster, history, file, now)
    all_lines.append(lines)

    exported =
      roster_file.encode(roster_file.Draft { revision: state.revision, roster: state.roster })
    draft = roster_file.decode(exported)
    expect trial.state.publish(draft.revision, draft.roster, now) == :published([])
  }

  for kind in ["loses swap", "loses rest"] {
    expect all_lines.count(line => line.starts_with(kind)) > 100
  }
}

// A new request, a copy of an approved one, or one that would undo or redo it.
fn random_request(roster: Roster, history: History, edit rng: random.Rng) -> Request {
  revision = max(history.revision + 1 - rng.below(8), 0)
  if rng.below(3) == 0 and rng.choice(history.approvals.last_items(3)) is some(approval) {
    earlier = approval.request
    reversed = earlier.duties.reversed()
    match rng.below(3) {
      0 => return Request { ..earlier, duties: reversed }
      1 => return Request { ..earlier, revision }
      else => {
        duties = reversed.map(duty => Duty { nurse: model.moves(earlier)[duty], shift: duty.shift })
        taker = earlier.taker.map(_ => earlier.duties[0].nurse)
        return Request { revision, duties, taker }
      }
    }
  }

  var duties = model.all_duties(roster)
  rng.shuffle(edit duties)
  request_for(duties, 1 + rng.below(3), revision)
}

test "on random wards, a request for any revision gets the plain model's answer" {
  is_odd = each(false, true)
  has_limit = each(false, true)
  var rng = random.new(6), kinds = Map<Text, Int>()
  for _ in 0..100 {
    var trial = Trial(model.random_ward(edit rng, is_odd, has_limit))
    now = Moment.epoch() + rng.below(3) * 8h
    for _ in 0..200 {
      before = copy trial.state.roster
      if rng.below(60) == 0 { expect trial.publish(before, now) == :published([]) }

      request = random_request(before, trial.history, edit rng)
      if proposal_of(request) is none { continue }
      revision = copy trial.history.revision
      expected = model.answer(before, trial.history, request, now)
      answer = first_line(trial.submit(request, now))
      expect answer == expected

      is_made = answer == "APPROVED {revision + 1}"
      if trial.history.published <= request.revision < revision {
        kinds.increment(if is_made { "made" } else { answer.cut(' ').0 })
      }

      after = trial.state.roster
      if is_made {
        for given, nurse in model.moves(request) {
          shift = after.shift(given.shift) else panic("the shift was handed over")
          expect shift.staff.has(nurse) and model.can_fill(after, shift.roles, shift.staff)
          expect model.is_rested(after, Duty { nurse, shift: given.shift })
        }
      }

      expect trial.state.revision == trial.history.revision and (after != before) == is_made
    }
  }

  for kind in ["made", "APPROVED", "REFUSED", "STALE"] { expect kinds[kind] > 50 }
}

test "once a request is told no, no copy of it changes the roster, and no other is held back" {
  var rng = random.new(7), held_sizes = Map<Int, Int>()
  for _ in 0..60 {
    var trial = Trial(tiny_ward())
    for _ in 0..400 {
      if rng.below(50) == 0 {
        expect trial.publish(tiny_ward(), morning, anyway: true) is :published(_)
      }

      // Now and then the clock is ahead, and shows that some shifts have started.
      now = if rng.below(8) == 0 { morning + 50h } else { morning }
      revision = copy trial.history.revision
      request = any_tiny_request(revision, edit rng)
      before = copy trial.state.roster
      was_told_no = trial.history.was_told_no(request)
      expected = model.answer(before, trial.history, request, now)
      expect first_line(trial.submit(request, now)) == expected
      if was_told_no {
        expect trial.state.roster == before and trial.state.revision == revision
        if expected != model.answer(before, History { ..trial.history, noes: [] }, request, now) {
          held_sizes.increment(request.duties.size)
        }
      }
    }
  }

  for size in 1..=3 { expect held_sizes[size] > 20 }
}

test "every yes warns of just what's no longer true of its moves, whatever has happened since" {
  var rng = random.new(8), warning_counts = Map<Int, Int>()
  for _ in 0..60 {
    var state = published(tiny_ward()), approved = List<Request>()
    for _ in 0..400 {
      if rng.below(40) == 0 {
        next = any_tiny_ward(edit rng)
        expect state.publish(state.revision, next, morning, anyway: true) is :published(_)
      }

      var request = any_tiny_request(state.revision, edit rng)
      if rng.below(4) == 0 and rng.choice(approved) is some(earlier) {
        request = Request { ..earlier, duties: earlier.duties[1..] + earlier.duties[..1] }
      }

      proposal = proposal_of(request) else panic("the request is malformed")
      verdict = state.submit(proposal, morning)
      reply = replies.verdict(verdict, proposal.exchange)
      if not reply.starts_with("APPROVED") { continue }

      expected = model.warnings(state.roster, state.revision, request)
      expect reply.lines()[1 + request.duties.size..].join("\n") == expected.join("\n")
      approved.push(request)
      warning_counts.increment(expected.size)
    }
  }

  for count in 0..=6 { expect warning_counts[count] > 5 }
}

test "through any swaps and files, nobody is put back unwarned on a coming shift they gave away" {
  var rng = random.new(9), put_back_count = 0, published_count = 0
  for _ in 0..60 {
    var trial = Trial(tiny_ward())
    for _ in 0..100 {
      for _ in 0..4 {
        request = Request { ..any_tiny_request(0, edit rng), revision: trial.state.revision }
        _ = trial.submit(request, morning)
      }

      Trial { state, history } = trial
      file = any_tiny_ward(edit rng)
      now = morning + rng.below(4) * 24h
      lines = state.objections(file, now)
      puts_back = history.approvals.flat_map(approval => approval.request.duties).any(given => {
        state.roster.shift(given.shift) is some(was)
          and file.shift(given.shift) is some(next)
          and now < was.period.start == next.period.start
          and next.staff.has(given.nurse)
          and not was.staff.has(given.nurse)
      })

      expect lines.any(line => line.contains(" gave away ")) == puts_back
      expect lines == model.losses(state.roster, history, file, now)
      if puts_back { put_back_count += 1 }
      if trial.publish(file, now, anyway: rng.below(8) == 0) is :published(_) {
        published_count += 1
      }
    }
  }

  expect put_back_count > 100 and published_count > 100
}

fn breaks_a_rule(make_edit: fn(edit State)) -> Bool {
  var before = published()
  _ = before.request(1, two_way)
  _ = before.request(3, two_way)
  var after = copy before, tx = saved_state.fake_tx("", Moment.epoch())
  make_edit(edit after)
  saved_state.run_rules(before, after, edit tx)
  tx.broken_rule is not none
}

test "the store refuses a change that reuses a revision, or forgets an approval or a no" {
  expect breaks_a_rule(state => { state.roster = ward() })
  expect breaks_a_rule(state => { state.revision = 1 })
  expect breaks_a_rule(state => state.approvals.remove(1))
  expect breaks_a_rule(state => state.named_revisions.put(1, 0))
  expect breaks_a_rule(state => state.noes.remove((3, exchange_of(two_way).ring())))
  expect not breaks_a_rule(state => { _ = state.publish(2, ward(), Moment.epoch(), anyway: true) })
}
