import random
import ./fixtures { exchange_of, morning, published, ward }
import ./model { History, Request }
import ./replies
import ./trials {
  any_tiny_request, any_tiny_ward, first_line, proposal_of, request_for, tiny_ward, Trial,
}

const two_way = "ann mon-early cat thu-early"

fn State.request(edit self, revision: Size, text: Str) -> Verdict {
  @submit(Proposal { revision, exchange: exchange_of(text) }, Moment.epoch())
}

// The warnings that `two_way` gets once both of its shifts have gone back.
fn undone_at(revision: Size) -> List<Warning> {
  [
    :on_again(Duty { nurse: "ann", shift: "mon-early" }, revision),
    :no_longer_on(Duty { nurse: "cat", shift: "mon-early" }, revision),
    :on_again(Duty { nurse: "cat", shift: "thu-early" }, revision),
    :no_longer_on(Duty { nurse: "ann", shift: "thu-early" }, revision),
  ]
}

fn breaks_a_rule(make_edit: fn(edit State)) -> Bool {
  var before = published()
  _ = before.request(1, two_way)
  _ = before.request(3, two_way)
  var after = copy before, tx = saved_state.fake_tx("", Moment.epoch())
  make_edit(edit after)
  saved_state.run_rules(before, after, edit tx)
  tx.broken_rule is not none
}

test "a repeat is approved again and changes nothing, even once its shifts have started" {
  var state = published()
  expect state.request(1, two_way) == :approved(2, [])
  swapped = copy state.roster

  repeat = Proposal { revision: 1, exchange: exchange_of(two_way) }
  expect state.submit(repeat, each(Moment.epoch(), ward().shifts[6].period.end)) == :approved(2, [])
  expect state.revision == 2 and state.roster == swapped and swapped != ward()
}

test "a late copy doesn't redo a swap that has since been undone" {
  var state = published()
  expect state.request(1, two_way) == :approved(2, [])
  if each(true, false) {
    expect state.request(2, "cat mon-early ann thu-early") == :approved(3, [])
  } else {
    expect state.publish(2, ward(), Moment.epoch(), anyway: true) is :published(_)
  }

  expect state.request(1, two_way) == :approved(2, undone_at(3))
  expect state.revision == 3 and state.roster == ward()
}

test "a repeat may start from any of its nurses, but must make the same handovers" {
  var state = published()
  expect state.request(1, "ann mon-early cat thu-early gus tue-late") == :approved(2, [])
  expect state.request(1, "cat thu-early gus tue-late ann mon-early") == :approved(2, [])
  expect state.request(1, each("ann mon-early gus tue-late cat thu-early", two_way)) == :stale(2)
}

test "a gift isn't a repeat of a swap that it's part of, nor that swap of the gift" {
  requests = ["ann mon-early cat", "ann mon-early eve", two_way]
  made = requests[each(0..3)]
  var state = published()
  expect state.request(1, made) == :approved(2, [])
  for request in requests {
    expect state.request(1, request) == if request == made { :approved(2, []) } else { :stale(2) }
  }
}

test "a proposal from before the publish, or for a revision still to come, is stale" {
  var state = published()
  expect state.request(each(0, 2), two_way) == :stale(1)
}

test "a repeat names its first copy's revision, and not the one that the swap was made at" {
  var state = published()
  expect state.request(1, "fay wed-early eve") == :approved(2, [])
  expect state.request(1, two_way) == :approved(3, [])
  checked = Proposal { revision: 2, exchange: exchange_of(two_way) }
  expect state.judge(checked, Moment.epoch()) == :stale(3)

  expect state.request(1, "cat mon-early ann thu-early") == :approved(4, [])
  expect state.request(2, two_way) == :approved(5, [])
  expect state.publish(5, ward(), Moment.epoch(), anyway: true) is :published(_)
  expect state.request(1, two_way) == :approved(3, undone_at(6))
  expect state.request(2, two_way) == :approved(5, undone_at(6))
  expect state.request(each(3, 4, 5), two_way) == :stale(6)
}

test "a request for an earlier revision is refused for a started shift or an unknown taker" {
  var state = published()
  expect state.request(1, "fay wed-early eve") == :approved(2, [])
  expect state.request(1, "ann mon-early zed") == :refused(2, [:unknown_nurse("zed")])

  late = Proposal { revision: 1, exchange: exchange_of(two_way) }
  expect state.submit(late, ward().shifts[0].period.start) == :refused(2, [:started("mon-early")])
}

test "data that was saved without the named revisions shows its publishes and its repeats" {
  var state = published()
  expect state.request(1, "fay wed-early eve") == :approved(2, [])
  expect state.publish(2, copy state.roster, Moment.epoch()) == :published([])
  expect state.request(3, "ann mon-early cat") == :approved(4, [])
  expect state.request(4, "cat mon-early ann") == :approved(5, [])
  state.named_revisions.clear()

  expect state.request(1, "fay wed-early eve") == :approved(2, [])
  expect state.request(3, "ann mon-early cat") == :approved(4, undone_at(5)[..2])
  expect state.request(each(1, 2), two_way) == :stale(5)
  expect state.request(3, two_way) == :approved(6, [])
}

test "a roster from before a swap can't be published over it" {
  var state = published()
  expect state.request(1, two_way) == :approved(2, [])
  expect state.publish(1, ward(), Moment.epoch(), anyway: each(false, true)) == :stale
}

test "the store refuses a change that reuses a revision, or forgets an approval or a no" {
  expect breaks_a_rule(state => { state.roster = ward() })
  expect breaks_a_rule(state => { state.revision = 1 })
  expect breaks_a_rule(state => state.approvals.remove(1))
  expect breaks_a_rule(state => state.named_revisions.put(1, 0))
  expect breaks_a_rule(state => state.noes.remove((3, exchange_of(two_way).ring())))
  expect not breaks_a_rule(state => { _ = state.publish(2, ward(), Moment.epoch(), anyway: true) })
}

// ## Drawn requests

// A new request, a copy of an approved one, or one that would undo or redo it.
fn random_request(roster: Roster, history: History, edit rng: random.Rng) -> Request {
  revision = max(history.revision + 1 - rng.below(8), 0)
  if rng.below(3) == 0 and rng.choice(history.approvals.last_items(3)) is some(approval) {
    earlier = approval.request
    reversed = earlier.duties.reversed()
    match rng.below(3) {
      0 => return Request { ..earlier, duties: reversed }
      1 => return Request { ..earlier, revision }
      else => {
        duties = reversed.map(duty => Duty { nurse: model.moves(earlier)[duty], shift: duty.shift })
        taker = earlier.taker.map(_ => earlier.duties[0].nurse)
        return Request { revision, duties, taker }
      }
    }
  }

  var duties = model.all_duties(roster)
  rng.shuffle(edit duties)
  request_for(duties, 1 + rng.below(3), revision)
}

test "on random wards, a request for any revision gets the plain model's answer" {
  is_odd = each(false, true)
  has_limit = each(false, true)
  var rng = random.new(6), kinds = Map<Text, Int>()
  for _ in 0..100 {
    var trial = Trial(model.random_ward(edit rng, is_odd, has_limit))
    now = Moment.epoch() + rng.below(3) * 8h
    for _ in 0..200 {
      before = copy trial.state.roster
      if rng.below(60) == 0 { expect trial.publish(before, now) == :published([]) }

      request = random_request(before, trial.history, edit rng)
      if proposal_of(request) is none { continue }
      revision = copy trial.history.revision
      expected = model.answer(before, trial.history, request, now)
      answer = first_line(trial.submit(request, now))
      expect answer == expected

      is_made = answer == "APPROVED {revision + 1}"
      if trial.history.published <= request.revision < revision {
        kinds.increment(if is_made { "made" } else { answer.cut(' ').0 })
      }

      after = trial.state.roster
      if is_made {
        for given, nurse in model.moves(request) {
          shift = after.shift(given.shift) else panic("the shift was handed over")
          expect shift.staff.has(nurse) and model.can_fill(after, shift.roles, shift.staff)
          expect model.is_rested(after, Duty { nurse, shift: given.shift })
        }
      }

      expect trial.state.revision == trial.history.revision and (after != before) == is_made
    }
  }

  for kind in ["made", "APPROVED", "REFUSED", "STALE"] { expect kinds[kind] > 50 }
}

test "once a request is told no, no copy of it changes the roster, and no other is held back" {
  var rng = random.new(7), held_sizes = Map<Int, Int>()
  for _ in 0..60 {
    var trial = Trial(tiny_ward())
    for _ in 0..400 {
      if rng.below(50) == 0 {
        expect trial.publish(tiny_ward(), morning, anyway: true) is :published(_)
      }

      // Now and then the clock is ahead, and shows that some shifts have started.
      now = if rng.below(8) == 0 { morning + 50h } else { morning }
      revision = copy trial.history.revision
      request = any_tiny_request(revision, edit rng)
      before = copy trial.state.roster
      was_told_no = trial.history.was_told_no(request)
      expected = model.answer(before, trial.history, request, now)
      expect first_line(trial.submit(request, now)) == expected
      if was_told_no {
        expect trial.state.roster == before and trial.state.revision == revision
        if expected != model.answer(before, History { ..trial.history, noes: [] }, request, now) {
          held_sizes.increment(request.duties.size)
        }
      }
    }
  }

  for size in 1..=3 { expect held_sizes[size] > 20 }
}

test "every yes warns of just what's no longer true of its moves, whatever has happened since" {
  var rng = random.new(8), warning_counts = Map<Int, Int>()
  for _ in 0..60 {
    var state = published(tiny_ward()), approved = List<Request>()
    for _ in 0..400 {
      if rng.below(40) == 0 {
        next = any_tiny_ward(edit rng)
        expect state.publish(state.revision, next, morning, anyway: true) is :published(_)
      }

      var request = any_tiny_request(state.revision, edit rng)
      if rng.below(4) == 0 and rng.choice(approved) is some(earlier) {
        request = Request { ..earlier, duties: earlier.duties[1..] + earlier.duties[..1] }
      }

      proposal = proposal_of(request) else panic("the request is malformed")
      verdict = state.submit(proposal, morning)
      reply = replies.verdict(verdict, proposal.exchange)
      if not reply.starts_with("APPROVED") { continue }

      expected = model.warnings(state.roster, state.revision, request)
      expect reply.lines()[1 + request.duties.size..].join("\n") == expected.join("\n")
      approved.push(request)
      warning_counts.increment(expected.size)
    }
  }

  for count in 0..=6 { expect warning_counts[count] > 5 }
}
