import ./fixtures { exchange_of, ward }

const two_way = "ann mon-early cat thu-early"

fn published() -> State {
  var state = State.new()
  expect state.publish(0, ward())
  state
}

fn State.request(edit self, revision: Size, text: Str) -> Verdict {
  @submit(Proposal { revision, exchange: exchange_of(text) }, Moment.epoch())
}

test "a repeat is approved again and changes nothing, even once its shifts have started" {
  var state = published()
  expect state.request(1, two_way) == :approved(2)
  swapped = copy state.roster

  repeat = Proposal { revision: 1, exchange: exchange_of(two_way) }
  expect state.submit(repeat, each(Moment.epoch(), ward().shifts[6].period.end)) == :approved(2)
  expect state.revision == 2 and state.roster == swapped and swapped != ward()
}

test "a late copy doesn't redo a swap that has since been undone" {
  var state = published()
  expect state.request(1, two_way) == :approved(2)
  if each(true, false) {
    expect state.request(2, "cat mon-early ann thu-early") == :approved(3)
  } else {
    expect state.publish(2, ward())
  }

  expect state.request(1, two_way) == :approved(2)
  expect state.revision == 3 and state.roster == ward()
}

test "a repeat may start from any of its nurses, but must make the same handovers" {
  var state = published()
  expect state.request(1, "ann mon-early cat thu-early gus tue-late") == :approved(2)
  expect state.request(1, "cat thu-early gus tue-late ann mon-early") == :approved(2)
  expect state.request(1, each("ann mon-early gus tue-late cat thu-early", two_way)) == :stale(2)
}

test "a proposal for any other revision is stale" {
  var state = published()
  expect state.request(each(0, 2), two_way) == :stale(1)
}

test "a roster from before a swap can't be published over it" {
  var state = published()
  expect state.request(1, two_way) == :approved(2)
  expect not state.publish(1, ward())
}

fn breaks_a_rule(make_edit: fn(edit State)) -> Bool {
  var before = published()
  _ = before.request(1, two_way)
  var after = copy before, tx = saved_state.fake_tx("", Moment.epoch())
  make_edit(edit after)
  saved_state.run_rules(before, after, edit tx)
  tx.broken_rule is not none
}

test "the store refuses a change that reuses a revision or forgets an approval" {
  expect breaks_a_rule(state => { state.roster = ward() })
  expect breaks_a_rule(state => { state.revision = 1 })
  expect breaks_a_rule(state => state.approvals.remove(1))
  expect not breaks_a_rule(state => { _ = state.publish(2, ward()) })
}
