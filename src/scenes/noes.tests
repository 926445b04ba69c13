// Copies of a request that was refused or stale.
import server/scenarios { kill, power_loss, start }
import ./samples { clearing_gift, night_gift, night_refusal, two_way_moves, wednesday_gift }
import ./steps { send, with_server }

with scenarios

test "a refused gift isn't made by a copy, once its way is clear and the server has crashed" {
  with_server(() => {
    for _ in 0..2 { expect send("a", night_gift) == night_refusal }
    expect send("b", clearing_gift).starts_with("APPROVED 2")

    if each(true, false) { kill() } else { power_loss() }
    start([])
    expect send("c", night_gift) == "STALE 2"
    expect send("c", "STAFF sun-night").contains("nurse fay")
    expect send("c", "GIVE 2 fay sun-night eve").starts_with("APPROVED 3")
  })
}

test "a copy of a refused swap doesn't undo the corrected one, whoever is named first" {
  with_server(() => {
    mistake = "SWAP 1 ann tue-late bob mon-early"
    expect send("a", mistake).starts_with("REFUSED 1")
    expect send("b", "SWAP 1 ann mon-early bob tue-late").starts_with("APPROVED 2")

    expect send("a", mistake) == "STALE 2"
    expect send("c", "SWAP 1 bob mon-early ann tue-late") == "STALE 2"
    expect send("c", "CHECK 1 ann tue-late bob mon-early") == "STALE 2"
    expect send("c", "SWAP 2 ann tue-late bob mon-early").starts_with("APPROVED 3")
  })
}

test "a copy of a stale swap isn't made once its givers are back on their shifts" {
  with_server(() => {
    late = "SWAP 2 ann mon-early bob tue-late"
    expect send("a", wednesday_gift).starts_with("APPROVED 2")
    expect send("a", "SWAP 1 ann mon-early bob tue-late").starts_with("APPROVED 3")
    expect send("b", late) == "STALE 3"
    expect send("a", "SWAP 3 bob mon-early ann tue-late").starts_with("APPROVED 4")

    expect send("b", late) == "STALE 4"
    expect send("b", "STAFF mon-early").contains("nurse ann")
  })
}

test "a no for a future revision stands once that's reached, unless it was to a CHECK" {
  with_server(() => {
    expect send("a", "GIVE 2 ann mon-early cat") == "STALE 1"
    expect send("a", "CHECK 2 ann mon-early bob tue-late") == "STALE 1"
    expect send("b", wednesday_gift).starts_with("APPROVED 2")

    expect send("a", "GIVE 2 ann mon-early cat") == "STALE 2"
    expect send("a", "SWAP 2 ann mon-early bob tue-late").starts_with("APPROVED 3")
  })
}

test "a no to a gift doesn't bind a swap that has the same handover" {
  with_server(() => {
    expect send("a", "GIVE 2 ann mon-early cat") == "STALE 1"
    expect send("b", wednesday_gift).starts_with("APPROVED 2")
    expect send("a", "SWAP 2 ann mon-early cat thu-early") == "APPROVED 3\n{two_way_moves}"
  })
}
