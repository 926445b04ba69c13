// Requests that name a revision other than the current one.
import server/scenarios { send_sigterm, start }
import ../fixtures { limited_ward_json }
import ./samples { gift, later_refusal, wednesday_gift }
import ./steps { send, with_server }

with scenarios

test "a swap can be checked and made at a revision from before someone else's gift" {
  with_server(() => {
    lines = "move mon-early from ann to bob\nmove tue-late from bob to ann"
    expect send("a", wednesday_gift).starts_with("APPROVED 2")
    expect send("b", "CHECK 1 ann mon-early bob tue-late") == "ALLOWED 2\n{lines}"
    expect send("b", "SWAP 1 ann mon-early bob tue-late") == "APPROVED 3\n{lines}"
    expect send("b", "{each("SWAP", "CHECK")} 1 ann mon-early bob tue-late")
      == "APPROVED 3\n{lines}"
  })
}

test "an earlier revision will do after a restart, and after a change to the same shift" {
  with_server(() => {
    expect send("a", "GIVE 1 dev mon-early cat").starts_with("APPROVED 2")
    expect send("a", wednesday_gift).starts_with("APPROVED 3")
    send_sigterm()
    start([])
    expect send("b", "GIVE 1 ann mon-early bob").starts_with("APPROVED 4")
    expect send("b", "STAFF mon-early").lines()[2..] == ["nurse bob as iv", "nurse cat as charge"]
  })
}

test "a request is stale if a giver isn't on their shift, or its revision is too old or too new" {
  with_server(() => {
    expect send("a", gift).starts_with("APPROVED 2")
    for request in [
      "GIVE 1 ann mon-early eve",
      "CHECK 1 ann mon-early bob tue-late",
      "SWAP 1 bob tue-late ann mon-early",
      "SWAP 1 gus tue-late eve thu-early ann mon-early",
      "GIVE 1 zed mon-early eve",
      "GIVE 1 fay xmas eve",
      "GIVE 0 fay wed-early eve",
      "GIVE 3 fay wed-early eve",
    ] {
      expect send("b", request) == "STALE 2"
    }
  })
}

test "the hours that a nurse has taken since a request's revision count against it" {
  with_server(limited_ward_json("37"), () => {
    expect send("a", wednesday_gift).starts_with("APPROVED 2")
    expect send("b", "GIVE 1 ann mon-early eve")
      == "REFUSED 2\nobstacle hours: eve would work 45h in 7 days with mon-early, and may work 37h"
  })
}

test "a refusal at an earlier revision gives the current one, and the current roster's options" {
  with_server(() => {
    expect send("a", "GIVE 1 cat thu-early fay").starts_with("APPROVED 2")
    expect send("b", "{each("SWAP", "CHECK")} 1 ann mon-early gus tue-late").lines()
      == later_refusal
    expect send("b", "SWAP 2 gus tue-late ann mon-early fay thu-early").starts_with("APPROVED 3")
  })
}
