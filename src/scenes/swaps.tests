// Approving and refusing a swap or a gift.
import server/scenarios { power_loss, start }
import ../fixtures { limited_ward_json, ward }
import ./samples { two_way, two_way_approval, two_way_moves }
import ./steps { send, set_clock, with_server }

with scenarios

test "a swap can be checked and then made, and is approved again after a power loss" {
  with_server(() => {
    expect send("a", two_way.replace("SWAP", "CHECK")) == "ALLOWED 1\n{two_way_moves}"
    expect send("a", "CHECK 2 a x b y") == "STALE 1"
    expect send("a", two_way) == two_way_approval

    power_loss()
    start([])
    expect send("b", two_way) == two_way_approval
    expect send("b", "SWAP 1 ann mon-early bob tue-late") == "STALE 2"
    expect send("b", "SWAP 1 bob tue-late cat wed-early").starts_with("APPROVED 3")
  })
}

test "a refusal explains the obstacle, and lists exchanges that can be sent as they are" {
  with_server(() => {
    expect send("a", "SWAP 1 ann mon-early gus tue-late").lines() == [
      "REFUSED 1",
      "obstacle skills: mon-early needs iv, and nobody on it would be qualified",
      "option gus tue-late ann mon-early bob thu-early",
      "option gus tue-late ann mon-early cat thu-early",
      "option gus tue-late ann mon-early eve thu-early",
    ]
    expect send("a", "SWAP 1 gus tue-late ann mon-early cat thu-early").lines() == [
      "APPROVED 2",
      "move tue-late from gus to ann",
      "move mon-early from ann to cat",
      "move thu-early from cat to gus",
    ]

    // The same duties, passed the other way round, are not what was approved.
    expect send("a", "SWAP 1 ann mon-early gus tue-late cat thu-early") == "STALE 2"
  })
}

test "a gift is refused with a swap's obstacles and no options, and can't be to oneself" {
  with_server(() => {
    expect send("a", "GIVE 1 ann mon-early gus")
      == "REFUSED 1\nobstacle skills: mon-early needs iv, and nobody on it would be qualified"
    expect send("a", "GIVE 1 ann mon-early dev")
      == "REFUSED 1\nobstacle already-working: dev is already on mon-early"
    expect send("a", "GIVE 1 ann mon-early zed")
      == "REFUSED 1\nobstacle unknown: there's no nurse called zed"
    expect send("a", "GIVE 1 ann mon-early ann").starts_with("BAD ")
    expect send("a", "SWAP 1 ann mon-early cat").starts_with("BAD ")
  })
}

test "a nurse who is over the limit is warned of and isn't suggested, but can give a shift away" {
  warnings = ["thu-early", "fri-night", "sat-night"].map(shift => {
    "hours: eve would work 29h in 7 days with {shift}, and may work 28h"
  })

  with_server(limited_ward_json("28"), warnings, () => {
    expect send("a", "CHECK 1 ann mon-early gus tue-late").lines()[2..] == [
      "option gus tue-late ann mon-early bob thu-early",
      "option gus tue-late ann mon-early cat thu-early",
    ]
    expect send("a", "GIVE 1 eve thu-early gus").starts_with("APPROVED 2")
  })
}

test "once a shift starts, the running server won't swap it or list it" {
  with_server(() => {
    monday = ward().shifts[0].period.start
    set_clock(monday - 10s)
    expect send("a", two_way.replace("SWAP", "CHECK")) == "ALLOWED 1\n{two_way_moves}"
    expect send("a", "SHIFTS ann").contains("mon-early")

    set_clock(monday)
    expect send("a", two_way.replace("SWAP", each("SWAP", "CHECK")))
      == "REFUSED 1\nobstacle started: mon-early has already started"
    expect send("a", "SHIFTS ann") == "OK 1"
  })
}
