// These tests run the real main on a simulated network, disk and clock.
import server/scenarios {
  checkpoint, kill, power_loss, run_command, send_sigterm, set_disk_fault, start, udp_listen_at,
  wait, write_bytes,
}
import ./fixtures { limited_ward_json, ward, ward_json }
import ./scenes/samples {
  clearing_gift, gift, gift_approval, gift_move, later_refusal, night_gift, night_refusal, two_way,
  two_way_approval, two_way_moves, undone_warnings, wednesday_gift,
}
import ./scenes/steps {
  key, publish_export, publish_sample, send, send_datagram, send_in_turn, set_clock, with_roster,
  with_server,
}
import ./wire { Message }

with scenarios

const monday_offers: List<Str> = [
  "OK 1",
  "give bob",
  "swap bob tue-late thu-early",
  "give cat",
  "swap cat wed-early thu-early",
  "give eve",
  "swap eve thu-early fri-night sat-night",
  "give fay",
  "swap fay wed-early sun-night",
]

// Sends each request from its own terminal. The test runs many times, to try many orders.
fn send_at_once(requests: [Str]) -> List<Text> {
  simulate(only: [], () => tasks.map_index(requests.size, i => send("terminal-{i}", requests[i])))
}

fn first_lines(replies: [Text]) -> List<Text> { replies.map(reply => "{reply.lines()[0]}") }

// What can come between two copies of a request.
type Event = pause | slow_disk | full_disk | failing_disk | good_disk | crash | rival_swap

fn Event.happen(self) {
  match self {
    :pause => wait(2s)
    :slow_disk => set_disk_fault(:slow(8s), optional: true)
    :full_disk => set_disk_fault(:full, optional: true)
    :failing_disk => set_disk_fault(:error, optional: true)
    :good_disk => set_disk_fault(:ok, optional: true)
    :crash => {
      kill()
      Event.good_disk.happen()
      start([])
    }
    :rival_swap => _ = send("rival", "SWAP 1 eve fri-night fay sun-night")
  }
}

// The request has to put Cat on the shift.
fn expect_true_answers(request: Str, events: [Event], is_in_time: Bool, shift: Str = "mon-early") {
  with_server(() => {
    set_clock(ward().shifts[0].period.start - (if is_in_time { 1s } else { 0s }))
    var answers = List<Text>()
    for at, event in events {
      event.happen()
      answers.push(send("terminal-{at}", request))
    }

    Event.good_disk.happen()
    wait(30s)
    was_made = send("a", "STAFF {shift}").contains("nurse cat")
    for answer in answers.filter(answer => answer != "" and not answer.starts_with("RETRY")) {
      expect answer.starts_with("APPROVED") == was_made
    }
  })
}

test "a swap can be checked and then made, and is approved again after a power loss" {
  with_server(() => {
    expect send("a", two_way.replace("SWAP", "CHECK")) == "ALLOWED 1\n{two_way_moves}"
    expect send("a", "CHECK 2 a x b y") == "STALE 1"
    expect send("a", two_way) == two_way_approval

    power_loss()
    start([])
    expect send("b", two_way) == two_way_approval
    expect send("b", "SWAP 1 ann mon-early bob tue-late") == "STALE 2"
    expect send("b", "SWAP 1 bob tue-late cat wed-early").starts_with("APPROVED 3")
  })
}

test "a refusal explains the obstacle, and lists exchanges that can be sent as they are" {
  with_server(() => {
    expect send("a", "SWAP 1 ann mon-early gus tue-late").lines() == [
      "REFUSED 1",
      "obstacle skills: mon-early needs iv, and nobody on it would be qualified",
      "option gus tue-late ann mon-early bob thu-early",
      "option gus tue-late ann mon-early cat thu-early",
      "option gus tue-late ann mon-early eve thu-early",
    ]
    expect send("a", "SWAP 1 gus tue-late ann mon-early cat thu-early").lines() == [
      "APPROVED 2",
      "move tue-late from gus to ann",
      "move mon-early from ann to cat",
      "move thu-early from cat to gus",
    ]

    // The same duties, passed the other way round, are not what was approved.
    expect send("a", "SWAP 1 ann mon-early gus tue-late cat thu-early") == "STALE 2"
  })
}

test "a gift is refused with a swap's obstacles and no options, and can't be to oneself" {
  with_server(() => {
    expect send("a", "GIVE 1 ann mon-early gus")
      == "REFUSED 1\nobstacle skills: mon-early needs iv, and nobody on it would be qualified"
    expect send("a", "GIVE 1 ann mon-early dev")
      == "REFUSED 1\nobstacle already-working: dev is already on mon-early"
    expect send("a", "GIVE 1 ann mon-early zed")
      == "REFUSED 1\nobstacle unknown: there's no nurse called zed"
    expect send("a", "GIVE 1 ann mon-early ann").starts_with("BAD ")
    expect send("a", "SWAP 1 ann mon-early cat").starts_with("BAD ")
  })
}

test "a repeat of a gift gets its first revision after a restart, and doesn't give the shift again" {
  with_server(() => {
    expect send("a", gift) == gift_approval
    expect send("a", "GIVE 2 cat mon-early ann") == "APPROVED 3\nmove mon-early from cat to ann"

    power_loss()
    start([])
    expect send("b", gift) == "{gift_approval}\n{undone_warnings("ann", "mon-early", "cat", 3)}"
    expect send("b", "STAFF mon-early").contains("nurse ann")
    expect send("b", "SWAP 3 ann mon-early bob tue-late").starts_with("APPROVED 4")
    expect send("b", "GIVE 3 ann mon-early bob") == "STALE 4"
  })
}

test "a repeat warns if its taker has left the shift, and if its giver is on it again" {
  with_server(() => {
    for _ in 0..2 { expect send("a", gift) == gift_approval }
    expect send("b", "GIVE 2 cat mon-early eve").starts_with("APPROVED 3")
    expect send("a", gift) == "{gift_approval}\nwarning cat is no longer on mon-early at revision 3"

    expect send("b", "GIVE 3 eve mon-early ann").starts_with("APPROVED 4")
    asked = run_command("ask --server 127.0.0.1:8090 {gift}")
    expect asked.exit_code == 0
    expect asked.stdout.lines() == [
      "APPROVED 2",
      "move mon-early from ann to cat",
      "warning ann is on mon-early again at revision 4",
      "warning cat is no longer on mon-early at revision 4",
    ]
  })
}

test "a repeat's warnings are in the order of its own moves, even for a CHECK" {
  with_server(() => {
    expect send("a", two_way) == two_way_approval
    expect send("a", "GIVE 2 cat mon-early eve").starts_with("APPROVED 3")
    expect send("a", "GIVE 3 ann thu-early cat").starts_with("APPROVED 4")
    expect send("b", "{each("SWAP", "CHECK")} 1 cat thu-early ann mon-early").lines() == [
      "APPROVED 2",
      "move thu-early from cat to ann",
      "move mon-early from ann to cat",
      "warning cat is on thu-early again at revision 4",
      "warning ann is no longer on thu-early at revision 4",
      "warning cat is no longer on mon-early at revision 4",
    ]
  })
}

test "a repeat that waited for the store warns of the swaps that were made meanwhile" {
  with_server(() => {
    set_disk_fault(:slow(3s))
    replies = send_in_turn([(0, gift), (1, "GIVE 2 cat mon-early ann"), (2, gift)])
    expect replies[0] == gift_approval
    expect replies[2] == "{gift_approval}\n{undone_warnings("ann", "mon-early", "cat", 3)}"
  })
}

test "a nurse can find who could take their shift, at the current revision" {
  with_server(() => {
    expect send("a", "FIND ann mon-early").lines() == monday_offers
    expect send("a", gift).starts_with("APPROVED 2")
    expect send("a", "FIND cat mon-early").starts_with("OK 2\ngive ann\ngive bob\n")
  })
}

test "a nurse can look for someone only to take their own, coming shift" {
  with_server(() => {
    set_clock(ward().shifts[0].period.start)
    (duty, obstacle) = each(
      ("gus mon-early", "not-working: gus isn't on mon-early"),
      ("zed mon-early", "unknown: there's no nurse called zed"),
      ("ann xmas", "unknown: there's no shift called xmas"),
      ("ann mon-early", "started: mon-early has already started"),
    )
    expect send("a", "FIND {duty}") == "REFUSED 1\nobstacle {obstacle}"
  })
}

test "colleagues are found six at a time" {
  extra = ["h4", "h3", "h2", "h1"].map(name => `"` + name + `": ["charge", "iv"], `).join("")
  with_server(ward_json().replace(`"gus": []`, extra + `"gus": []`), () => {
    expect send("a", "FIND ann mon-early").lines()
      == monday_offers + ["give h1", "give h2", "more h3"]
    expect send("a", "FIND ann mon-early h3") == "OK 1\ngive h3\ngive h4"
    expect send("a", "FIND ann mon-early d").ends_with("\ngive h4")
    expect send("a", "FIND ann mon-early z") == "OK 1"
  })
}

test "a gift can't take a nurse over the limit on hours, though a swap may leave them at it" {
  with_server(limited_ward_json("29"), () => {
    expect send("a", "GIVE 1 ann mon-early eve")
      == "REFUSED 1\nobstacle hours: eve would work 37h in 7 days with mon-early, and may work 29h"
    expect send("a", "FIND ann mon-early").lines()
      == monday_offers.filter(line => line != "give eve")
    expect send("a", "CHECK 1 ann mon-early eve thu-early").starts_with("ALLOWED 1")

    send_sigterm()
    expect run_command("export").stdout.contains(`"max_hours_in_7_days": 29`)
  })
}

test "a nurse who is over the limit is warned of and isn't suggested, but can give a shift away" {
  warnings = ["thu-early", "fri-night", "sat-night"].map(shift => {
    "hours: eve would work 29h in 7 days with {shift}, and may work 28h"
  })

  with_server(limited_ward_json("28"), warnings, () => {
    expect send("a", "CHECK 1 ann mon-early gus tue-late").lines()[2..] == [
      "option gus tue-late ann mon-early bob thu-early",
      "option gus tue-late ann mon-early cat thu-early",
    ]
    expect send("a", "GIVE 1 eve thu-early gus").starts_with("APPROVED 2")
  })
}

test "a swap can be checked and made at a revision from before someone else's gift" {
  with_server(() => {
    lines = "move mon-early from ann to bob\nmove tue-late from bob to ann"
    expect send("a", wednesday_gift).starts_with("APPROVED 2")
    expect send("b", "CHECK 1 ann mon-early bob tue-late") == "ALLOWED 2\n{lines}"
    expect send("b", "SWAP 1 ann mon-early bob tue-late") == "APPROVED 3\n{lines}"
    expect send("b", "{each("SWAP", "CHECK")} 1 ann mon-early bob tue-late")
      == "APPROVED 3\n{lines}"
  })
}

test "an earlier revision will do after a restart, and after a change to the same shift" {
  with_server(() => {
    expect send("a", "GIVE 1 dev mon-early cat").starts_with("APPROVED 2")
    expect send("a", wednesday_gift).starts_with("APPROVED 3")
    send_sigterm()
    start([])
    expect send("b", "GIVE 1 ann mon-early bob").starts_with("APPROVED 4")
    expect send("b", "STAFF mon-early").lines()[2..] == ["nurse bob as iv", "nurse cat as charge"]
  })
}

test "a request is stale if a giver isn't on their shift, or its revision is too old or too new" {
  with_server(() => {
    expect send("a", gift).starts_with("APPROVED 2")
    for request in [
      "GIVE 1 ann mon-early eve",
      "CHECK 1 ann mon-early bob tue-late",
      "SWAP 1 bob tue-late ann mon-early",
      "SWAP 1 gus tue-late eve thu-early ann mon-early",
      "GIVE 1 zed mon-early eve",
      "GIVE 1 fay xmas eve",
      "GIVE 0 fay wed-early eve",
      "GIVE 3 fay wed-early eve",
    ] {
      expect send("b", request) == "STALE 2"
    }
  })
}

test "the hours that a nurse has taken since a request's revision count against it" {
  with_server(limited_ward_json("37"), () => {
    expect send("a", wednesday_gift).starts_with("APPROVED 2")
    expect send("b", "GIVE 1 ann mon-early eve")
      == "REFUSED 2\nobstacle hours: eve would work 45h in 7 days with mon-early, and may work 37h"
  })
}

test "a refusal at an earlier revision gives the current one, and the current roster's options" {
  with_server(() => {
    expect send("a", "GIVE 1 cat thu-early fay").starts_with("APPROVED 2")
    expect send("b", "{each("SWAP", "CHECK")} 1 ann mon-early gus tue-late").lines()
      == later_refusal
    expect send("b", "SWAP 2 gus tue-late ann mon-early fay thu-early").starts_with("APPROVED 3")
  })
}

test "a gift made after its revision isn't made again by a copy, once the shift has come back" {
  with_server(() => {
    approval = "APPROVED 3\n{gift_move}"
    expect send("a", wednesday_gift).starts_with("APPROVED 2")
    expect send("b", gift) == approval
    expect send("b", "GIVE 1 cat mon-early ann").starts_with("APPROVED 4")

    power_loss()
    start([])
    expect send("c", gift) == "{approval}\n{undone_warnings("ann", "mon-early", "cat", 4)}"
    expect send("c", "STAFF mon-early").contains("nurse ann")
  })
}

test "a refused gift isn't made by a copy, once its way is clear and the server has crashed" {
  with_server(() => {
    for _ in 0..2 { expect send("a", night_gift) == night_refusal }
    expect send("b", clearing_gift).starts_with("APPROVED 2")

    if each(true, false) { kill() } else { power_loss() }
    start([])
    expect send("c", night_gift) == "STALE 2"
    expect send("c", "STAFF sun-night").contains("nurse fay")
    expect send("c", "GIVE 2 fay sun-night eve").starts_with("APPROVED 3")
  })
}

test "a copy of a refused swap doesn't undo the corrected one, whoever is named first" {
  with_server(() => {
    mistake = "SWAP 1 ann tue-late bob mon-early"
    expect send("a", mistake).starts_with("REFUSED 1")
    expect send("b", "SWAP 1 ann mon-early bob tue-late").starts_with("APPROVED 2")

    expect send("a", mistake) == "STALE 2"
    expect send("c", "SWAP 1 bob mon-early ann tue-late") == "STALE 2"
    expect send("c", "CHECK 1 ann tue-late bob mon-early") == "STALE 2"
    expect send("c", "SWAP 2 ann tue-late bob mon-early").starts_with("APPROVED 3")
  })
}

test "a copy of a stale swap isn't made once its givers are back on their shifts" {
  with_server(() => {
    late = "SWAP 2 ann mon-early bob tue-late"
    expect send("a", wednesday_gift).starts_with("APPROVED 2")
    expect send("a", "SWAP 1 ann mon-early bob tue-late").starts_with("APPROVED 3")
    expect send("b", late) == "STALE 3"
    expect send("a", "SWAP 3 bob mon-early ann tue-late").starts_with("APPROVED 4")

    expect send("b", late) == "STALE 4"
    expect send("b", "STAFF mon-early").contains("nurse ann")
  })
}

test "a no for a future revision stands once that's reached, unless it was to a CHECK" {
  with_server(() => {
    expect send("a", "GIVE 2 ann mon-early cat") == "STALE 1"
    expect send("a", "CHECK 2 ann mon-early bob tue-late") == "STALE 1"
    expect send("b", wednesday_gift).starts_with("APPROVED 2")

    expect send("a", "GIVE 2 ann mon-early cat") == "STALE 2"
    expect send("a", "SWAP 2 ann mon-early bob tue-late").starts_with("APPROVED 3")
  })
}

test "nothing is suggested that was told no before its revision was reached" {
  with_server(() => {
    for request in [
      "GIVE 2 ann mon-early cat",
      "SWAP 2 bob tue-late ann mon-early",
      "GIVE 2 ann mon-early fay",
      "SWAP 2 ann mon-early fay wed-early",
      "SWAP 2 ann mon-early fay sun-night",
      "SWAP 2 bob thu-early gus tue-late ann mon-early",
      "GIVE 3 ann mon-early bob",
    ] {
      expect send("a", request) == "STALE 1"
    }

    send_sigterm()
    expect publish_sample(1).exit_code == 0
    start([])
    expect send("a", "FIND ann mon-early").lines() == [
      "OK 2",
      "give bob",
      "swap bob thu-early",
      "swap cat wed-early thu-early",
      "give eve",
      "swap eve thu-early fri-night sat-night",
    ]
    expect send("a", "{each("SWAP", "CHECK")} 2 ann mon-early gus tue-late").lines()[2..] == [
      "option gus tue-late ann mon-early cat thu-early",
      "option gus tue-late ann mon-early eve thu-early",
    ]
  })
}

test "FIND names a colleague's next nearest shift in place of one that was told no" {
  with_server(() => {
    was_told_no = each(false, true)
    if was_told_no {
      expect send("a", "SWAP 2 ann mon-early eve wed-early") == "STALE 1"
    }

    expect send("b", wednesday_gift).starts_with("APPROVED 2")

    shifts = if was_told_no {
      "thu-early fri-night sat-night"
    } else {
      "wed-early thu-early fri-night"
    }

    expect send("a", "FIND ann mon-early").lines().has("swap eve {shifts}")
  })
}

test "a refusal asks a colleague for their next nearest shift in place of one that was told no" {
  with_server(() => {
    expect send("a", "SWAP 2 eve thu-early fay sun-night dev tue-late") == "STALE 1"
    send_sigterm()
    expect publish_export().stdout == "published revision 2\n"

    start([])
    expect send("a", "CHECK 2 eve thu-early fay sun-night").lines() == [
      "REFUSED 2",
      "obstacle nights: sun-night would put eve over the limit of 2 in a row",
      "option eve thu-early fay sun-night ann mon-early",
      "option eve thu-early fay sun-night cat wed-early",
      "option eve thu-early fay sun-night dev mon-early",
    ]
  })
}

test "a no to a gift doesn't bind a swap that has the same handover" {
  with_server(() => {
    expect send("a", "GIVE 2 ann mon-early cat") == "STALE 1"
    expect send("b", wednesday_gift).starts_with("APPROVED 2")
    expect send("a", "SWAP 2 ann mon-early cat thu-early") == "APPROVED 3\n{two_way_moves}"
  })
}

test "once a shift starts, the running server won't swap it or list it" {
  with_server(() => {
    monday = ward().shifts[0].period.start
    set_clock(monday - 10s)
    expect send("a", two_way.replace("SWAP", "CHECK")) == "ALLOWED 1\n{two_way_moves}"
    expect send("a", "SHIFTS ann").contains("mon-early")

    set_clock(monday)
    expect send("a", two_way.replace("SWAP", each("SWAP", "CHECK")))
      == "REFUSED 1\nobstacle started: mon-early has already started"
    expect send("a", "SHIFTS ann") == "OK 1"
  })
}

test "a swap made just before its shift starts is still approved when it's repeated afterwards" {
  with_server(() => {
    set_clock(ward().shifts[0].period.start - 10s)
    expect send("a", two_way) == two_way_approval

    set_clock(ward().shifts[3].period.end)
    expect send("a", two_way) == two_way_approval
    expect send("a", "SWAP 2 cat mon-early ann thu-early").lines() == [
      "REFUSED 2",
      "obstacle started: mon-early has already started",
      "obstacle started: thu-early has already started",
    ]
  })
}

test "a colleague isn't asked for a shift that has started" {
  with_server(() => {
    request = "SWAP 1 eve thu-early fay sun-night"
    option = "option eve thu-early fay sun-night ann mon-early"
    expect send("a", request).contains(option)

    set_clock(ward().shifts[0].period.start)
    reply = send("a", request)
    expect reply.contains("option") and not reply.contains("mon-early")
  })
}

test "only a signed request gets an answer" {
  with_server(() => {
    message = Message { tag: "t", body: two_way }
    for datagram in [
      two_way,
      wire.seal("{key}0", :request, message),
      wire.seal(key, :reply, message),
    ] {
      expect send_datagram("stranger", datagram).is_empty()
    }

    expect send("a", "HELLO").starts_with("BAD expected SWAP")
    expect send("a", "CHECK 0 a x b y") == "STALE 1"
  })
}

test "a datagram of 512 bytes is answered, and a longer one isn't" {
  with_server(() => {
    request = "STAFF sun-night"
    room = 512 - wire.seal(key, :request, Message { tag: "t", body: request }).size
    expect send("a", request + " ".repeat(room)).lines() == [
      "OK 1",
      "shift sun-night 2035-01-07T21:00:00Z 2035-01-08T07:30:00Z night",
      "nurse fay as charge",
    ]

    too_long = Message { tag: "t", body: request + " ".repeat(room + 1) }
    expect send_datagram("b", wire.seal(key, :request, too_long)).is_empty()
  })
}

test "when terminals ask for the same shift at once, one swap wins and its copies agree" {
  with_server(() => {
    requests = [two_way, "SWAP 1 ann mon-early eve thu-early", two_way]
    replies = send_at_once(requests)
    verdicts = first_lines(replies)
    expect verdicts[..2].sorted() == ["APPROVED 2", "STALE 2"] and replies[0] == replies[2]
  })
}

test "when a shift is given and swapped at once, one request wins and its copies agree" {
  with_server(() => {
    requests = [gift, "GIVE 1 ann mon-early eve", two_way, gift]
    replies = send_at_once(requests)
    verdicts = first_lines(replies)
    expect verdicts[..3].sorted() == ["APPROVED 2", "STALE 2", "STALE 2"]
    expect replies[0] == replies[3]
  })
}

test "when terminals ask for different shifts at once, each gets its own, just once" {
  with_server(() => {
    requests = [gift, wednesday_gift, "GIVE 1 cat thu-early gus", gift, wednesday_gift]
    replies = send_at_once(requests)
    verdicts = first_lines(replies)
    expect verdicts[..3].sorted() == ["APPROVED 2", "APPROVED 3", "APPROVED 4"]
    expect replies[..2] == replies[3..]
  })
}

test "when two gifts at once would put a nurse over the limit on hours, the second is refused" {
  with_server(limited_ward_json("37"), () => {
    requests = [wednesday_gift, "GIVE 1 ann mon-early eve"]
    replies = send_at_once(requests)
    expect first_lines(replies).sorted() == ["APPROVED 2", "REFUSED 2"]
  })
}

test "when copies of a gift race the one that clears its way, each is told the truth" {
  with_server(() => {
    requests = [night_gift, clearing_gift, night_gift, night_gift]
    replies = send_at_once(requests)
    expect replies[1].starts_with("APPROVED 2")
    was_made = send("a", "STAFF sun-night").contains("nurse eve")
    for i in [0, 2, 3] {
      expect if was_made {
        replies[i].starts_with("APPROVED 3")
      } else {
        replies[i] == night_refusal or replies[i] == "STALE 2"
      }
    }
  })
}

test "a refusal that waited for the store has the options of the roster that it was judged on" {
  with_server(() => {
    set_disk_fault(:slow(3s))
    replies = send_in_turn([
      (0, "GIVE 1 cat thu-early fay"),
      (1, "SWAP 1 ann mon-early gus tue-late"),
      (2, "GIVE 1 bob thu-early dev"),
    ])
    expect replies[1].lines() == later_refusal
    expect replies[2].starts_with("APPROVED 3")
  })
}

test "a refusal's options leave out an exchange whose no was still on its way to the disk" {
  with_server(() => {
    set_disk_fault(:slow(3s))
    replies = send_in_turn([
      (0, "SWAP 2 gus tue-late ann mon-early bob thu-early"),
      (1, "GIVE 1 cat thu-early fay"),
      (2, "SWAP 1 ann mon-early gus tue-late"),
    ])
    expect replies[0] == "STALE 1"
    expect replies[2].lines() == later_refusal.filter(line => not line.ends_with("bob thu-early"))
  })
}

test "a copy isn't stale while the first is on its way to the disk, though its giver has left" {
  with_server(() => {
    set_disk_fault(:slow(3s))
    request = "GIVE 1 ann mon-early eve"
    replies = send_in_turn([(0, gift), (1, "GIVE 1 cat mon-early ann"), (2, request), (4, request)])
    expect first_lines(replies) == ["APPROVED 2", "APPROVED 3", "APPROVED 4", "APPROVED 4"]
  })
}

test "a slow disk doesn't hold up a repeat, a no that's saved, or a revision that's too old" {
  with_server(() => {
    expect send("a", "GIVE 4 cat mon-early eve") == "STALE 1"
    expect send("a", wednesday_gift).starts_with("APPROVED 2")
    expect send("a", two_way) == "APPROVED 3\n{two_way_moves}"
    set_disk_fault(:slow(1m))
    expect send("a", "GIVE 1 bob thu-early dev") == ""
    expect send("b", two_way) == "APPROVED 3\n{two_way_moves}"
    expect send("b", "GIVE {each(0, 4)} cat mon-early eve") == "STALE 3"
  })
}

test "a swap that can't be saved isn't approved, and can be sent again" {
  with_server(() => {
    set_disk_fault(:full)
    expect send("a", two_way).starts_with("RETRY")
    expect send("a", "CHECK 0 a x b y") == "STALE 1"

    set_disk_fault(:ok)
    expect send("a", two_way) == two_way_approval
  })
}

test "a no that can't be saved isn't given, and binds nothing" {
  with_server(() => {
    request = each(night_gift, "GIVE 2 fay sun-night eve")
    set_disk_fault(:full)
    expect send("a", request).starts_with("RETRY")

    set_disk_fault(:ok)
    expect send("b", clearing_gift).starts_with("APPROVED 2")
    expect send("a", request).starts_with("APPROVED 3")
  })
}

test "no copy is told no while the first's no is still on its way to the disk" {
  with_server(() => {
    request = each(night_gift, "GIVE 2 fay sun-night eve")
    set_disk_fault(:slow(1m))
    expect send("a", request) == ""
    expect send("b", request) == ""
  })
}

test "a full disk doesn't hold up a repeat, a refusal that's saved, or a CHECK" {
  with_server(() => {
    expect send("a", two_way) == two_way_approval
    expect send("a", "SWAP 2 cat mon-early gus tue-late").starts_with("REFUSED 2")
    set_disk_fault(:full)
    expect send("a", "SWAP 2 eve fri-night fay sun-night").starts_with("RETRY")
    expect send("a", two_way) == two_way_approval
    expect send("a", "SWAP 2 cat mon-early gus tue-late").starts_with("REFUSED 2")
    expect send("a", "CHECK 2 ann thu-early gus mon-early").starts_with("REFUSED 2")
  })
}

test "a copy isn't approved while the first is still on its way to the disk" {
  with_server(() => {
    set_disk_fault(:slow(1m))
    expect send("a", two_way) == ""
    expect send("b", two_way) == ""
    expect send("c", two_way.replace("SWAP", "CHECK")) == "ALLOWED 1\n{two_way_moves}"
    expect send("d", "STAFF mon-early").starts_with("OK 1")
  })
}

test "a swap isn't refused if its shift starts while it's on its way to the disk" {
  with_server(() => {
    set_clock(ward().shifts[0].period.start - 1s)
    set_disk_fault(:slow(3s))  // so that the terminal sends a copy, after the shift has started
    asked = run_command("ask --server 127.0.0.1:8090 {two_way}")

    wait(1m)
    expect send("b", "STAFF mon-early").contains("nurse cat")
    expect asked.stdout == "{two_way_approval}\n"
  })
}

test "every yes or no to a copy of a swap is the truth about it, whatever comes between them" (
  events: [Event; 4],
  is_in_time: Bool,
) {
  set_time_limit(120s)
  expect_true_answers(two_way, events, is_in_time)
}

test "every yes or no to a copy of a gift is the truth about it, whatever comes between them" (
  events: [Event; 4],
  is_in_time: Bool,
) {
  set_time_limit(120s)
  expect_true_answers(gift, events, is_in_time)
}

test "a no to a copy is still the truth after another swap clears its way, whatever else happens" (
  earlier: [Event; 2],
  later: [Event; 2],
  is_for_future: Bool,
) {
  set_time_limit(120s)

  // The rival's swap brings the roster to revision 2, and Fay on to fri-night.
  request = if is_for_future { "GIVE 2 fay fri-night cat" } else { "GIVE 1 fay fri-night cat" }
  events: List<Event> = [earlier[0], earlier[1], :rival_swap, later[0], later[1]]
  expect_true_answers(request, events, is_in_time: true, shift: "fri-night")
}

test "the server needs a long key and a roster, and stops cleanly" {
  with_server(() => {
    since = checkpoint()
    send_sigterm()
    expect since.exit_codes() == [0]
    expect run_command("WARD_KEY=short serve --listen 127.0.0.1:8091").exit_code == 2
    expect run_command("--data empty serve --listen 127.0.0.1:8091").exit_code == 1
  })
}

test "whatever fails, a swap is made whole or not at all, an approved one is kept, and a retry is safe" {
  with_server(() => {
    reply = simulate(() => send("a", two_way))

    monday = send("b", "STAFF mon-early")
    thursday = send("b", "STAFF thu-early")
    was_made = monday.starts_with("OK 2")
    expect was_made or (monday.starts_with("OK 1") and not reply.starts_with("APPROVED"))
    expect monday.contains("nurse cat") == was_made
    expect thursday.contains("nurse ann") == was_made

    expect send("c", two_way) == two_way_approval
    power_loss()
    start([])
    expect send("d", "SHIFTS ann")
      == "OK 2\nshift thu-early 2035-01-04T07:00:00Z 2035-01-04T15:00:00Z day"
  })
}

test "whatever fails, a swap for an earlier revision is made just once, and its copies agree" {
  with_server(() => {
    approval = "APPROVED 3\n{two_way_moves}"
    expect send("a", wednesday_gift).starts_with("APPROVED 2")
    reply = simulate(() => send("a", two_way))
    expect reply == approval or reply == "" or reply.starts_with("RETRY")
    expect send("b", two_way) == approval
    expect send("b", "SWAP 1 cat mon-early ann thu-early").starts_with("APPROVED 4")

    power_loss()
    start([])
    monday = undone_warnings("ann", "mon-early", "cat", 4)
    thursday = undone_warnings("cat", "thu-early", "ann", 4)
    expect send("c", two_way) == "{approval}\n{monday}\n{thursday}"
    expect send("c", "STAFF mon-early").contains("nurse ann")
  })
}

test "whatever fails, a no that was given stands" {
  with_server(() => {
    reply = simulate(() => send("a", night_gift))
    expect reply == night_refusal or reply == "" or reply.starts_with("RETRY")

    power_loss()
    start([])
    expect send("b", clearing_gift).starts_with("APPROVED 2")
    if reply == night_refusal { expect send("c", night_gift) == "STALE 2" }
  })
}

test "the terminal prints the reply, and its exit code says whether the answer was yes" {
  with_server(() => {
    approved = run_command("ask --server 127.0.0.1:8090 {two_way}")
    expect approved.exit_code == 0 and approved.stdout == "{two_way_approval}\n"
    expect run_command("ask --server 127.0.0.1:8090 SWAP 1 a x b y").exit_code == 1
    expect run_command("ask --server 127.0.0.1:8091 {two_way}").exit_code == try_again
  })
}

test "the terminal says to try again if the swap wasn't confirmed, but not if it's too long to send" {
  with_server(() => {
    set_disk_fault(:full)
    expect run_command("ask --server 127.0.0.1:8090 {two_way}").exit_code == try_again
    expect run_command("ask --server 127.0.0.1:8090 {"x".repeat(401)}").exit_code == 2
  })
}

test "the terminal ignores a forged or misdirected reply, and sends the same request again" {
  with_roster(() => {
    udp_listen_at("server", 9000)
    (asked, _) = tasks.all(
      () => run_command("ask --server 127.0.0.1:9000 {two_way}"),
      () => {
        request = write_bytes("server", [], 5s).bytes()
        tag = wire.open(key, :request, request)?.tag else panic("the request isn't signed")
        wrong = each(
          wire.seal("{key}0", :reply, Message { tag, body: "APPROVED 2" }),
          wire.seal(key, :reply, Message { tag: "other", body: "APPROVED 2" }),
        )
        expect write_bytes("server", wrong, 5s).bytes() == request
        _ = write_bytes("server", wire.seal(key, :reply, Message { tag, body: "STALE 3" }), 1s)
      },
    )
    expect asked.stdout == "STALE 3\n"
  })
}
