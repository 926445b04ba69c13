// These tests run the real main on a simulated network, disk and clock.
import server/scenarios {
  checkpoint, kill, power_loss, run_command, send_sigterm, set_disk_fault, start, udp_listen_at,
  wait, write_bytes,
}
import ./fixtures { limited_ward_json, ward }
import ./scenes/samples {
  clearing_gift, gift, later_refusal, night_gift, night_refusal, two_way, two_way_approval,
  two_way_moves, undone_warnings, wednesday_gift,
}
import ./scenes/steps {
  key, send, send_datagram, send_in_turn, set_clock, with_roster, with_server,
}
import ./wire { Message }

with scenarios

// Sends each request from its own terminal. The test runs many times, to try many orders.
fn send_at_once(requests: [Str]) -> List<Text> {
  simulate(only: [], () => tasks.map_index(requests.size, i => send("terminal-{i}", requests[i])))
}

fn first_lines(replies: [Text]) -> List<Text> { replies.map(reply => "{reply.lines()[0]}") }

// What can come between two copies of a request.
type Event = pause | slow_disk | full_disk | failing_disk | good_disk | crash | rival_swap

fn Event.happen(self) {
  match self {
    :pause => wait(2s)
    :slow_disk => set_disk_fault(:slow(8s), optional: true)
    :full_disk => set_disk_fault(:full, optional: true)
    :failing_disk => set_disk_fault(:error, optional: true)
    :good_disk => set_disk_fault(:ok, optional: true)
    :crash => {
      kill()
      Event.good_disk.happen()
      start([])
    }
    :rival_swap => _ = send("rival", "SWAP 1 eve fri-night fay sun-night")
  }
}

// The request has to put Cat on the shift.
fn expect_true_answers(request: Str, events: [Event], is_in_time: Bool, shift: Str = "mon-early") {
  with_server(() => {
    set_clock(ward().shifts[0].period.start - (if is_in_time { 1s } else { 0s }))
    var answers = List<Text>()
    for at, event in events {
      event.happen()
      answers.push(send("terminal-{at}", request))
    }

    Event.good_disk.happen()
    wait(30s)
    was_made = send("a", "STAFF {shift}").contains("nurse cat")
    for answer in answers.filter(answer => answer != "" and not answer.starts_with("RETRY")) {
      expect answer.starts_with("APPROVED") == was_made
    }
  })
}

test "only a signed request gets an answer" {
  with_server(() => {
    message = Message { tag: "t", body: two_way }
    for datagram in [
      two_way,
      wire.seal("{key}0", :request, message),
      wire.seal(key, :reply, message),
    ] {
      expect send_datagram("stranger", datagram).is_empty()
    }

    expect send("a", "HELLO").starts_with("BAD expected SWAP")
    expect send("a", "CHECK 0 a x b y") == "STALE 1"
  })
}

test "a datagram of 512 bytes is answered, and a longer one isn't" {
  with_server(() => {
    request = "STAFF sun-night"
    room = 512 - wire.seal(key, :request, Message { tag: "t", body: request }).size
    expect send("a", request + " ".repeat(room)).lines() == [
      "OK 1",
      "shift sun-night 2035-01-07T21:00:00Z 2035-01-08T07:30:00Z night",
      "nurse fay as charge",
    ]

    too_long = Message { tag: "t", body: request + " ".repeat(room + 1) }
    expect send_datagram("b", wire.seal(key, :request, too_long)).is_empty()
  })
}

test "when terminals ask for the same shift at once, one swap wins and its copies agree" {
  with_server(() => {
    requests = [two_way, "SWAP 1 ann mon-early eve thu-early", two_way]
    replies = send_at_once(requests)
    verdicts = first_lines(replies)
    expect verdicts[..2].sorted() == ["APPROVED 2", "STALE 2"] and replies[0] == replies[2]
  })
}

test "when a shift is given and swapped at once, one request wins and its copies agree" {
  with_server(() => {
    requests = [gift, "GIVE 1 ann mon-early eve", two_way, gift]
    replies = send_at_once(requests)
    verdicts = first_lines(replies)
    expect verdicts[..3].sorted() == ["APPROVED 2", "STALE 2", "STALE 2"]
    expect replies[0] == replies[3]
  })
}

test "when terminals ask for different shifts at once, each gets its own, just once" {
  with_server(() => {
    requests = [gift, wednesday_gift, "GIVE 1 cat thu-early gus", gift, wednesday_gift]
    replies = send_at_once(requests)
    verdicts = first_lines(replies)
    expect verdicts[..3].sorted() == ["APPROVED 2", "APPROVED 3", "APPROVED 4"]
    expect replies[..2] == replies[3..]
  })
}

test "when two gifts at once would put a nurse over the limit on hours, the second is refused" {
  with_server(limited_ward_json("37"), () => {
    requests = [wednesday_gift, "GIVE 1 ann mon-early eve"]
    replies = send_at_once(requests)
    expect first_lines(replies).sorted() == ["APPROVED 2", "REFUSED 2"]
  })
}

test "when copies of a gift race the one that clears its way, each is told the truth" {
  with_server(() => {
    requests = [night_gift, clearing_gift, night_gift, night_gift]
    replies = send_at_once(requests)
    expect replies[1].starts_with("APPROVED 2")
    was_made = send("a", "STAFF sun-night").contains("nurse eve")
    for i in [0, 2, 3] {
      expect if was_made {
        replies[i].starts_with("APPROVED 3")
      } else {
        replies[i] == night_refusal or replies[i] == "STALE 2"
      }
    }
  })
}

test "a refusal that waited for the store has the options of the roster that it was judged on" {
  with_server(() => {
    set_disk_fault(:slow(3s))
    replies = send_in_turn([
      (0, "GIVE 1 cat thu-early fay"),
      (1, "SWAP 1 ann mon-early gus tue-late"),
      (2, "GIVE 1 bob thu-early dev"),
    ])
    expect replies[1].lines() == later_refusal
    expect replies[2].starts_with("APPROVED 3")
  })
}

test "a refusal's options leave out an exchange whose no was still on its way to the disk" {
  with_server(() => {
    set_disk_fault(:slow(3s))
    replies = send_in_turn([
      (0, "SWAP 2 gus tue-late ann mon-early bob thu-early"),
      (1, "GIVE 1 cat thu-early fay"),
      (2, "SWAP 1 ann mon-early gus tue-late"),
    ])
    expect replies[0] == "STALE 1"
    expect replies[2].lines() == later_refusal.filter(line => not line.ends_with("bob thu-early"))
  })
}

test "a copy isn't stale while the first is on its way to the disk, though its giver has left" {
  with_server(() => {
    set_disk_fault(:slow(3s))
    request = "GIVE 1 ann mon-early eve"
    replies = send_in_turn([(0, gift), (1, "GIVE 1 cat mon-early ann"), (2, request), (4, request)])
    expect first_lines(replies) == ["APPROVED 2", "APPROVED 3", "APPROVED 4", "APPROVED 4"]
  })
}

test "a slow disk doesn't hold up a repeat, a no that's saved, or a revision that's too old" {
  with_server(() => {
    expect send("a", "GIVE 4 cat mon-early eve") == "STALE 1"
    expect send("a", wednesday_gift).starts_with("APPROVED 2")
    expect send("a", two_way) == "APPROVED 3\n{two_way_moves}"
    set_disk_fault(:slow(1m))
    expect send("a", "GIVE 1 bob thu-early dev") == ""
    expect send("b", two_way) == "APPROVED 3\n{two_way_moves}"
    expect send("b", "GIVE {each(0, 4)} cat mon-early eve") == "STALE 3"
  })
}

test "a swap that can't be saved isn't approved, and can be sent again" {
  with_server(() => {
    set_disk_fault(:full)
    expect send("a", two_way).starts_with("RETRY")
    expect send("a", "CHECK 0 a x b y") == "STALE 1"

    set_disk_fault(:ok)
    expect send("a", two_way) == two_way_approval
  })
}

test "a no that can't be saved isn't given, and binds nothing" {
  with_server(() => {
    request = each(night_gift, "GIVE 2 fay sun-night eve")
    set_disk_fault(:full)
    expect send("a", request).starts_with("RETRY")

    set_disk_fault(:ok)
    expect send("b", clearing_gift).starts_with("APPROVED 2")
    expect send("a", request).starts_with("APPROVED 3")
  })
}

test "no copy is told no while the first's no is still on its way to the disk" {
  with_server(() => {
    request = each(night_gift, "GIVE 2 fay sun-night eve")
    set_disk_fault(:slow(1m))
    expect send("a", request) == ""
    expect send("b", request) == ""
  })
}

test "a full disk doesn't hold up a repeat, a refusal that's saved, or a CHECK" {
  with_server(() => {
    expect send("a", two_way) == two_way_approval
    expect send("a", "SWAP 2 cat mon-early gus tue-late").starts_with("REFUSED 2")
    set_disk_fault(:full)
    expect send("a", "SWAP 2 eve fri-night fay sun-night").starts_with("RETRY")
    expect send("a", two_way) == two_way_approval
    expect send("a", "SWAP 2 cat mon-early gus tue-late").starts_with("REFUSED 2")
    expect send("a", "CHECK 2 ann thu-early gus mon-early").starts_with("REFUSED 2")
  })
}

test "a copy isn't approved while the first is still on its way to the disk" {
  with_server(() => {
    set_disk_fault(:slow(1m))
    expect send("a", two_way) == ""
    expect send("b", two_way) == ""
    expect send("c", two_way.replace("SWAP", "CHECK")) == "ALLOWED 1\n{two_way_moves}"
    expect send("d", "STAFF mon-early").starts_with("OK 1")
  })
}

test "a swap isn't refused if its shift starts while it's on its way to the disk" {
  with_server(() => {
    set_clock(ward().shifts[0].period.start - 1s)
    set_disk_fault(:slow(3s))  // so that the terminal sends a copy, after the shift has started
    asked = run_command("ask --server 127.0.0.1:8090 {two_way}")

    wait(1m)
    expect send("b", "STAFF mon-early").contains("nurse cat")
    expect asked.stdout == "{two_way_approval}\n"
  })
}

test "every yes or no to a copy of a swap is the truth about it, whatever comes between them" (
  events: [Event; 4],
  is_in_time: Bool,
) {
  set_time_limit(120s)
  expect_true_answers(two_way, events, is_in_time)
}

test "every yes or no to a copy of a gift is the truth about it, whatever comes between them" (
  events: [Event; 4],
  is_in_time: Bool,
) {
  set_time_limit(120s)
  expect_true_answers(gift, events, is_in_time)
}

test "a no to a copy is still the truth after another swap clears its way, whatever else happens" (
  earlier: [Event; 2],
  later: [Event; 2],
  is_for_future: Bool,
) {
  set_time_limit(120s)

  // The rival's swap brings the roster to revision 2, and Fay on to fri-night.
  request = if is_for_future { "GIVE 2 fay fri-night cat" } else { "GIVE 1 fay fri-night cat" }
  events: List<Event> = [earlier[0], earlier[1], :rival_swap, later[0], later[1]]
  expect_true_answers(request, events, is_in_time: true, shift: "fri-night")
}

test "the server needs a long key and a roster, and stops cleanly" {
  with_server(() => {
    since = checkpoint()
    send_sigterm()
    expect since.exit_codes() == [0]
    expect run_command("WARD_KEY=short serve --listen 127.0.0.1:8091").exit_code == 2
    expect run_command("--data empty serve --listen 127.0.0.1:8091").exit_code == 1
  })
}

test "whatever fails, a swap is made whole or not at all, an approved one is kept, and a retry is safe" {
  with_server(() => {
    reply = simulate(() => send("a", two_way))

    monday = send("b", "STAFF mon-early")
    thursday = send("b", "STAFF thu-early")
    was_made = monday.starts_with("OK 2")
    expect was_made or (monday.starts_with("OK 1") and not reply.starts_with("APPROVED"))
    expect monday.contains("nurse cat") == was_made
    expect thursday.contains("nurse ann") == was_made

    expect send("c", two_way) == two_way_approval
    power_loss()
    start([])
    expect send("d", "SHIFTS ann")
      == "OK 2\nshift thu-early 2035-01-04T07:00:00Z 2035-01-04T15:00:00Z day"
  })
}

test "whatever fails, a swap for an earlier revision is made just once, and its copies agree" {
  with_server(() => {
    approval = "APPROVED 3\n{two_way_moves}"
    expect send("a", wednesday_gift).starts_with("APPROVED 2")
    reply = simulate(() => send("a", two_way))
    expect reply == approval or reply == "" or reply.starts_with("RETRY")
    expect send("b", two_way) == approval
    expect send("b", "SWAP 1 cat mon-early ann thu-early").starts_with("APPROVED 4")

    power_loss()
    start([])
    monday = undone_warnings("ann", "mon-early", "cat", 4)
    thursday = undone_warnings("cat", "thu-early", "ann", 4)
    expect send("c", two_way) == "{approval}\n{monday}\n{thursday}"
    expect send("c", "STAFF mon-early").contains("nurse ann")
  })
}

test "whatever fails, a no that was given stands" {
  with_server(() => {
    reply = simulate(() => send("a", night_gift))
    expect reply == night_refusal or reply == "" or reply.starts_with("RETRY")

    power_loss()
    start([])
    expect send("b", clearing_gift).starts_with("APPROVED 2")
    if reply == night_refusal { expect send("c", night_gift) == "STALE 2" }
  })
}

test "the terminal prints the reply, and its exit code says whether the answer was yes" {
  with_server(() => {
    approved = run_command("ask --server 127.0.0.1:8090 {two_way}")
    expect approved.exit_code == 0 and approved.stdout == "{two_way_approval}\n"
    expect run_command("ask --server 127.0.0.1:8090 SWAP 1 a x b y").exit_code == 1
    expect run_command("ask --server 127.0.0.1:8091 {two_way}").exit_code == try_again
  })
}

test "the terminal says to try again if the swap wasn't confirmed, but not if it's too long to send" {
  with_server(() => {
    set_disk_fault(:full)
    expect run_command("ask --server 127.0.0.1:8090 {two_way}").exit_code == try_again
    expect run_command("ask --server 127.0.0.1:8090 {"x".repeat(401)}").exit_code == 2
  })
}

test "the terminal ignores a forged or misdirected reply, and sends the same request again" {
  with_roster(() => {
    udp_listen_at("server", 9000)
    (asked, _) = tasks.all(
      () => run_command("ask --server 127.0.0.1:9000 {two_way}"),
      () => {
        request = write_bytes("server", [], 5s).bytes()
        tag = wire.open(key, :request, request)?.tag else panic("the request isn't signed")
        wrong = each(
          wire.seal("{key}0", :reply, Message { tag, body: "APPROVED 2" }),
          wire.seal(key, :reply, Message { tag: "other", body: "APPROVED 2" }),
        )
        expect write_bytes("server", wrong, 5s).bytes() == request
        _ = write_bytes("server", wire.seal(key, :reply, Message { tag, body: "STALE 3" }), 1s)
      },
    )
    expect asked.stdout == "STALE 3\n"
  })
}
