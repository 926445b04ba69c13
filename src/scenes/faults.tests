// Disks that are slow, full or failing, crashes, and lost datagrams.
import server/scenarios { kill, power_loss, run_command, set_disk_fault, start, wait }
import ../fixtures { ward }
import ./samples {
  clearing_gift, gift, night_gift, night_refusal, two_way, two_way_approval, two_way_moves,
  undone_warnings, wednesday_gift,
}
import ./steps { send, set_clock, with_server }

with scenarios

// What can come between two copies of a request.
type Event = pause | slow_disk | full_disk | failing_disk | good_disk | crash | rival_swap

fn Event.happen(self) {
  match self {
    :pause => wait(2s)
    :slow_disk => set_disk_fault(:slow(8s), optional: true)
    :full_disk => set_disk_fault(:full, optional: true)
    :failing_disk => set_disk_fault(:error, optional: true)
    :good_disk => set_disk_fault(:ok, optional: true)
    :crash => {
      kill()
      Event.good_disk.happen()
      start([])
    }
    :rival_swap => _ = send("rival", "SWAP 1 eve fri-night fay sun-night")
  }
}

// The request has to put Cat on the shift.
fn expect_true_answers(request: Str, events: [Event], is_in_time: Bool, shift: Str = "mon-early") {
  with_server(() => {
    set_clock(ward().shifts[0].period.start - (if is_in_time { 1s } else { 0s }))
    var answers = List<Text>()
    for at, event in events {
      event.happen()
      answers.push(send("terminal-{at}", request))
    }

    Event.good_disk.happen()
    wait(30s)
    was_made = send("a", "STAFF {shift}").contains("nurse cat")
    for answer in answers.filter(answer => answer != "" and not answer.starts_with("RETRY")) {
      expect answer.starts_with("APPROVED") == was_made
    }
  })
}

test "a slow disk doesn't hold up a repeat, a no that's saved, or a revision that's too old" {
  with_server(() => {
    expect send("a", "GIVE 4 cat mon-early eve") == "STALE 1"
    expect send("a", wednesday_gift).starts_with("APPROVED 2")
    expect send("a", two_way) == "APPROVED 3\n{two_way_moves}"
    set_disk_fault(:slow(1m))
    expect send("a", "GIVE 1 bob thu-early dev") == ""
    expect send("b", two_way) == "APPROVED 3\n{two_way_moves}"
    expect send("b", "GIVE {each(0, 4)} cat mon-early eve") == "STALE 3"
  })
}

test "a swap that can't be saved isn't approved, and can be sent again" {
  with_server(() => {
    set_disk_fault(:full)
    expect send("a", two_way).starts_with("RETRY")
    expect send("a", "CHECK 0 a x b y") == "STALE 1"

    set_disk_fault(:ok)
    expect send("a", two_way) == two_way_approval
  })
}

test "a no that can't be saved isn't given, and binds nothing" {
  with_server(() => {
    request = each(night_gift, "GIVE 2 fay sun-night eve")
    set_disk_fault(:full)
    expect send("a", request).starts_with("RETRY")

    set_disk_fault(:ok)
    expect send("b", clearing_gift).starts_with("APPROVED 2")
    expect send("a", request).starts_with("APPROVED 3")
  })
}

test "no copy is told no while the first's no is still on its way to the disk" {
  with_server(() => {
    request = each(night_gift, "GIVE 2 fay sun-night eve")
    set_disk_fault(:slow(1m))
    expect send("a", request) == ""
    expect send("b", request) == ""
  })
}

test "a full disk doesn't hold up a repeat, a refusal that's saved, or a CHECK" {
  with_server(() => {
    expect send("a", two_way) == two_way_approval
    expect send("a", "SWAP 2 cat mon-early gus tue-late").starts_with("REFUSED 2")
    set_disk_fault(:full)
    expect send("a", "SWAP 2 eve fri-night fay sun-night").starts_with("RETRY")
    expect send("a", two_way) == two_way_approval
    expect send("a", "SWAP 2 cat mon-early gus tue-late").starts_with("REFUSED 2")
    expect send("a", "CHECK 2 ann thu-early gus mon-early").starts_with("REFUSED 2")
  })
}

test "a copy isn't approved while the first is still on its way to the disk" {
  with_server(() => {
    set_disk_fault(:slow(1m))
    expect send("a", two_way) == ""
    expect send("b", two_way) == ""
    expect send("c", two_way.replace("SWAP", "CHECK")) == "ALLOWED 1\n{two_way_moves}"
    expect send("d", "STAFF mon-early").starts_with("OK 1")
  })
}

test "a swap isn't refused if its shift starts while it's on its way to the disk" {
  with_server(() => {
    set_clock(ward().shifts[0].period.start - 1s)
    set_disk_fault(:slow(3s))  // so that the terminal sends a copy, after the shift has started
    asked = run_command("ask --server 127.0.0.1:8090 {two_way}")

    wait(1m)
    expect send("b", "STAFF mon-early").contains("nurse cat")
    expect asked.stdout == "{two_way_approval}\n"
  })
}

test "every yes or no to a copy of a swap is the truth about it, whatever comes between them" (
  events: [Event; 4],
  is_in_time: Bool,
) {
  set_time_limit(120s)
  expect_true_answers(two_way, events, is_in_time)
}

test "every yes or no to a copy of a gift is the truth about it, whatever comes between them" (
  events: [Event; 4],
  is_in_time: Bool,
) {
  set_time_limit(120s)
  expect_true_answers(gift, events, is_in_time)
}

test "a no to a copy is still the truth after another swap clears its way, whatever else happens" (
  earlier: [Event; 2],
  later: [Event; 2],
  is_for_future: Bool,
) {
  set_time_limit(120s)

  // The rival's swap brings the roster to revision 2, and Fay on to fri-night.
  request = if is_for_future { "GIVE 2 fay fri-night cat" } else { "GIVE 1 fay fri-night cat" }
  events: List<Event> = [earlier[0], earlier[1], :rival_swap, later[0], later[1]]
  expect_true_answers(request, events, is_in_time: true, shift: "fri-night")
}

test "whatever fails, a swap is made whole or not at all, an approved one is kept, and a retry is safe" {
  with_server(() => {
    reply = simulate(() => send("a", two_way))

    monday = send("b", "STAFF mon-early")
    thursday = send("b", "STAFF thu-early")
    was_made = monday.starts_with("OK 2")
    expect was_made or (monday.starts_with("OK 1") and not reply.starts_with("APPROVED"))
    expect monday.contains("nurse cat") == was_made
    expect thursday.contains("nurse ann") == was_made

    expect send("c", two_way) == two_way_approval
    power_loss()
    start([])
    expect send("d", "SHIFTS ann")
      == "OK 2\nshift thu-early 2035-01-04T07:00:00Z 2035-01-04T15:00:00Z day"
  })
}

test "whatever fails, a swap for an earlier revision is made just once, and its copies agree" {
  with_server(() => {
    approval = "APPROVED 3\n{two_way_moves}"
    expect send("a", wednesday_gift).starts_with("APPROVED 2")
    reply = simulate(() => send("a", two_way))
    expect reply == approval or reply == "" or reply.starts_with("RETRY")
    expect send("b", two_way) == approval
    expect send("b", "SWAP 1 cat mon-early ann thu-early").starts_with("APPROVED 4")

    power_loss()
    start([])
    monday = undone_warnings("ann", "mon-early", "cat", 4)
    thursday = undone_warnings("cat", "thu-early", "ann", 4)
    expect send("c", two_way) == "{approval}\n{monday}\n{thursday}"
    expect send("c", "STAFF mon-early").contains("nurse ann")
  })
}

test "whatever fails, a no that was given stands" {
  with_server(() => {
    reply = simulate(() => send("a", night_gift))
    expect reply == night_refusal or reply == "" or reply.starts_with("RETRY")

    power_loss()
    start([])
    expect send("b", clearing_gift).starts_with("APPROVED 2")
    if reply == night_refusal { expect send("c", night_gift) == "STALE 2" }
  })
}
