// Several terminals that ask at once, or that wait for the store together.
import tasks
import server/scenarios { set_disk_fault }
import ../fixtures { limited_ward_json }
import ./samples {
  clearing_gift, gift, later_refusal, night_gift, night_refusal, two_way, wednesday_gift,
}
import ./steps { send, send_in_turn, with_server }

with scenarios

// Sends each request from its own terminal. The test runs many times, to try many orders.
fn send_at_once(requests: [Str]) -> List<Text> {
  simulate(only: [], () => tasks.map_index(requests.size, i => send("terminal-{i}", requests[i])))
}

fn first_lines(replies: [Text]) -> List<Text> { replies.map(reply => "{reply.lines()[0]}") }

test "when terminals ask for the same shift at once, one swap wins and its copies agree" {
  with_server(() => {
    requests = [two_way, "SWAP 1 ann mon-early eve thu-early", two_way]
    replies = send_at_once(requests)
    verdicts = first_lines(replies)
    expect verdicts[..2].sorted() == ["APPROVED 2", "STALE 2"] and replies[0] == replies[2]
  })
}

test "when a shift is given and swapped at once, one request wins and its copies agree" {
  with_server(() => {
    requests = [gift, "GIVE 1 ann mon-early eve", two_way, gift]
    replies = send_at_once(requests)
    verdicts = first_lines(replies)
    expect verdicts[..3].sorted() == ["APPROVED 2", "STALE 2", "STALE 2"]
    expect replies[0] == replies[3]
  })
}

test "when terminals ask for different shifts at once, each gets its own, just once" {
  with_server(() => {
    requests = [gift, wednesday_gift, "GIVE 1 cat thu-early gus", gift, wednesday_gift]
    replies = send_at_once(requests)
    verdicts = first_lines(replies)
    expect verdicts[..3].sorted() == ["APPROVED 2", "APPROVED 3", "APPROVED 4"]
    expect replies[..2] == replies[3..]
  })
}

test "when two gifts at once would put a nurse over the limit on hours, the second is refused" {
  with_server(limited_ward_json("37"), () => {
    requests = [wednesday_gift, "GIVE 1 ann mon-early eve"]
    replies = send_at_once(requests)
    expect first_lines(replies).sorted() == ["APPROVED 2", "REFUSED 2"]
  })
}

test "when copies of a gift race the one that clears its way, each is told the truth" {
  with_server(() => {
    requests = [night_gift, clearing_gift, night_gift, night_gift]
    replies = send_at_once(requests)
    expect replies[1].starts_with("APPROVED 2")
    was_made = send("a", "STAFF sun-night").contains("nurse eve")
    for i in [0, 2, 3] {
      expect if was_made {
        replies[i].starts_with("APPROVED 3")
      } else {
        replies[i] == night_refusal or replies[i] == "STALE 2"
      }
    }
  })
}

test "a refusal that waited for the store has the options of the roster that it was judged on" {
  with_server(() => {
    set_disk_fault(:slow(3s))
    replies = send_in_turn([
      (0, "GIVE 1 cat thu-early fay"),
      (1, "SWAP 1 ann mon-early gus tue-late"),
      (2, "GIVE 1 bob thu-early dev"),
    ])
    expect replies[1].lines() == later_refusal
    expect replies[2].starts_with("APPROVED 3")
  })
}

test "a refusal's options leave out an exchange whose no was still on its way to the disk" {
  with_server(() => {
    set_disk_fault(:slow(3s))
    replies = send_in_turn([
      (0, "SWAP 2 gus tue-late ann mon-early bob thu-early"),
      (1, "GIVE 1 cat thu-early fay"),
      (2, "SWAP 1 ann mon-early gus tue-late"),
    ])
    expect replies[0] == "STALE 1"
    expect replies[2].lines() == later_refusal.filter(line => not line.ends_with("bob thu-early"))
  })
}

test "a copy isn't stale while the first is on its way to the disk, though its giver has left" {
  with_server(() => {
    set_disk_fault(:slow(3s))
    request = "GIVE 1 ann mon-early eve"
    replies = send_in_turn([(0, gift), (1, "GIVE 1 cat mon-early ann"), (2, request), (4, request)])
    expect first_lines(replies) == ["APPROVED 2", "APPROVED 3", "APPROVED 4", "APPROVED 4"]
  })
}
