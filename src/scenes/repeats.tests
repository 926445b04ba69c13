// Copies of a request that was approved.
import server/scenarios { power_loss, run_command, set_disk_fault, start }
import ../fixtures { ward }
import ./samples {
  gift, gift_approval, gift_move, two_way, two_way_approval, undone_warnings, wednesday_gift,
}
import ./steps { send, send_in_turn, set_clock, with_server }

with scenarios

test "a repeat of a gift gets its first revision after a restart, and doesn't give the shift again" {
  with_server(() => {
    expect send("a", gift) == gift_approval
    expect send("a", "GIVE 2 cat mon-early ann") == "APPROVED 3\nmove mon-early from cat to ann"

    power_loss()
    start([])
    expect send("b", gift) == "{gift_approval}\n{undone_warnings("ann", "mon-early", "cat", 3)}"
    expect send("b", "STAFF mon-early").contains("nurse ann")
    expect send("b", "SWAP 3 ann mon-early bob tue-late").starts_with("APPROVED 4")
    expect send("b", "GIVE 3 ann mon-early bob") == "STALE 4"
  })
}

test "a gift made after its revision isn't made again by a copy, once the shift has come back" {
  with_server(() => {
    approval = "APPROVED 3\n{gift_move}"
    expect send("a", wednesday_gift).starts_with("APPROVED 2")
    expect send("b", gift) == approval
    expect send("b", "GIVE 1 cat mon-early ann").starts_with("APPROVED 4")

    power_loss()
    start([])
    expect send("c", gift) == "{approval}\n{undone_warnings("ann", "mon-early", "cat", 4)}"
    expect send("c", "STAFF mon-early").contains("nurse ann")
  })
}

test "a swap made just before its shift starts is still approved when it's repeated afterwards" {
  with_server(() => {
    set_clock(ward().shifts[0].period.start - 10s)
    expect send("a", two_way) == two_way_approval

    set_clock(ward().shifts[3].period.end)
    expect send("a", two_way) == two_way_approval
    expect send("a", "SWAP 2 cat mon-early ann thu-early").lines() == [
      "REFUSED 2",
      "obstacle started: mon-early has already started",
      "obstacle started: thu-early has already started",
    ]
  })
}

test "a repeat warns if its taker has left the shift, and if its giver is on it again" {
  with_server(() => {
    for _ in 0..2 { expect send("a", gift) == gift_approval }
    expect send("b", "GIVE 2 cat mon-early eve").starts_with("APPROVED 3")
    expect send("a", gift) == "{gift_approval}\nwarning cat is no longer on mon-early at revision 3"

    expect send("b", "GIVE 3 eve mon-early ann").starts_with("APPROVED 4")
    asked = run_command("ask --server 127.0.0.1:8090 {gift}")
    expect asked.exit_code == 0
    expect asked.stdout.lines() == [
      "APPROVED 2",
      "move mon-early from ann to cat",
      "warning ann is on mon-early again at revision 4",
      "warning cat is no longer on mon-early at revision 4",
    ]
  })
}

test "a repeat's warnings are in the order of its own moves, even for a CHECK" {
  with_server(() => {
    expect send("a", two_way) == two_way_approval
    expect send("a", "GIVE 2 cat mon-early eve").starts_with("APPROVED 3")
    expect send("a", "GIVE 3 ann thu-early cat").starts_with("APPROVED 4")
    expect send("b", "{each("SWAP", "CHECK")} 1 cat thu-early ann mon-early").lines() == [
      "APPROVED 2",
      "move thu-early from cat to ann",
      "move mon-early from ann to cat",
      "warning cat is on thu-early again at revision 4",
      "warning ann is no longer on thu-early at revision 4",
      "warning cat is no longer on mon-early at revision 4",
    ]
  })
}

test "a repeat that waited for the store warns of the swaps that were made meanwhile" {
  with_server(() => {
    set_disk_fault(:slow(3s))
    replies = send_in_turn([(0, gift), (1, "GIVE 2 cat mon-early ann"), (2, gift)])
    expect replies[0] == gift_approval
    expect replies[2] == "{gift_approval}\n{undone_warnings("ann", "mon-early", "cat", 3)}"
  })
}
