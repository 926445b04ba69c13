// Starting the server, its datagrams and the terminal. The other scenes are in scenes/, by subject.
import server/scenarios {
  checkpoint, run_command, send_sigterm, set_disk_fault, udp_listen_at, write_bytes,
}
import ./scenes/samples { two_way, two_way_approval }
import ./scenes/steps { key, send, send_datagram, with_roster, with_server }
import ./wire { Message }

with scenarios

test "the server needs a long key and a roster, and stops cleanly" {
  with_server(() => {
    since = checkpoint()
    send_sigterm()
    expect since.exit_codes() == [0]
    expect run_command("WARD_KEY=short serve --listen 127.0.0.1:8091").exit_code == 2
    expect run_command("--data empty serve --listen 127.0.0.1:8091").exit_code == 1
  })
}

test "only a signed request gets an answer" {
  with_server(() => {
    message = Message { tag: "t", body: two_way }
    for datagram in [
      two_way,
      wire.seal("{key}0", :request, message),
      wire.seal(key, :reply, message),
    ] {
      expect send_datagram("stranger", datagram).is_empty()
    }

    expect send("a", "HELLO").starts_with("BAD expected SWAP")
    expect send("a", "CHECK 0 a x b y") == "STALE 1"
  })
}

test "a datagram of 512 bytes is answered, and a longer one isn't" {
  with_server(() => {
    request = "STAFF sun-night"
    room = 512 - wire.seal(key, :request, Message { tag: "t", body: request }).size
    expect send("a", request + " ".repeat(room)).lines() == [
      "OK 1",
      "shift sun-night 2035-01-07T21:00:00Z 2035-01-08T07:30:00Z night",
      "nurse fay as charge",
    ]

    too_long = Message { tag: "t", body: request + " ".repeat(room + 1) }
    expect send_datagram("b", wire.seal(key, :request, too_long)).is_empty()
  })
}

test "the terminal prints the reply, and its exit code says whether the answer was yes" {
  with_server(() => {
    approved = run_command("ask --server 127.0.0.1:8090 {two_way}")
    expect approved.exit_code == 0 and approved.stdout == "{two_way_approval}\n"
    expect run_command("ask --server 127.0.0.1:8090 SWAP 1 a x b y").exit_code == 1
    expect run_command("ask --server 127.0.0.1:8091 {two_way}").exit_code == try_again
  })
}

test "the terminal says to try again if the swap wasn't confirmed, but not if it's too long to send" {
  with_server(() => {
    set_disk_fault(:full)
    expect run_command("ask --server 127.0.0.1:8090 {two_way}").exit_code == try_again
    expect run_command("ask --server 127.0.0.1:8090 {"x".repeat(401)}").exit_code == 2
  })
}

test "the terminal ignores a forged or misdirected reply, and sends the same request again" {
  with_roster(() => {
    udp_listen_at("server", 9000)
    (asked, _) = tasks.all(
      () => run_command("ask --server 127.0.0.1:9000 {two_way}"),
      () => {
        request = write_bytes("server", [], 5s).bytes()
        tag = wire.open(key, :request, request)?.tag else panic("the request isn't signed")
        wrong = each(
          wire.seal("{key}0", :reply, Message { tag, body: "APPROVED 2" }),
          wire.seal(key, :reply, Message { tag: "other", body: "APPROVED 2" }),
        )
        expect write_bytes("server", wrong, 5s).bytes() == request
        _ = write_bytes("server", wire.seal(key, :reply, Message { tag, body: "STALE 3" }), 1s)
      },
    )
    expect asked.stdout == "STALE 3\n"
  })
}
