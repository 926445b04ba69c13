// Sets up the scenes, which run the real main on a simulated network, disk and clock, and has the
// steps that they share.
import tasks
import server/scenarios {
  checkpoint, CommandResult, move_clock, run_command, start, udp_connect_to, wait, write_bytes,
  write_file,
}
import ../fixtures { morning, small_ward, ward_json }
import ../main
import ../roster { Roster, Shift }
import ../roster_file { Draft }
import ../wire { Message }

pub const key = "0123456789abcdef0123456789abcdef"

// ## Beginning a scene

pub fn with_no_data(scene: fn()) {
  scenarios.run(main.main, autostart: false, settings: ["WARD_KEY={key}"], scene)
}

// The file is published as revision 1, with just these warnings, and the server is stopped.
pub fn with_roster(
  file: Str = ward_json(),
  warnings: [Text] = [],
  at: Moment? = none,
  scene: fn(),
) {
  with_no_data(() => {
    if at is some(moment) { set_clock(moment) }
    published = publish_file(file)
    expect published.exit_code == 0
    expect published.stdout
      == "published revision 1\n{warnings.map(line => "warning {line}\n").join("")}"
    scene()
  })
}

pub fn with_server(file: Str = ward_json(), warnings: [Text] = [], scene: fn()) {
  with_roster(file, warnings, () => {
    start_server()
    scene()
  })
}

// It's the small ward's morning, and the server is stopped.
pub fn with_small_ward(shifts: [Shift], scene: fn()) {
  with_roster(file_of(0, small_ward(shifts)), at: morning, scene)
}

pub fn start_server() { start(["serve", "--listen", "127.0.0.1:8090"]) }

pub fn set_clock(to: Moment) { move_clock(to - Moment.from_ms(checkpoint().at)) }

// ## Publishing

pub fn file_of(revision: Size, roster: Roster) -> Text {
  roster_file.encode(Draft { revision, roster })
}

pub fn publish_file(file: Str, anyway: Bool = false) -> CommandResult {
  write_file("new.json", file)
  run_command(if anyway { "publish --anyway new.json" } else { "publish new.json" })
}

pub fn publish_roster(revision: Size, roster: Roster, anyway: Bool = false) -> CommandResult {
  publish_file(file_of(revision, roster), anyway)
}

pub fn publish_sample(revision: Size, anyway: Bool = false) -> CommandResult {
  publish_file(ward_json().replace(`"revision": 0`, `"revision": ` + "{revision}"), anyway)
}

pub fn publish_export() -> CommandResult { publish_file(run_command("export").stdout) }

// ## Asking the server

pub fn send_datagram(terminal: Str, datagram: Str, patience: Duration = 5s) -> List<u8> {
  udp_connect_to(terminal, 8090)
  write_bytes(terminal, datagram, patience).bytes()
}

// Returns the body of the reply, or "" if there isn't one.
pub fn send(terminal: Str, body: Str, patience: Duration = 5s) -> Text {
  reply = send_datagram(terminal, wire.seal(key, :request, Message { tag: "t", body }), patience)
  wire.open(key, :reply, reply)?.body else ""
}

// Sends each request at its own second, and returns the replies, however long they take.
pub fn send_in_turn(requests: [(Int, Text)]) -> List<Text> {
  tasks.map_index(requests.size, i => {
    (second, body) = requests[i]
    wait(second * 1s)
    send("terminal-{i}", body, patience: 1m)
  })
}
