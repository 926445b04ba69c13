// Checks and makes swaps between nurses' shifts. README.md describes the commands and the protocol.
import cli
import io
import net
import serving
import settings
import system
import tasks
import server/config
import server/rules
import server/saved_state
import ./explain { explain, explain_loss }
import ./roster_file { Draft }
import ./state { database }
import ./talk
import ./terminal
import ./wire

// The exit code for a request that may or may not have been carried out.
const try_again: u8 = 75

data Serve {
  listen: net.Address,  // where terminals send their datagrams
}

data Ask {
  server: settings.Peer,  // where the server listens
}

data Publish {
  anyway: Bool,  // publish a file that loses duties, with a warning for each
}

type Action =
  | serve(Serve)                      // answer the ward's terminals
  | ask(request: List<Text>, Ask)     // send a request to the server, and print its reply
  | publish(file: cli.File, Publish)  // replace the roster, while the server is stopped
  | export                            // print the roster for editing, while the server is stopped

// Checks and makes swaps between nurses' shifts.
data Options {
  data: cli.File?,  // the folder that holds the roster (data by default)
  action: Action,
}

Options is cli.Cli { action as "COMMAND" }

fn ward_key() -> settings.Secret {
  if settings.secret("WARD_KEY") is some(key) and key.expose().size >= wire.min_key_size {
    return key
  }

  fail config.exit_error(2, "set WARD_KEY to at least {wire.min_key_size} random characters")
}

fn serve(data: Path, address: net.Address) -> u8 {
  key = ward_key()
  with saved_state.Store = database.open_in(data) {
    if database.state().revision == 0 { return io.report(1, "publish a roster first") }

    _serving = serving.begin()
    socket = net.listen_udp(address.host, address.port)
    Console.line("listening on {address}")
    was_told_to_stop = database.upkeep().run(() => {
      tasks.cancel_when(() => talk.serve(socket, key), () => { _ = Signal.wait_for_term() })
    })

    if was_told_to_stop { 0 } else { io.report(1, "the socket failed") }
  }
}

fn ask(server: settings.Peer, request: Str) -> u8 {
  key = ward_key()
  if request.size > wire.max_request_body_size { return io.report(2, "the request is too long") }
  :ok(socket) =
    Udp.connect(server.host, server.port) else return io.report(try_again, "can't reach the server")
  reply = terminal.ask(socket, key, request)
    else return io.report(try_again, "no answer, so check --server and WARD_KEY, and send it again")

  Console.print(reply)
  match reply.cut(' ').0 {
    "OK" | "ALLOWED" | "APPROVED" => 0
    "RETRY" => try_again
    else => 1
  }
}

fn publish(data: Path, file: Path, anyway: Bool) -> u8 {
  contents = io.read(file)
  draft = roster_file.decode(contents) catch e {
    return io.report(1, "bad roster: {system.unquoted_line(e.reason)}")
  }

  with saved_state.Store = database.open_in(data) {
    publication = database.change(rules.no_caller(), (state, tx) => {
      state.publish(draft.revision, draft.roster, tx.now, anyway)
    })

    revision = database.state().revision
    match publication {
      :stale =>
        return io.report(1, "the roster is at revision {revision}, so export it and edit that")
      :refused(losses) => {
        for loss in losses { io.print_error(explain_loss(loss)) }
        return io.report(1, "put these duties back, or publish with --anyway")
      }
      :published(losses) => {
        Console.print("published revision {revision}")
        for loss in losses { Console.print("warning {explain_loss(loss)}") }
      }
    }
  }

  for obstacle in draft.roster.all_obstacles() { Console.print("warning {explain(obstacle)}") }
  0
}

fn export(data: Path) -> u8 {
  with saved_state.Store = database.open_in(data) {
    state = database.state()
    Console.print(roster_file.encode(Draft { revision: state.revision, roster: state.roster }))
  }

  0
}

fn main() -> u8 {
  system.private_file_modes()  // so that this machine's other users can't read the roster
  options = cli.read<Options>("shift-swap")
  data: Path = options.data?.path() else "data"
  match options.action {
    :serve(serve_options) => serve(data, serve_options.listen)
    :ask(words, ask_options) => ask(ask_options.server, words.join(" "))
    :publish(file, publish_options) => publish(data, file.path(), publish_options.anyway)
    :export => export(data)
  }
}
