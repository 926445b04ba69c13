// Answers each signed datagram with one of its own.
import cores
import net
import settings
import tasks
import server/rules
import server/saved_state
import ./names { Name }
import ./protocol
import ./replies
import ./roster { Duty, Roster }
import ./search { Search }
import ./state { database, Proposal, State, Verdict }
import ./suggest
import ./swap { Exchange }
import ./wire { Message }

// Later requests wait in the socket's buffer, and any that overflow it are sent again.
const max_requests_at_once = 32

data Datagram { sender: net.Peer, bytes: List<u8> }

// Returns true once it's canceled, or false if the socket fails.
pub fn serve(socket: net.Socket, key: settings.Secret) -> Bool {
  // No request can replace the roster.
  claim State.publish never called

  tasks.workers<Datagram>(
    max_tasks: max_requests_at_once,
    limits: tasks.request_limits,
    () => receive(socket),
    datagram => handle(socket, key, datagram),
  )
  tasks.is_canceled()
}

fn receive(socket: net.Socket) -> tasks.Next<Datagram> {
  var bytes = List<u8>()
  match Udp.receive(socket, edit bytes, wire.max_request_size) {
    :ok(_, sender) => :ok(Datagram { sender, bytes })
    :refused | :timed_out => :not_yet
    :closed | :canceled | :malformed => :done
  }
}

fn handle(socket: net.Socket, key: settings.Secret, datagram: Datagram) {
  claim before answer(asked) {
    last wire.open(_, :request, _) returned some(opened) and asked == opened.body
  }

  request = wire.open(key.expose(), :request, datagram.bytes) else return
  body = answer(request.body) else return
  reply = wire.seal(key.expose(), :reply, Message { tag: request.tag, body })
  if Udp.reply(socket, datagram.sender, reply) is :refused {
    Log.line("couldn't send a reply of {reply.size} bytes")
  }
}

// Returns none if the server stops first.
fn answer(body: Str) -> Text? {
  // Only a SWAP or a GIVE changes anything, and it submits what was asked.
  claim before State.submit(_, submitted, _) {
    any protocol.parse(_) returned request { request == :swap(submitted) }
  }

  request = protocol.parse(body) catch e { return "BAD {e.message}" }
  match request {
    :swap(proposal) => answer_proposal(proposal, should_make: true)
    :check(proposal) => answer_proposal(proposal, should_make: false)
    :find(duty, from) => answer_search(duty, from)
    :shifts(nurse, from) => replies.shifts(database.state(), nurse, from, Clock.now())
    :staff(shift) => replies.staff(database.state(), shift)
  }
}

// Returns none if the server stops first.
fn answer_search(duty: Duty, from: Name?) -> Text? {
  seen = database.state()
  now = Clock.now()

  // On a large roster, the search would hold up other requests.
  cores.compute(() => replies.find(seen, duty, from, now))
}

data Ruling {
  verdict: Verdict,
  at: Moment,  // the time that it was judged by

  // The roster that a refusal was judged on, if swaps changed it while the request waited for the
  // store. It isn't kept otherwise, since copying a whole roster holds up every other swap.
  changed_roster: Roster? = none,
}

fn answer_proposal(proposal: Proposal, should_make: Bool) -> Text? {
  claim before State.submit(_, submitted, _) { should_make and submitted == proposal }

  // A yes is sent only for an approval that was already on disk, or that has just been saved.
  claim if result is some(reply) and reply.starts_with("APPROVED") {
    (any saved_state.Database<State>.state(_) returned saved { saved.has_made(proposal) })
      or any saved_state.Database<State>.change<Ruling>(_, _) returned made {
        made.verdict is :approved(_, _)
      }
  }

  // A SWAP or a GIVE is told no only if what's on disk already rules it out, or the no has just
  // been saved.
  claim if should_make and result is some(reply) and reply.starts_with("REFUSED") {
    (any saved_state.Database<State>.state(_) returned saved { saved.will_never_make(proposal) })
      or any saved_state.Database<State>.change<Ruling>(_, _) returned made {
        made.verdict is :refused(_, _)
      }
  }

  claim if should_make and result is some(reply) and reply.starts_with("STALE") {
    (any saved_state.Database<State>.state(_) returned saved { saved.will_never_make(proposal) })
      or any saved_state.Database<State>.change<Ruling>(_, _) returned made {
        made.verdict is :stale(_)
      }
  }

  seen = database.state()
  now = Clock.now()
  known = if should_make { seen.final_verdict(proposal, now) } else { seen.judge(proposal, now) }
  ruling = if take known is some(verdict) {
    Ruling { verdict, at: now }
  } else {
    // The store judges it after any copy that it's still saving, and by the time of its turn.
    database.change(rules.no_caller(), (state, tx) => {
      verdict = state.submit(proposal, tx.now)
      needs_roster = verdict is :refused(current, _) and current != seen.revision
      Ruling { verdict, at: tx.now, changed_roster: if needs_roster { state.roster } else { none } }
    }) catch e {
      Log.line("couldn't save a swap: {e}")
      return "RETRY the swap couldn't be confirmed, so send the same request again"
    }
  }

  var reply = replies.verdict(ruling.verdict, proposal.exchange)
  if ruling.verdict is :refused(revision, _) {
    roster = ruling.changed_roster else seen.roster
    reply.add(replies.options(try find_options(proposal.exchange, roster, revision, ruling.at)))
  }

  reply
}

// Finds the options for an exchange that was refused on this roster, which was this revision's.
// Returns none if the server stops first.
fn find_options(refused: Exchange, roster: Roster, revision: Size, at: Moment) -> List<Exchange>? {
  // Noes are only ever added, so this has all that were saved by the time of the refusal. Gathering
  // them is slow if there are many, so it's left to the search and not done in the store's turn.
  saved = database.state()

  // On a large roster, the search would hold up other requests.
  cores.compute(() => {
    suggest.three_way_exchanges(Search { roster, noes: saved.noes_for(revision), now: at }, refused)
  })
}
