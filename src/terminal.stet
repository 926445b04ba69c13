// The ward terminal's side of the protocol.
import codec
import net
import settings
import tasks
import ./wire { Message }

const max_attempts = 5
const reply_timeout = 2s

// Sends a request until it's answered, and returns none if it never is. A repeat is always safe.
pub fn ask(socket: net.Socket, key: settings.Secret, body: Str) -> Text? {
  request = Message { tag: codec.hex(Random.bytes(8)), body }
  datagram = wire.seal(key.expose(), :request, request)
  for _ in 0..max_attempts {
    _ = Udp.write(socket, datagram)  // One that can't be sent is retried like one that's lost.
    if wait_for_reply(socket, key, request.tag) is some(reply) { return reply }
  }

  none
}

fn wait_for_reply(socket: net.Socket, key: settings.Secret, tag: Str) -> Text? {
  tasks.limit_waits(reply_timeout, () => {
    loop {
      var bytes = List<u8>()
      match Udp.receive(socket, edit bytes, wire.max_reply_size) {
        :ok(_, _) => if wire.open(key.expose(), :reply, bytes) is some(reply) and reply.tag == tag {
          return some(reply.body)
        }
        :refused => {}  // The server may be restarting, so wait before the next attempt.
        :timed_out | :closed | :canceled | :malformed => return none
      }
    }
  })
}
