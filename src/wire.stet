// A datagram is `SIGNATURE TAG BODY`. The client chooses the tag, and the reply repeats it.
//
// Anyone can forge a sender's address, so both directions are signed with the ward's key. Each
// direction is signed differently, so that a reply can't be sent back as a request.
import codec
import sha256
import ./names { Name }

pub const min_key_size = 32
pub const max_request_size = 512
pub const max_request_body_size = 400  // which leaves room for any signature and tag
pub const max_reply_size = 65_507

const signature_size = 64

pub type Direction = request | reply

pub data Message { tag: Name, body: Text }

pub fn seal(key: [u8], direction: Direction, message: Message) -> Text {
  text = "{message.tag} {message.body}"
  "{codec.hex(sha256.sign(key, "{direction.name} {text}").to_send())} {text}"
}

// Returns none unless the datagram is well formed and was signed with this key.
pub fn open(key: [u8], direction: Direction, datagram: [u8]) -> Message? {
  (signature, rest) = (try datagram.utf8()).cut(' ')
  text = try rest
  if signature.size != signature_size { return none }
  if not sha256.verify(key, "{direction.name} {text}", try codec.from_hex(signature)) {
    return none
  }

  (tag, body) = text.cut(' ')
  Message { tag: try Name.of(tag), body: try body }
}
