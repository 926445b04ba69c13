const key = "0123456789abcdef0123456789abcdef"

// The signature is from Python's hmac module.
const sample = "72c75851cf42263de2486eb0858eb4e61776246d6444aad7a2d5dd3e071e8343 t1 STAFF mon"

test "a datagram is signed with HMAC-SHA256" {
  message = Message { tag: "t1", body: "STAFF mon" }
  expect seal(key, :request, message) == sample
  expect open(key, :request, sample) == message
}

test "a datagram can't be opened with another key, or in the other direction" {
  expect open("{key}0", :request, sample) is none
  expect open(key, :reply, sample) is none
}

test "a datagram can't be altered or cut short" {
  for at in 0..sample.size {
    var altered = copy sample.bytes
    altered[at] ^= 1
    expect open(key, :request, altered) is none
    expect open(key, :request, sample[..at]) is none
  }
}

test "noise is never a message" (datagram: List<u8>) {
  expect open(key, :request, datagram) is none
}
