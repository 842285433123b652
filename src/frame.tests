// What a device sends. It's written apart from the code that reads it.
pub fn reply(address: u8, sequence: u8, reading: [u8]) -> List<u8> {
  var frame: List<u8> = [0x5a, address, sequence]
  frame.extend(reading)
  var sum: u16 = 0xffff
  for byte in frame {
    sum ^= u16(byte)
    for _ in 0..8 {
      sum = if (sum & 1) == 1 { (sum >> 1) ^ 0xa001 } else { sum >> 1 }
    }
  }

  frame.put_le16(sum)
  frame
}

const poll = Poll { address: 7, sequence: 200, reply_size: 4 }

test "the checksum is Modbus's" { expect checksum("123456789") == 0x4b37 }

test "a poll is charged for its request and its reply" {
  device = Device { name: "a", address: 7, period: 1s, reply_size: 4, deadline: 2s }
  expect poll.request()[..3] == [0xa5, 7, 200]
  expect poll_bytes(device) == poll.request().size + reply(7, 200, "abcd").size
}

test "another device's reply, a late one and an echo aren't taken" {
  expect poll.find_reply(reply(8, 200, "abcd") + reply(7, 199, "abcd") + poll.request()) is none
}

test "a reply of the wrong size isn't taken" {
  expect poll.find_reply(reply(7, 200, each("abc", "abcde")) + poll.request()) is none
}

test "a reply with any bit flipped isn't taken" {
  var frame = reply(7, 200, "abcd")
  frame[each(0..9)] ^= u8(1 << each(0..8))
  expect poll.find_reply(frame) is none
}

const false_start = reply(7, 200, "abcd")[..4]

test "noise that happens to make a whole reply is taken for one" {
  stream = concat([false_start, reply(7, 200, [0x3d, 0x2b, 0, 0])])
  accident: List<u8> = [0x61, 0x5a, 7, 200]
  expect stream.starts_with(reply(7, 200, accident))
  expect poll.find_reply(stream) == accident
}

// The data of the first nine bytes that the device could have sent as its reply.
fn first_reading(stream: [u8]) -> List<u8> {
  for start in 0..=stream.size - 9 {
    reading = stream[start + 3..start + 7]
    if stream[start..].starts_with(reply(7, 200, reading)) { return reading }
  }

  panic("the stream has a reply")
}

test "the reply is found after any noise, in pieces of any size" (
  noise: List<u8>,
  reading: [u8; 4],
  piece_size: u8,
) {
  stream = concat([noise, false_start, reply(7, 200, reading), noise])
  var received = List<u8>()
  for piece in stream.chunks(Int(piece_size) + 1) {
    received.extend(piece)
    if poll.find_reply(received) is some(found) {
      expect found == first_reading(stream)
      return
    }

    poll.drop_searched(edit received)
    expect received.size < 9
  }

  panic("the reply wasn't found")
}
