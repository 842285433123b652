// The frames on the wire. Each ends with a CRC-16/MODBUS of its other bytes, low byte first.
//
//     request:  A5 address sequence crc crc
//     reply:    5A address sequence data... crc crc
import crc
import ./slot_table { Count, Device }

const request_mark: u8 = 0xa5
const reply_mark: u8 = 0x5a
const header_size = 3
const checksum_size = 2
const framing_size = header_size + checksum_size
const modbus = crc.Crc.of(0xa001)

// What one poll of the device puts on the wire, in both directions.
pub fn poll_bytes(device: Device) -> u32 {
  claim result == device.reply_size + 10

  u32(framing_size + device.reply_size + framing_size)
}

// One request. The device repeats the sequence number, so that a late reply to an earlier poll
// isn't taken for this one's.
pub data Poll { address: u8, sequence: u8, reply_size: Count }

fn checksum(bytes: [u8]) -> u16 { u16.wrap(modbus.update_raw(0xffff, bytes)) }

pub fn Poll.request(self) -> List<u8> {
  claim result.size == 5 and result[0] == 0xa5 and result[1] == @address and result[2] == @sequence

  var frame: List<u8> = [request_mark, @address, @sequence]
  frame.put_le16(checksum(frame))
  frame
}

// Whether the bytes from `start` are a whole, undamaged reply to this poll.
spec fn Poll.is_reply_at(self, received: [u8], start: Int) -> Bool {
  end = start + 3 + @reply_size
  0 <= start
    and end + 2 <= received.size
    and received[start] == 0x5a
    and received[start + 1] == @address
    and received[start + 2] == @sequence
    and received.le16(end) == checksum(received[start..end])
}

// Returns the data of this poll's reply, if `received` has all of it. Anything else is passed over:
// noise, an adapter's echo of the request, and damaged or late replies.
pub fn Poll.find_reply(self, received: [u8]) -> List<u8>? {
  claim if result is some(reading) { reading.size == @reply_size }
  claim if result is some(reading) {
    any start in 0..received.size {
      @is_reply_at(received, start) and reading == received[start + 3..start + 3 + @reply_size]
    }
  } else {
    every start in 0..received.size { not @is_reply_at(received, start) }
  }

  size = @reply_size + framing_size
  for start in 0..=received.size - size {
    frame = received[start..start + size]
    if frame[0] != reply_mark or frame[1] != @address or frame[2] != @sequence { continue }
    end = size - checksum_size
    if frame.le16(end) == checksum(frame[..end]) { return copy frame[header_size..end] }
  }

  none
}

// Drops the bytes that `find_reply` has ruled out as the start of the reply, so that a babbling
// device can't make each search longer than the last.
pub fn Poll.drop_searched(self, edit received: List<u8>) {
  // It keeps the newest bytes, and all of them that a reply could still begin with.
  claim received == (old received).last_items(@reply_size + 4)

  searched = received.size - (@reply_size + framing_size) + 1
  if searched > 0 { received.remove_range(0, searched) }
}
