// A parent's save as bytes. The numbers have fixed widths, so that only the backlog sets its size.
//
//     boot: 4, now: 8, next id: 8, the backlog in Stet's binary format, a CRC-32 of all that: 4

import bytes
import crc

import ./clocks { Time }
import ./frames { Boot, MessageId }
import ./mailrooms { Backlog }

// `now` is the time of that run's last call, on the clock that the backlog's deadlines are by.
pub data Save { boot: Boot, now: Time, next_id: MessageId, backlog: Backlog }

const header_size = 20
const checksum_size = 4

pub fn encode(save: Save) -> List<u8> {
  claim decode(result) == save

  var out = List<u8>()
  out.put_be32(save.boot)
  out.put_be64(u64(save.now.micros()))
  out.put_be64(u64(save.next_id))
  out.extend(bytes.encode(save.backlog))
  out.put_be32(crc.crc32(0, out))
  out
}

// It's none if the bytes were cut short, added to or damaged.
pub fn decode(saved: [u8]) -> Save? {
  end = saved.size - checksum_size
  if end < header_size or saved.be32(end) != crc.crc32(0, saved[..end]) { return none }
  Save {
    boot: try saved.be32(0),
    now: try Time.of((try Size.of(try saved.be64(4))) * 1us),
    next_id: try Size.of(try saved.be64(12)),
    backlog: try bytes.try_decode<Backlog>(saved[header_size..end]),
  }
}
