import ./clocks { end_of_time }

test "every frame reads back as it was written" (frame: Frame) {
  expect decode(encode(frame)) == frame
}

test "any bytes are either refused or read as a frame that can be written" (rest: List<u8>) {
  first = u8(each(0x01, 0x02, 0x72, 0x03, 0x33, 0x43, 0x04, 0x34, 0x74))
  frame = decode(concat([[first], rest])) catch _ { return }
  expect decode(encode(frame)) == frame
}

test "each kind of frame has the bytes that the format gives" {
  beacon = Beacon { boot: 7, sent: 300us, pending: [1, 0x0203] }
  expect encode(:beacon(beacon)) == [0x01, 0, 0, 0, 7, 0xac, 0x02, 0, 1, 2, 3]

  schedule = Schedule { period: 9us, width: 8us, lease: 20us, offset: 1us }
  promise = Promise { schedule, until: 30us }
  poll = Poll { child: 1, serial: 4, listens_for: 5us, boot: 7, received: 6, promise }
  expect encode(:poll(poll)) == [0x72, 0, 1, 4, 5, 0, 0, 0, 7, 6, 9, 8, 20, 1, 30]

  goodbye = Poll { ..poll, promise: none, is_goodbye: true }
  expect encode(:poll(goodbye)) == [0x34, 0, 1, 4, 5, 0, 0, 0, 7, 6]

  mail = Mail { id: 6, body: :payload("hi".bytes) }
  reply = Reply { child: 1, serial: 4, boot: 7, sent: 5us, mail, more: true }
  expect encode(:reply(reply)) == [0x33, 0, 1, 4, 0, 0, 0, 7, 5, 6, 'h', 'i']
}

test "bytes that break the format are refused" {
  refused: List<List<u8>> = [
    [],
    [0x05, 0, 1, 4, 5],  // No such kind.
    [0x04],  // A goodbye from nobody.
    [0x44, 0, 1, 4, 5, 9, 8, 20, 1, 30],  // A goodbye with a promise.
    [0x84, 0, 1, 4, 5],  // A goodbye with an unknown flag.
    [0x11, 0, 0, 0, 7, 5],  // A beacon has no flags.
    [0x01, 0, 0, 0, 7, 5, 0],  // Half of a child's id.
    [0x01, 0, 0, 0, 7, 0xff, 0xff, 0xff, 0xff, 0xff, 0xff, 0xff, 0x7f],  // After the end of time.
    [0x82, 0, 1, 4, 5],  // An unknown flag.
    [0x02, 0, 1, 4, 5, 0],  // A byte too many.
    [0x42, 0, 1, 4, 5, 0, 0, 20, 1, 30],  // A period of 0.
    [0x42, 0, 1, 4, 5, 8, 9, 20, 1, 30],  // A window that's wider than its period.
    [0x63, 0, 1, 4, 0, 0, 0, 7, 5, 6, 9, 8, 20, 1],  // Both a payload and a proposal.
  ]

  for bytes in refused { expect decode(bytes) fails Malformed {} }
}

test "the largest numbers take the sizes that are allowed for them" {
  time = end_of_time
  count = 1 << 56
  schedule = Schedule { period: time, width: time, lease: time, offset: time }
  promise = Promise { schedule, until: time }
  poll = Poll { child: 0, serial: count, listens_for: time, boot: 0, received: count, promise }
  expect encode(:poll(poll)).size == poll_size

  expect encode(:beacon(Beacon { boot: 0, sent: time, pending: [] })).size == beacon_header_size

  reply = Reply { child: 0, serial: count, boot: 0, sent: time }
  empty = Mail { id: count, body: :payload([]) }
  expect encode(:reply(Reply { ..reply, mail: empty })).size == reply_header_size
  proposal = Mail { id: count, body: :proposal(schedule) }
  expect encode(:reply(Reply { ..reply, mail: proposal })).size <= poll_size
}
