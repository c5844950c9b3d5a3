// Frames as bytes. Airtime costs battery, so counts and times (in microseconds) are varints.
//
//     beacon  1, boot: 4, sent, then 2 for each child with mail
//     poll    2 | flags, child: 2, serial, listens_for, [boot: 4], [received], [schedule, until]
//     reply   3 | flags, child: 2, serial, boot: 4, sent, [id, then a payload or a schedule]
//     goodbye 4 | flags, and then as a poll with no promise

import cursor { Cursor }
import leb128

import ./clocks { Length, Time }
import ./frames { Beacon, Body, ChildId, Frame, Mail, Poll, Reply }
import ./schedules { Promise, Schedule }

const kind_bits: u8 = 0x0f
const beacon_kind: u8 = 1
const poll_kind: u8 = 2
const reply_kind: u8 = 3
const goodbye_kind: u8 = 4

// A poll's flags.
const has_boot: u8 = 0x10
const has_received: u8 = 0x20
const has_promise: u8 = 0x40

// A reply's flags.
const has_more: u8 = 0x10
const has_payload: u8 = 0x20
const has_proposal: u8 = 0x40

// The most bytes that each part can take.
const time_size = 8
const count_size = 9
pub const beacon_header_size = 1 + 4 + time_size
pub const reply_header_size = 1 + 2 + count_size + 4 + time_size + count_size
pub const poll_size = 1 + 2 + count_size + time_size + 4 + count_size + 5 * time_size

// The bytes aren't a frame that `encode` could have written.
pub data Malformed {}

Malformed is Shown {
  fn text(self) -> Text { "the bytes aren't a frame" }
}

pub fn encode(frame: Frame) -> List<u8> {
  match frame {
    :beacon(beacon) => encode_beacon(beacon)
    :poll(poll) => encode_poll(poll)
    :reply(reply) => encode_reply(reply)
  }
}

fn encode_beacon(beacon: Beacon) -> List<u8> {
  var out: List<u8> = [beacon_kind]
  out.put_be32(beacon.boot)
  put_time(edit out, beacon.sent)
  for child in beacon.pending { out.put_be16(child) }
  out
}

fn encode_poll(poll: Poll) -> List<u8> {
  var out: List<u8> = [if poll.is_goodbye { goodbye_kind } else { poll_kind }]
  out.put_be16(poll.child)
  put_count(edit out, poll.serial)
  put_time(edit out, poll.listens_for)
  if poll.boot is some(boot) {
    out[0] |= has_boot
    out.put_be32(boot)
  }

  if poll.received is some(id) {
    out[0] |= has_received
    put_count(edit out, id)
  }

  if poll.promise is some(promise) {
    out[0] |= has_promise
    put_schedule(edit out, promise.schedule)
    put_time(edit out, promise.until)
  }

  out
}

fn encode_reply(reply: Reply) -> List<u8> {
  var out: List<u8> = [if reply.more { reply_kind | has_more } else { reply_kind }]
  out.put_be16(reply.child)
  put_count(edit out, reply.serial)
  out.put_be32(reply.boot)
  put_time(edit out, reply.sent)
  mail = reply.mail else return out
  put_count(edit out, mail.id)
  match mail.body {
    :payload(bytes) => {
      out[0] |= has_payload
      out.extend(bytes)
    }
    :proposal(schedule) => {
      out[0] |= has_proposal
      put_schedule(edit out, schedule)
    }
  }

  out
}

fn put_count(edit out: List<u8>, count: Size) { leb128.put(edit out, u64(count)) }

fn put_time(edit out: List<u8>, time: Time) { leb128.put(edit out, u64(time.micros())) }

fn put_schedule(edit out: List<u8>, schedule: Schedule) {
  put_time(edit out, schedule.period)
  put_time(edit out, schedule.width)
  put_time(edit out, schedule.lease)
  put_time(edit out, schedule.offset)
}

pub fn decode(bytes: [u8]) -> Frame fails Malformed {
  var input = cursor.new(bytes)
  frame = read_frame(edit input) catch _ { fail Malformed {} }
  if not input.is_at_end() { fail Malformed {} }
  frame
}

fn read_frame(edit input: Cursor) -> Frame {
  first = input.u8()
  flags = first & ~kind_bits
  match first & kind_bits {
    wire.beacon_kind if flags == 0 => :beacon(read_beacon(edit input))
    wire.poll_kind if flags < 0x80 => :poll(read_poll(edit input, flags))
    wire.reply_kind if flags < 0x80 => :reply(read_reply(edit input, flags))
    wire.goodbye_kind if flags < has_promise =>
      :poll(Poll { ..read_poll(edit input, flags), is_goodbye: true })
    else => fail Malformed {}
  }
}

fn read_beacon(edit input: Cursor) -> Beacon {
  boot = input.be32()
  sent = read_time(edit input)
  var pending = List<ChildId>()
  while not input.is_at_end() { pending.push(input.be16()) }
  Beacon { boot, sent, pending }
}

fn read_poll(edit input: Cursor, flags: u8) -> Poll {
  child = input.be16()
  serial = input.varint_size()
  var poll = Poll { child, serial, listens_for: read_time(edit input) }
  if (flags & has_boot) != 0 { poll.boot = input.be32() }
  if (flags & has_received) != 0 { poll.received = input.varint_size() }
  if (flags & has_promise) != 0 {
    schedule = read_schedule(edit input)
    poll.promise = Promise { schedule, until: read_time(edit input) }
  }

  poll
}

fn read_reply(edit input: Cursor, flags: u8) -> Reply {
  child = input.be16()
  serial = input.varint_size()
  boot = input.be32()
  sent = read_time(edit input)
  reply = Reply { child, serial, boot, sent, more: (flags & has_more) != 0 }
  if (flags & ~has_more) == 0 { return reply }

  id = input.varint_size()
  body: Body = match flags & ~has_more {
    wire.has_payload => :payload(input.bytes(input.remaining()))
    wire.has_proposal => :proposal(read_schedule(edit input))
    else => fail Malformed {}
  }

  Reply { ..reply, mail: Mail { id, body } }
}

fn read_time(edit input: Cursor) -> Time {
  Time.of(input.varint_size() * 1us) else fail Malformed {}
}

fn read_length(edit input: Cursor) -> Length {
  Length.of(read_time(edit input)) else fail Malformed {}
}

fn read_schedule(edit input: Cursor) -> Schedule {
  period = read_length(edit input)
  width = read_length(edit input)
  lease = read_length(edit input)
  offset = read_time(edit input)
  if width > period { fail Malformed {} }
  Schedule { period, width, lease, offset }
}
