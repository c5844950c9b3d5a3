// What a parent and all of its children have to agree on.

import ./clocks { Length, Ppm, Time }
import ./frames { Body }
import ./schedules { Schedule }
import ./wire

// Every frame but a beacon or a payload has to fit whole, and the largest is a poll.
pub type FrameSize = Size where it >= wire.poll_size

pub data Network {
  // The longest that a frame takes, from the `now` at which one side's `step` returns it to the
  // `now` at which the other's `receive` is given it. It may be lost, doubled or overtaken.
  transit: Time,
  // How long a child waits for a reply. The poll and the reply may take a transit each. So may the
  // frame that the parent is sending when the poll comes, and a beacon that goes before the reply.
  reply_wait: Length,
  parent_ppm: Ppm,
  // The most bytes that the radio takes at once. IEEE 802.15.4 leaves 116 with short addresses.
  max_frame: FrameSize = 116,
} where reply_wait > 4 * transit

// The most bytes in one message.
pub fn Network.max_payload(self) -> Size { @max_frame - wire.reply_header_size }

// The most children that one beacon can name.
internal fn Network.max_pending(self) -> Size { (@max_frame - wire.beacon_header_size) / 2 }

// Refuses a schedule that couldn't work here. A frame has to fit in a window, and a renewal in the
// second half of a lease.
internal fn Network.check(self, schedule: Schedule) fails Refusal {
  if schedule.width <= @transit { fail :narrow_window }
  if schedule.lease <= 2 * @reply_wait { fail :short_lease }
}

// Refuses a message that's too large for a frame, or proposes a schedule that couldn't work.
internal fn Network.check_body(self, body: Body) fails Refusal {
  claim succeeds == @can_carry(body)

  match body {
    :payload(bytes) => if bytes.size > @max_payload() { fail :too_large(@max_payload()) }
    :proposal(schedule) => @check(schedule)
  }
}

internal spec fn Network.can_carry(self, body: Body) -> Bool {
  match body {
    :payload(bytes) => bytes.size <= @max_payload()
    :proposal(schedule) => schedule.width > @transit and schedule.lease > 2 * @reply_wait
  }
}

// Why a call was refused. It changed nothing.
pub type Refusal = time_went_back | too_large(Size) | narrow_window | short_lease

Refusal is Shown {
  fn text(self) -> Text {
    match self {
      :time_went_back => "the time is earlier than in the last call"
      :too_large(limit) => "a message can have at most {limit} bytes, given the network's max_frame"
      :narrow_window => "a window has to be wider than the network's transit"
      :short_lease => "a lease has to be more than twice the network's reply_wait"
    }
  }
}
