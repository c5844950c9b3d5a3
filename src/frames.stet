// What a parent and its children say to each other.

import ./clocks { Time }
import ./schedules { Promise, Schedule }

pub type ChildId = u16

// A parent numbers its messages from 0, in the order that it was given them.
pub type MessageId = Size

// Tells one run of a parent from the next. Its clock means nothing in another, and an id is the
// same message's there only if a save has carried it over.
pub type Boot = u32

pub type Frame = beacon(Beacon) | poll(Poll) | reply(Reply)

// Sent once in each of a child's windows. It gives the parent's time, and says who has mail.
pub data Beacon { boot: Boot, sent: Time, pending: List<ChildId> }

// A child's one frame, which attaches, renews, reschedules, asks for mail, acknowledges it and
// says goodbye.
pub data Poll {
  child: ChildId,
  serial: Size,        // Counts up with each poll.
  listens_for: Time,   // The child waits this long, on the parent's clock, for one reply.
  boot: Boot? = none,  // The run of the parent that the next two fields are meant for.
  received: MessageId? = none,
  promise: Promise? = none,
  is_goodbye: Bool = false,  // The child is leaving, and wants no mail.
} where not is_goodbye or promise is none

// Confirms the poll with the same serial, and carries the child's oldest message.
pub data Reply {
  child: ChildId,
  serial: Size,
  boot: Boot,
  sent: Time,
  mail: Mail? = none,
  more: Bool = false,  // Another message is waiting behind this one.
}

pub data Mail { id: MessageId, body: Body }
pub type Body = payload(List<u8>) | proposal(Schedule)
