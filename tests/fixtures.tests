// The values that most of the tests in this folder start from.

import doze { ChildId, Device, MessageId, Network, Outcome }

pub const network = Network { transit: 5ms, reply_wait: 30ms, parent_ppm: 20 }
pub const sensor = Device { id: 0, ppm: 100 }

pub fn acknowledged(id: MessageId, child: ChildId = sensor.id) -> Outcome {
  Outcome { id, child, ending: :acknowledged, was_sent: true }
}
