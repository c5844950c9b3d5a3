import codec

import ./mailrooms { Message, Outcome, Waiting }
import ./schedules { Schedule }

test "every save reads back as it was written" (save: Save) { expect decode(encode(save)) == save }

// It has every kind of body, topic and ending.
fn sample() -> Save {
  schedule = Schedule { period: 1m, width: 20ms, lease: 1h, offset: 5s }
  heat = Message { child: 1, body: :payload("21".bytes), deadline: 10m, topic: :named("heat") }
  proposal = Message { child: 2, body: :proposal(schedule), deadline: 20m, topic: :schedule }
  waiting = Map<MessageId, Waiting>.of_pairs([
    (3, Waiting { message: heat, sent_in: 6 }),
    (4, Waiting { message: proposal }),
  ])

  ended = mailrooms.Ending.all.map(ending => Outcome {
    id: Int(ending),
    child: 1,
    ending,
    was_sent: true,
  })

  Save { boot: 7, now: 1m, next_id: 5, backlog: Backlog { waiting, ended } }
}

test "a save that's already in someone's flash still reads" {
  stored = [
    "0000000700000000039387000000000000000005820ba572e8a304c541d85dfdc591efc0eed40001",
    "01c01da0010101c0bc85020101640382162c655884894b506bdfa2fdc51b0046c323c14380446865",
    "6174c1aa4442323101060482162c655884894b506bdfa2fdc51b008c8647c0ea65c19436847fa302",
    "c7cdde98fb1b00a493d61a404b4c1b0087930319204e02e0fad0439d",
  ]

  expect decode(codec.from_hex(stored.join("")) else panic("not hex")) == sample()
}

test "bytes that break the format are refused, even with the right checksum" {
  var saved = encode(sample())
  saved.truncate(saved.size - checksum_size)
  match each(0..4) {
    0 => saved[5] = 0xff   // After the end of time.
    1 => saved[12] = 0xff  // No id is so high.
    2 => saved.push(0)
    else => _ = saved.pop()
  }

  saved.put_be32(crc.crc32(0, saved))
  expect decode(saved) is none
}

test "blank flash isn't a save" {
  expect decode(List.filled(each(0..40), u8(each(0, 0xff)))) is none
}
