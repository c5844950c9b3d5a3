# Reviews

## 2027-01-08, at 2bb4fda
Two bugs, both in crowds on a radio whose frames take time. None was found in leaving.

Tried, through tests and a caller that aren't committed:
- 1,500 random histories in the `World`, with transits from 0.2 to 60 ms, clocks up to 50,000 ppm, narrow windows and short leases. Children left, canceled and came back in the middle of calls, proposals, restores and one-way loss. Every rule held, and each side's reports came in a possible order.
- Leaving and coming back with extreme schedules, clocks and patiences, at time 0 and just before the end of time. Two million random byte strings as frames. A save of a million empty messages, with and without topics. Nothing panicked or was slow.
- Crowds of 52 to 1,000 children, at shared and spread offsets, with steady mail and with neighbors out of range.

Both bugs were seen with the `Crowd` of tests/airtimes.tests: the clocks agree, a frame arrives one frame's length after it leaves, and the parent isn't stepped while it's sending. The parent has 20 ppm, and the children have 100 ppm and ids from 0.

### Bug 1. In a shared window, the children with the highest ids get no mail
**Input.** Transit 5 ms, reply wait 30 ms, 3 ms a frame, nothing lost. 300 children share offset 0, with a period of a minute, windows of 20 ms and a lease of 24 hours. They start 15 ms apart, and all attach. From 5 min 30 s, each is sent a message once a minute for an hour, with 10 minutes to go.

**Right answer.** Every child gets mail, if late. README.md advises sharing offsets, and says that under overload mail takes "a period or several longer". NOTES.md lets a window run out of beacons, but doesn't say that the same children lose every time, or that an id is a priority.

**What it did.** Children 0 to 203 each got all 60 messages. Children 204 to 299 got none, and no beacon ever named one. By the end of the hour 4,896 of their messages had expired unsent, and nobody was reported lost. The parent's radio was busy for 37 s of that hour. A patience of 3 changes nothing. With 1,000 children, 796 get nothing. With windows of 60 ms, all 300 get everything.

**It needs no steady load.** Send each of the 300 just one message, with an hour to go, and take all but child 299 out of range. Its message expires unsent, though it's attached and listens in all 60 windows. If child 0 is the one that stays, its message is acknowledged. With windows of 8 ms, 52 children are enough.

### Bug 2. With a short reply wait, beacons still shut replies out
**Input.** The slow radio of tests/overloads.tests, with a reply wait of 150 ms in place of 360 ms, which `Network` accepts. That's a transit of 60 ms, 50 ms a frame and nothing lost. 200 children have a period of 10 s, windows of 240 ms at offsets 50 ms apart, and a lease of an hour. They start one a second. At 10 minutes each is sent a message (by `send_to`) with 5 minutes to go.

**Right answer.** All attach and get their mail, or else the user is told that this reply wait is too short. Rule 9 says that neither beacons nor replies can shut the other out, and README.md that an overloaded parent "slows down, but goes on delivering". Neither asks for a longer reply wait. The rule on turns doesn't forbid this, since it covers only a child that can still be answered.

**What it did.** 15 children still hadn't attached at 10 minutes. In the next 5 the children sent 10,629 polls, and the parent sent 5,684 beacons and 30 replies. After 30 periods, 171 of the 200 messages expired unsent. With an hour to go, 32 still did, and children in range reported `lost` 156 times. It's a cliff, at two transits and one frame: with a reply wait of 170 ms, 21 messages are acknowledged in the 5 minutes, and with 171 ms, all 200 are.

### For the owner to decide
These are gaps that README.md or NOTES.md names. Each was seen, and could hurt a user.
- **Leaving out of range can take days.** With a period of an hour and a lease of 30 days, `left` came after 8.7 days.
- **Cutting the power at `left` can still repeat a message.** A child was handed one and told to leave, and all its goodbyes were lost. A new `Child` with its id was then handed that message again. `left` doesn't say whether the goodbye was heard. An older save repeats mail too.
- **A proposal can undo a leaving.** If one is on its way when the child is told to leave, an app that agrees to every proposal sees `lost` and `attached`, and never `left`. demo/main.stet, which README.md offers as a start, agrees to every one.
- **A restarted child that's told to leave before its first step** reports `left` at once, while its parent goes on sending it beacons.
- **A boot that's used twice loses mail silently.** One save was restored twice with boot 2, and each run was given a message 0. The second was reported `acknowledged`, and the child was never handed it.
- **One late frame costs a later window too.** A child that was given a beacon 20 ms after it left, with a transit of 5 ms, was told to sleep until 6.8 ms into its next window, and so past that beacon.
- **Frames aren't signed,** so one made-up goodbye has the parent report `left` for a child that hasn't.

Harmless: NOTES.md says that a parent reports `lost` if no goodbye comes before the promise runs out. It reports `left` if one comes after that, but before its next step.
