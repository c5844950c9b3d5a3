# Reviews

## 2027-01-08, at 2bb4fda
Two bugs, both in crowds on a radio whose frames take time. None was found in leaving.

Tried, through tests and a caller that aren't committed:
- 1,500 random histories in the `World`, with transits from 0.2 to 60 ms, clocks up to 50,000 ppm, narrow windows and short leases. Children left, canceled and came back in the middle of calls, proposals, restores and one-way loss. Every rule held, and each side's reports came in a possible order.
- Leaving and coming back with extreme schedules, clocks and patiences, at time 0 and just before the end of time. Two million random byte strings as frames. A save of a million empty messages, with and without topics. Nothing panicked or was slow.
- Crowds of 52 to 1,000 children, at shared and spread offsets, with steady mail and with neighbors out of range.

Both bugs were seen with the `Crowd` of tests/airtimes.tests: the clocks agree, a frame arrives one frame's length after it leaves, and the parent isn't stepped while it's sending. The parent has 20 ppm, and the children have 100 ppm and ids from 0.

### Bug 1. In a shared window, the children with the highest ids get no mail
**Input.** Transit 5 ms, reply wait 30 ms, 3 ms a frame, nothing lost. 300 children share offset 0, with a period of a minute, windows of 20 ms and a lease of 24 hours. They start 15 ms apart, and all attach. From 5 min 30 s, each is sent a message once a minute for an hour, with 10 minutes to go.

**Right answer.** Every child gets mail, if late. README.md advises sharing offsets, and says that under overload mail takes "a period or several longer". NOTES.md lets a window run out of beacons, but doesn't say that the same children lose every time, or that an id is a priority.

**What it did.** Children 0 to 203 each got all 60 messages. Children 204 to 299 got none, and no beacon ever named one. By the end of the hour 4,896 of their messages had expired unsent, and nobody was reported lost. The parent's radio was busy for 37 s of that hour. A patience of 3 changes nothing. With 1,000 children, 796 get nothing. With windows of 60 ms, all 300 get everything.

**It needs no steady load.** Send each of the 300 just one message, with an hour to go, and take all but child 299 out of range. Its message expires unsent, though it's attached and listens in all 60 windows. If child 0 is the one that stays, its message is acknowledged. With windows of 8 ms, 52 children are enough.

### Bug 2. With a short reply wait, beacons still shut replies out
**Input.** The slow radio of tests/overloads.tests, with a reply wait of 150 ms in place of 360 ms, which `Network` accepts. That's a transit of 60 ms, 50 ms a frame and nothing lost. 200 children have a period of 10 s, windows of 240 ms at offsets 50 ms apart, and a lease of an hour. They start one a second. At 10 minutes each is sent a message (by `send_to`) with 5 minutes to go.

**Right answer.** All attach and get their mail, or else the user is told that this reply wait is too short. Rule 9 says that neither beacons nor replies can shut the other out, and README.md that an overloaded parent "slows down, but goes on delivering". Neither asks for a longer reply wait. The rule on turns doesn't forbid this, since it covers only a child that can still be answered.

**What it did.** 15 children still hadn't attached at 10 minutes. In the next 5 the children sent 10,629 polls, and the parent sent 5,684 beacons and 30 replies. After 30 periods, 171 of the 200 messages expired unsent. With an hour to go, 32 still did, and children in range reported `lost` 156 times. It's a cliff, at two transits and one frame: with a reply wait of 170 ms, 21 messages are acknowledged in the 5 minutes, and with 171 ms, all 200 are.

### For the owner to decide
These are gaps that README.md or NOTES.md names. Each was seen, and could hurt a user.
- **Leaving out of range can take days.** With a period of an hour and a lease of 30 days, `left` came after 8.7 days.
- **Cutting the power at `left` can still repeat a message.** A child was handed one and told to leave, and all its goodbyes were lost. A new `Child` with its id was then handed that message again. `left` doesn't say whether the goodbye was heard. An older save repeats mail too.
- **A proposal can undo a leaving.** If one is on its way when the child is told to leave, an app that agrees to every proposal sees `lost` and `attached`, and never `left`. demo/main.stet, which README.md offers as a start, agrees to every one.
- **A restarted child that's told to leave before its first step** reports `left` at once, while its parent goes on sending it beacons.
- **A boot that's used twice loses mail silently.** One save was restored twice with boot 2, and each run was given a message 0. The second was reported `acknowledged`, and the child was never handed it.
- **One late frame costs a later window too.** A child that was given a beacon 20 ms after it left, with a transit of 5 ms, was told to sleep until 6.8 ms into its next window, and so past that beacon.
- **Frames aren't signed,** so one made-up goodbye has the parent report `left` for a child that hasn't.

Harmless: NOTES.md says that a parent reports `lost` if no goodbye comes before the promise runs out. It reports `left` if one comes after that, but before its next step.

## 2027-01-08, second review, at 031d20c
Four more bugs, numbered on from those above, worst first. The code hasn't changed since that review.

Tried, from an outside project that added the package with `stet add` and isn't committed:
- Crowds of 100 to 400 recovering from an outage, saves that take time to write, and a parent whose clock ticks coarsely. The bugs are all here.
- 10,000 children starting at once with a fifth of all frames lost, all 65,536 ids on one parent, 200,000 messages for one child while its neighbors get mail, and ten years with drift and loss. Nothing panicked or was slow, and no frame was for a sleeping child.
- A save with odd topics and payloads of 10 MB, README.md's three examples, and the demo. All were right.

Unless a bug says otherwise, transit is 5 ms, the reply wait 30 ms, the parent has 20 ppm, and a child has 100 ppm, no patience, a period of a minute, windows of 20 ms at offset 0, and a lease of 24 hours. The clocks agree, a frame takes 1 ms, and none is lost. The parent isn't stepped while it's sending or writing. An outage loses every frame, both ways.

### Bug 3. After an outage, children that share a window recover about seven a period
**Input.** 200 children with a lease of an hour start 15 ms apart, and a frame takes 3 ms. There's an outage from 29 min 30 s to 39 min 30 s. As it ends, each is sent one message with 10 minutes to go.

**Right answer.** All renew and get their mail within a few periods, since the parent is in range and nearly idle. Without the outage, all 200 messages are acknowledged about a second after the next window opens.

**What it did.** 62 messages expired unsent. With no mail at all, both sides reported 43 children `lost` at 60 minutes, after they'd been back in range for 20. The parent's radio was busy for under 4 s in two hours. An outage of 3 minutes is enough to expire 16 messages. Windows of a second change nothing, and with drift and polls arriving in random order, 43 to 45 messages expired. Nothing expired or was lost with offsets 300 ms apart, or a `longest_retry` of a minute.

**It also breaks rule 11,** that missed windows never make a child lost sooner. Take 400 such children, no mail, and an outage from 5 min 30 s to 15 min 30 s. With no patience, none is lost. With a patience of 3, which README.md advises, 64 are lost at 60 minutes.

### Bug 4. With a slow save, one child in range gets no beacons and no mail
**Input.** One child. A save takes 10 ms to write, so the app drops the frame of any step that asks for one, as README.md says to. On each whole minute for an hour, the app sends a message with 10 minutes to go, and then steps the parent.

**Right answer.** The mail gets through. README.md says that after such a drop "the child asks again".

**What it did.** 70 beacons in a row came from steps that asked for a save. The child never asked, and all 60 messages expired unsent, while both sides showed it as attached. Sent on the half minute, or with instant writes, all 60 are acknowledged.

**One lost beacon can start it.** From 1 min 30 s, send a message each minute with 90 s to go. All 60 are acknowledged. Now lose just the beacon at 2 minutes, and all 60 expire unsent, even with windows of a second. With instant writes, that loss costs one message.

### Bug 5. With a slow save, a child gets no updates on a topic after an outage
**Input.** One child with a patience of 3, and saves as in bug 4. There's an outage from 5 min 30 s to 15 min 30 s. From then on, it's sent a message each minute for two hours, all on one topic, each with 10 minutes to go.

**Right answer.** It gets the newest message soon after the outage, since "the child asks again, and sending a message again needs no save".

**What it did.** It heard every beacon and polled once in each window, but was handed none of the 120. Each was replaced before it asked a second time, and the last was still waiting at the end. Without the outage, or with instant writes, all 120 are acknowledged.

### Bug 6. With a coarse parent clock, an accepted schedule never gets a beacon
**Input.** The parent's clock ticks every 10 ms, and that's added to `transit` (15 ms) and `jitter` (11 ms), as README.md says to. The reply wait is 90 ms. The parent is stepped at the first tick at or after `due`. One child has an offset of 3 ms, and is sent a message each minute for an hour, with 10 minutes to go.

**Right answer.** It gets its mail, or else the user is told that this schedule can't work. The documents ask only for a window that's wider than `transit`.

**What it did.** Both sides showed it as attached, no beacon was ever sent, and all 60 messages expired unsent. It's the same with an offset of 5 ms. With 0 or 7 ms, all 60 are acknowledged.

### For the owner to decide
README.md or NOTES.md names both of these.
- **One dead message can block a whole restore.** A save held 100 live messages, and a proposal of 8 ms windows whose deadline had passed 59 minutes before. Once `transit` was raised to 10 ms, `restore` refused the save, and no option leaves that one out.
- **Each save holds all the waiting mail, so a backlog wears out flash.** Queuing and then delivering 200 messages of 83 bytes asked for 4.5 MB of writes, and 1,000 asked for 113 MB.
