# Notes

## Rules that must always hold
The tests refer to these by number.

1. The parent transmits to a child only while that child has promised to listen, whichever save it was restored from.
2. A child listens whenever it has promised to, however the clocks drift within their tolerances. That's every window that its parent may hold it to, even when only one direction is lost.
3. The old schedule is honored until the new one is confirmed.
4. Every message ends exactly once, as acknowledged, replaced or expired. For a saved message, that holds over all of the parent's runs, with a `Saver` or without, if it's saved when it asks and restored from its latest save.
5. An acknowledged message has reached its child, whichever save was restored. A child is never handed a message twice, unless it restarts, or its parent wasn't saved when it asked or was restored from an older save. Both hold with a `Saver` or without.
6. A child's radio stays off nearly always, with any patience, and even if it has lost contact or its parent can't hear it. If its beacons all arrive, a patience costs it no polls.
7. However long an outage lasts, drift widens no window by more than a twentieth of its schedule's period, counting both ends together. The only exception is a clock so poor that drift passes that within ten periods, or within twenty reply waits, and then only within the longer of those two spans after it last heard its parent. Whatever its clock and its lease, a child promises nothing past its horizon.
8. A child that hears that it has mail, is given a new schedule or is told to leave calls its parent promptly, even if it was in another call at the time. One that has never called leaves without calling.
9. Neither beacons nor replies can shut the other out. A child that can still be answered never waits through two beacons in a row, and a beacon that's due never waits through two replies in a row.
10. A child that lost contact, and isn't told to leave, finds its parent again once frames get through. Once any child gets a reply, or its own beacon from the run that it knows, an outage that's over doesn't keep it from its mail or its renewal. One that has no windows left, or whose parent has restarted, comes back at its next retry.
11. Missed windows never cut a pause short, put off a call, or make a child lost sooner.
12. A child that's told to leave does so in the end, wherever it is, unless it's given a schedule first. It then uses no radio until it's given one.
13. No child is left out of a shared window time after time while its neighbors are served, whatever their ids.
14. Slow saves may delay mail, but never shut it out, for an app that does as README.md says. That includes leaving time between the updates on a topic, since rules 4 and 5 need each first sending to be saved before it leaves.

## Other rules

### Mail
- Mail is held for any id, attached or not.
- Delivered means acknowledged. A message whose acknowledgment isn't back by its deadline is expired, and the outcome says that it was sent, and so may have arrived.
- A child gets its messages oldest first. A replacement goes to the back of its queue, and a message with no topic is never replaced.
- A message isn't sent if it could arrive at its deadline or later, but it still replaces the earlier one on its topic. One whose deadline has already passed is accepted, and expires at the next step.
- Mail that's given after a window's beacon waits for the next window, or for the child's next poll if that's sooner.
- A poll acknowledges a message only if it names the run of the parent that last sent it.
- A proposal replaces the last one for that child. Its being acknowledged means that it arrived, and not that the child agreed.

### Beacons and replies
- A full beacon is followed by another if the window has time left. Children that have gone longest without being named go first, and the others' mail waits for a later window. Only being named uses up a child's turn, since a child with no mail takes no room in a beacon. Those that have never been named go before the rest, by id. Turns aren't saved, so they start again when the parent does.
- When a beacon and a reply are both due, the beacon goes first, unless the last frame was a beacon and a child that waited through it can still be answered. Then the earliest caller gets its reply. The beacon goes at the next step if it can still arrive in its window, and serves every other window that has opened by then.
- A child can still be answered for `reply_wait` less two transits after its poll comes, and gets no reply after that. One that waited through the last beacon still counts if it polls again, until a step finds nobody that can be answered. A child that only began to wait after the beacon left, even in the same microsecond, didn't wait through it.
- A child takes the time from a beacon that it overhears, as it would from its own. It ignores other children's polls and replies, and beacons from another run of the parent.

### Schedules and promises
- The child decides its schedule. The parent can propose one, but it attaches any child that makes a promise, and confirms whichever schedule that is for.
- A method is refused, and changes nothing, if its time is earlier than the last one that was given.
- A lease that reaches past the horizon is reported on both sides as it was asked for, though the promise ends at the horizon, and is renewed halfway there.
- Otherwise a child renews halfway through a lease by its own clock, but no later than three quarters of the way to when the promise could run out. In either case, it rests for a reply wait at least. Where that would leave the renewal less than a reply wait of the promise, it renews just soon enough to leave one, if it still can.
- A new schedule whose lease has to be cut short is promised only in the first half of its horizon by the child's clock, and only while drift can't have taken the parent's clock past two thirds of it. After that, the child renews the agreed schedule first, and promises the new one once a reply has given it the time. So a parent that hears a child but can't reach it may report the new schedule, and later the old one again.
- At the end of a long silence, a poll leaves out a promise that could run out on its way. If it's answered, both sides report `lost`, and then `attached`.
- If a poor clock is also too coarse to renew within its horizon, the horizon wins. A child in range can be lost if its clock really ticks more coarsely than about a quarter of its horizon, on the parent's clock. A `jitter` that's only declared that large does no such harm.

### Losing contact
- After a call with no reply, a child pauses for half to all of a limit, which doubles from `reply_wait` up to `longest_retry`, and starts again at a reply. Its *own* beacon is one that names it or left in a window that it has promised, even if it's lost or leaving.
  - A new schedule, being told to leave, its own beacon, or any beacon while it's attached ends the pause. If one of the first two, or a beacon that names it, came while it was waiting for the reply, it pauses for a reply wait at most.
  - Its own beacon also brings the next limit down to two reply waits. If that was done less than 1,000 reply waits ago, with no reply since, the limit comes down only to half a period, or two reply waits if that's longer.
- A call for missed windows is the renewal, made early, so nobody reports anything if only beacons were lost. It never promises less than is agreed. If it goes unanswered, the old time to renew cuts no pause short. The half period in which it's made is on the child's clock, and a window that opened just as a frame left isn't counted as missed after that frame.
- Unless a child is leaving, contact is lost when the last confirmed promise runs out, even if beacons still come or a new schedule is waiting to be confirmed. The child then promises no more windows until it has a reply. The same goes for a child that's attaching, once a lease has passed since its last reply.
- A parent reports `lost` at the step that finds that a child's promise has run out. If the child is in line for a beacon, that may be a few steps later, each of which is due at once. A goodbye that comes before that step is reported as `left` instead, even if the promise had run out.

### Leaving
- A goodbye is a call that promises nothing, and it's retried until the child has left. A child that has ever called sends at least one, and waits for its reply, even if it's lost or was never attached. If none is answered, it leaves once every promise that it has sent has run out, confirmed or not.
- A goodbye acknowledges the last message that the child got, and fetches no more. The parent reports `left` only if the child was attached, and sends it no more beacons. A parent from before this package had goodbyes can't decode one, and reports `lost`.
- A child that has left has no schedule, and ignores frames.
- A child that's leaving keeps its schedule until it has left, or a reply shows that its parent holds none. The reply to an earlier call may still have it report `attached` or `rescheduled`, or hand it a message or a proposal. It reports no `lost`, even one that was due before it was told, unless its leaving is canceled.
- Any schedule that cancels a leaving, or brings a child back, counts as a new one. A child that comes back still knows what mail it has had, and its pauses start again from `reply_wait`.
- If a leaving is canceled too late to stop the goodbye, and the child gets the reply, it reports `lost` and then `attached`. Its parent reports `left` and then `attached`.

### Restarts and saves
- A child finds out that its parent has restarted when its next call is answered.
- A child that restarts before its acknowledgment is heard gets that message again. It also forgets its promises, so it may sleep through beacons until it has attached again.
- If a child restarts so fast that its first poll comes within two transits of the last reply to it, that poll is ignored, and the child attaches when it tries again.
- A time that the parent refused doesn't count toward a save's age, and the time that it was restored with does. Restored messages with no time left expire in the order of their ids, after the outcomes that were saved.
- A save is refused as damaged first, then for its boot, and then for a message that the network would refuse. If there are several, it names one.
- Until a save that's owed is written, a `Saver` holds back each reply to a child for which a message has been sent for the first time, or has ended after it was sent. In the first case, a child that isn't attached gets the reply without its mail. A message counts as sent even if its reply was held back.
- A `Saver` takes a write to last for its `write` and a transit, and keeps it clear of the end of a promise as it does of a window. It leaves as long between two writes as one takes. If windows leave no gap, a write costs beacons, since the parent isn't stepped during one.
