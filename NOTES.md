# Notes

## Open questions
SPEC.md is a short brief. These are the readings that were chosen.
- **When does a child hear its parent again, for rule 15?** When it gets a reply, or its own beacon from the run that it knows. One that has no windows left, or whose parent has restarted, comes back at its next retry.
- **May a slow save cost a beacon if windows leave no gap for it?** Yes, since the parent isn't stepped during a write. It's written at a random time, so that no window is hidden time after time.
- **What of a topic that's updated faster than a save can be written and its child can ask again?** Its updates don't get through. Rules 4 and 5 need each sending saved first, so README.md tells the app to leave time between them.

## Rules that must always hold
1. The parent transmits to a child only while that child has promised to listen, whichever save it was restored from.
2. A child listens whenever it has promised to, however the clocks drift within their tolerances. That's every window that its parent may hold it to, even when only one direction is lost.
3. The old schedule is honored until the new one is confirmed.
4. Every message ends exactly once, as acknowledged, replaced or expired. For a saved message, that holds over all of the parent's runs, if it's saved when it asks and restored from its latest save.
5. An acknowledged message has reached its child, whichever save was restored. A child is never handed a message twice, unless it restarts, or its parent wasn't saved when it asked or was restored from an older save.
6. A child that lost contact, and isn't told to leave, finds its parent again once frames get through, and its radio stays off nearly always meanwhile.
7. However long an outage lasts, drift widens no window by more than a twentieth of its schedule's period, counting both ends together. The only exception is a clock so poor that drift passes that within ten periods, or within twenty reply waits, and then only within the longer of those two spans after it last heard its parent.
8. A child that hears that it has mail, is given a new schedule or is told to leave calls its parent promptly, even if it was in another call at the time. One that has never called leaves without calling.
9. Neither beacons nor replies can shut the other out. A child that can still be answered never waits through two beacons in a row, and a beacon that's due never waits through two replies in a row.
10. However poor its clock and however long its lease, a child promises nothing past its horizon.
11. With any patience, a child whose beacons all arrive sends no more polls than with none, and rule 6 still holds. Missed windows never cut a pause short, put off a call, or make a child lost sooner.
12. A child that's told to leave does so in the end, wherever it is, unless it's given a schedule first.
13. A child that has left uses no radio until it's given a schedule.
14. No child is left out of a shared window time after time while its neighbors are served, whatever their ids.
15. Once a child hears its parent again, an outage that's over doesn't keep it from its mail or its renewal. Its radio still stays off nearly always, even if its parent can't hear it.
16. Slow saves may delay mail, but never shut it out, for an app that does as README.md says. Rules 4 and 5 still hold for it.

## Other rules
- Mail goes only from the parent to its children.
- The child decides its schedule. The parent can propose one, and confirms whichever the child promises.
- Delivered means acknowledged. A message whose acknowledgment isn't back by its deadline is expired, and the outcome says that it was sent, and so may have arrived.
- A message with no topic is never replaced. One that can't come in time still replaces the earlier one on its topic, since its sender has withdrawn that.
- A child gets its messages oldest first. A replacement goes to the back of its queue.
- A message isn't sent if it could arrive at its deadline or later. One whose deadline has passed when it's given is accepted, replaces as usual, and expires at the next step.
- Mail is held for any id, attached or not, and any child that promises a schedule is attached. There's no limit on how much mail waits.
- Mail that's given after a window's beacon waits for the next window, or for the child's next poll if that's sooner.
- A payload can have `max_frame` less 33 bytes, which is 83 by default. `max_frame` is at least 73.
- A beacon names as many children as fit, which is 51 by default. The rest get another if the window has time left.
- Only being named uses up a child's turn, since a child with no mail takes no room in a beacon. Those that have never been named go first, by id. Turns aren't saved, so they start again when the parent does.
- A child that waited through a beacon is still owed its turn if it polls again, until a step finds nobody that can be answered. A child whose poll comes after the beacon left, even in the same microsecond, isn't owed one otherwise.
- A child whose promise runs out while it's in line for a beacon may be reported lost a few steps later, each of which is due at once.
- A schedule is refused unless its width is more than `transit`, and its lease more than twice `reply_wait`.
- A call is refused, and changes nothing, if its time is earlier than the last call's. Times run from 0 to a thousand years.
- After a poll with no reply, a child pauses for half to all of a limit, which doubles from `reply_wait` up to `longest_retry`. A reply starts the limit again. A new schedule, being told to leave, a beacon that names it, one in a window that it has promised, or any beacon while it's attached ends the pause. If one of the first three came while it was waiting for the reply, it pauses for a reply wait at most.
- A child's own beacon is one that names it, or left in a window that it has promised, even if it's lost or leaving. That brings the next limit down to two reply waits. If that was done less than 1,000 reply waits ago, with no reply since, it comes down only to half a period, or two reply waits if that's longer.
- A child takes the time from a beacon that it overhears, as it would from its own. It ignores other children's polls and replies, and beacons from another run of the parent.
- A child renews halfway through a lease by its own clock, but no later than three quarters of the way to when the promise could run out. It rests for a reply wait at least. Where that would leave the renewal less than a reply wait of the promise, it renews just soon enough to leave one, if it still can.
- Unless a child is leaving, contact is lost when the last confirmed promise runs out, even if beacons still come or a new schedule is waiting to be confirmed. The child then promises no more windows until it has a reply. The same goes for a child that's attaching, once a lease has passed since its last reply.
- A child whose time is too old to promise a new schedule renews the agreed one first, and promises the new one once a reply has given it the time. So a parent that hears a child but can't reach it may report the new schedule, and later the old one again.
- A new schedule whose lease has to be cut short is promised only in the first half of its horizon by the child's clock, and only while drift can't have taken the parent's clock past two thirds of it.
- If a poor clock is also too coarse to renew within its horizon, the horizon wins. A child in range can be lost if its clock really ticks more coarsely than about a quarter of its horizon, on the parent's clock. A `jitter` that's only declared that large does no such harm.
- At the end of a long silence, a poll leaves out a promise that could run out on its way. If it's answered, both sides report `lost`, and then `attached`.
- A child finds out that its parent has restarted when its next call is answered. Unless it's leaving, it reports `lost`, and then `attached`.
- A child saves nothing. If it restarts before its acknowledgment is heard, it gets that message again. It also forgets its promises, so it may sleep through beacons until it has attached again.
- If a child restarts so fast that its first poll comes within two transits of the last reply to it, that poll is ignored, and the child attaches when it tries again.
- A proposal replaces the last one for that child. Its being acknowledged means that it arrived, and not that the child agreed.
- A step asks for a save exactly when a message or a proposal was accepted in this run since the last step, or it returns an outcome, or it sends one of them for the first time in this run. A save that's taken unasked doesn't change that.
- Until a save that's owed is written, a `Saver` holds back each reply to a child for which a message has been sent for the first time, or has ended after it was sent. In the first case, a child that isn't attached gets the reply without its mail. A message counts as sent even if its reply was held back.
- A `Saver` takes a write to last for its `write` and a transit, and keeps it clear of the end of a promise as it does of a window.
- A save's age counts from the last call that wasn't refused, and restoring is such a call. Restored messages with no time left expire in the order of their ids, after the outcomes that were saved.
- A poll acknowledges a message only if it names the run of the parent that last sent it.
- A save is refused as damaged first, then for its boot, and then for a message that the network would refuse, even one with no time left. If there are several, it names one.
- A window that opened just as a frame left isn't counted as missed after that frame. The half period in which a child then calls is on its own clock.
- A call for missed windows never promises less than is already agreed.
- A call for missed windows is the renewal, made early. If it goes unanswered, the child pauses as after any other, and the old time to renew doesn't cut that short.
- A goodbye is a call that promises nothing, and it's retried like any other until the child has left. A child that has ever called sends at least one, and waits for its reply, even if it's lost or was never attached.
- A child whose goodbye isn't answered leaves once every promise that it has sent has run out, confirmed or not.
- If a leaving is canceled too late to stop the goodbye, and the child gets the reply, it reports `lost` and then `attached`. Its parent reports `left` and then `attached`.
- A child that's leaving keeps its schedule until it has left, or a reply shows that its parent holds none. It reports no `lost`, even one that was due before it was told. If its leaving is canceled, it reports that `lost` then.
- The reply to a call that a child made before it was told to leave counts as usual, so it may still report `attached` or `rescheduled`, or be handed a message or a proposal.
- Any schedule that cancels a leaving, or brings a child back, counts as a new one. A child that comes back still knows what mail it has had, and its pauses start again from `reply_wait`.
- A parent that hears no goodbye before the child's promise runs out reports `lost`.
