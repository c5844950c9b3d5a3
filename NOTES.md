# Notes

## Open questions
SPEC.md is a short brief. These are the readings that were chosen.
- **Does mail go both ways?** Only from the parent to its children. The parent always listens, so a child can send it readings at any time without this package.
- **Who decides a schedule?** The child, whose battery pays for it. The parent can propose one, and confirms whichever the child promises.
- **The brief names "delivered or expired", and then "acknowledged, replaced or expired".** The three are used, and delivered means acknowledged.
- **What replaces a message?** A later one for the same child with the same topic. A message with no topic is never replaced.
- **What if a message arrives, but its acknowledgment isn't back by the deadline?** It's expired, and the outcome says that it was sent, and so may have arrived.
- **What survives a restart?** Nothing is saved. Mail that a parent held when it lost power gets no outcome, and a child that restarts before its acknowledgment is heard gets that message again.

## Rules that must always hold
1. The parent transmits to a child only while that child has promised to listen.
2. A child listens whenever it has promised to, however the clocks drift within their tolerances.
3. The old schedule is honored until the new one is confirmed.
4. Every message ends exactly once, as acknowledged, replaced or expired.
5. An acknowledged message has reached its child, and a child is never handed a message twice.
6. A child that lost contact finds its parent again once frames get through, and its radio stays off nearly always meanwhile.
