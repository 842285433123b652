# Notes

## Open questions
- **What does the rig's bus speak?** The spec says only that it's of the rig's own design. This
  program assumes a half-duplex line, with one request and one reply at a time, in frames of its
  own. They have to be replaced if the rig's differ.
- **Does the budget count only replies?** Here it counts every byte on the wire: the request, the
  reply and their framing. That's the safer reading of "no slot exceeds the bus bandwidth".
- **May a device be polled more often than its period?** Here it may, since the spec asks for "at
  least one slot" in each. That happens when its deadline needs it, or when the table fits no other
  way.

## What must always hold
1. No slot carries more bytes than my budget, in the plan or on the wire.
2. If my table is refused for its load, I'm told a slot that really overflows.
3. Every device in an accepted table has a slot in each of its periods.
4. While a device answers, its newest sample is never older than its deadline, whichever other
   devices have gone silent.
5. A silent device is flagged no later than one slot after its deadline passes, and never before.
6. Every sample in my log is what that device sent for that poll, and a normal stop loses none.
7. A dry run never touches the bus.
