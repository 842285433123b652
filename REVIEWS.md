# Reviews

## 2027-01-07, at c327321

One small bug, and no wrong sample or panic. The first question below matters more than the bug.

### What was tried
All of it ran the built program on a pseudo-terminal, as root, and none on real hardware.
- 140 drawn rigs of up to 40 devices with `--retry`, damaged replies and dead devices, a third of
  them with stalls. The budget, the retry rules, sequence numbers, flags and samples all held.
- 256 devices, a 200,000-byte reply and slots of 2ms. A few answers were lost when the devices had
  only some 3ms each, which looks like this machine's delays. None was with a 1s slot.
- 150 drawn dry runs of up to 256 devices, which took at most 1.2 s. Tables at the limits, cut
  short, from a pipe, with CR LF, and with commas, quotes and non-ASCII letters in their names.
- A log that's renamed, replaced, cut, locked or reached through a link that changes during the run.
  A kill and a restart, an unplugged bus, and a probe of slow and unreliable devices.

### Bugs
**1. A run that's paused and then stopped sends one more request, even a retry.** That's what a
shell does for Ctrl-Z and `kill %1`.

    slot 200ms
    budget 200
    baud 115200
    device a address=1 period=10s reply=4 deadline=20s

- Input: run this with `--retry -v`, and let `a` be silent. Send SIGSTOP 100ms after the first
  request, SIGTERM 600ms after that, and SIGCONT 100ms later.
- Right: no more requests. The ticket and README.md say that no retry is sent after a stop, and
  NOTES.md that "a stop sends no more requests".
- Seen: in 9 of 10 runs a retry went out after SIGCONT, and its `timeout` record had `"slot":4` and
  `"retry":1`. SIGINT does the same. Without `--retry`, demo/rig.table sent one more planned poll in
  10 of 10. It was never more than one, its answer was logged, and the exit code was 0. A `--for`
  that ran out during the pause sent none.

### For the owner to decide
README.md and NOTES.md allow these, so they aren't counted as bugs.

**1. On a lightly loaded bus, `--retry` can save no stale flag at all.** A retry needs room for its
device's whole given time, and the lighter the load, the longer that is. NOTES.md asks about a
device that's alone in its slots, but two to a slot did no better. These ran for 10 s with
`slot 50ms`, `budget 200` and `baud 115200`. Each device had `period=100ms reply=4 deadline=150ms`,
which is one and a half periods as in the ticket, and answered in 2ms.

| Devices | Load | `--retry` | Damaged replies | Retries | Stale flags |
|-|-|-|-|-|-|
| 2 | 7% | no | 10 | 0 | 10 |
| 2 | 7% | yes | 10 | 0 | 10 |
| 4 | 14% | no | 20 | 0 | 20 |
| 4 | 14% | yes | 21 | 15 | 21 |

With four devices the retries came too late. `answer 3ms` in the table saved no flag either, and 36
devices with `period=1800ms` got no retry for 16 damaged replies. Neither the dry run nor the run
says that a device can't be retried. With 20 or 36 devices at `period=500ms deadline=750ms` and
`budget 400`, every damaged reply was retried and none was flagged. Should a retry need only the
answer time that the table sets, or the dry run at least say which devices can't be retried?

**2. A damaged reply is only retried once its turn is over, and a slot's last turn lasts to the
slot's end.** So a device that's polled in every slot isn't retried when it comes last. With three
such devices at 21% load, 18 of 48 damaged replies got no retry, and 15 cost a flag at
`deadline=100ms`. Should a whole reply with a bad checksum end its turn?

**3. A retry that a stall has made late is still sent, with too little time.** A device that answers
in 80ms, and is given 198ms of a 200ms slot, was retried 150ms into the slot. Its answer came after
the slot's end and was lost, and could have talked over another device's. Should that retry wait for
a later slot?

The owner has already accepted the frames' limits, and both showed as README.md says. A size that's
one too small logged 13 of 3,000 replies, and replies that were 256 polls late were logged as new.
