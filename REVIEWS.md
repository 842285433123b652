# Reviews

## 2027-01-07, at c327321

One small bug, and no wrong sample or panic. The first question below matters more than the bug.

### What was tried
All of it ran the built program on a pseudo-terminal, as root, and none on real hardware.
- 140 drawn rigs of up to 40 devices with `--retry`, damaged replies and dead devices, a third of
  them with stalls. The budget, the retry rules, sequence numbers, flags and samples all held.
- 256 devices, a 200,000-byte reply and slots of 2ms. A few answers were lost when the devices had
  only some 3ms each, which looks like this machine's delays. None was with a 1s slot.
- 150 drawn dry runs of up to 256 devices, which took at most 1.2 s. Tables at the limits, cut
  short, from a pipe, with CR LF, and with commas, quotes and non-ASCII letters in their names.
- A log that's renamed, replaced, cut, locked or reached through a link that changes during the run.
  A kill and a restart, an unplugged bus, and a probe of slow and unreliable devices.

### Bugs
**1. A run that's paused and then stopped sends one more request, even a retry.** That's what a
shell does for Ctrl-Z and `kill %1`.

    slot 200ms
    budget 200
    baud 115200
    device a address=1 period=10s reply=4 deadline=20s

- Input: run this with `--retry -v`, and let `a` be silent. Send SIGSTOP 100ms after the first
  request, SIGTERM 600ms after that, and SIGCONT 100ms later.
- Right: no more requests. The ticket and README.md say that no retry is sent after a stop, and
  NOTES.md that "a stop sends no more requests".
- Seen: in 9 of 10 runs a retry went out after SIGCONT, and its `timeout` record had `"slot":4` and
  `"retry":1`. SIGINT does the same. Without `--retry`, demo/rig.table sent one more planned poll in
  10 of 10. It was never more than one, its answer was logged, and the exit code was 0. A `--for`
  that ran out during the pause sent none.

### For the owner to decide
README.md and NOTES.md allow these, so they aren't counted as bugs.

**1. On a lightly loaded bus, `--retry` can save no stale flag at all.** A retry needs room for its
device's whole given time, and the lighter the load, the longer that is. NOTES.md asks about a
device that's alone in its slots, but two to a slot did no better. These ran for 10 s with
`slot 50ms`, `budget 200` and `baud 115200`. Each device had `period=100ms reply=4 deadline=150ms`,
which is one and a half periods as in the ticket, and answered in 2ms.

| Devices | Load | `--retry` | Damaged replies | Retries | Stale flags |
|-|-|-|-|-|-|
| 2 | 7% | no | 10 | 0 | 10 |
| 2 | 7% | yes | 10 | 0 | 10 |
| 4 | 14% | no | 20 | 0 | 20 |
| 4 | 14% | yes | 21 | 15 | 21 |

With four devices the retries came too late. `answer 3ms` in the table saved no flag either, and 36
devices with `period=1800ms` got no retry for 16 damaged replies. Neither the dry run nor the run
says that a device can't be retried. With 20 or 36 devices at `period=500ms deadline=750ms` and
`budget 400`, every damaged reply was retried and none was flagged. Should a retry need only the
answer time that the table sets, or the dry run at least say which devices can't be retried?

**2. A damaged reply is only retried once its turn is over, and a slot's last turn lasts to the
slot's end.** So a device that's polled in every slot isn't retried when it comes last. With three
such devices at 21% load, 18 of 48 damaged replies got no retry, and 15 cost a flag at
`deadline=100ms`. Should a whole reply with a bad checksum end its turn?

**3. A retry that a stall has made late is still sent, with too little time.** A device that answers
in 80ms, and is given 198ms of a 200ms slot, was retried 150ms into the slot. Its answer came after
the slot's end and was lost, and could have talked over another device's. Should that retry wait for
a later slot?

The owner has already accepted the frames' limits, and both showed as README.md says. A size that's
one too small logged 13 of 3,000 replies, and replies that were 256 polls late were logged as new.

## 2027-01-07, second review, at 401a943

Three bugs, and no wrong sample or panic. No sample was lost from a log that's a plain file. The
code is as it was for the review above, so its bug and questions still stand.

### What was tried
Again all of it ran the built program as root, on a pseudo-terminal and not on real hardware.
- 5,400 drawn tables of up to 12 devices, each at the least budget that it's accepted at, and then
  with its slowest periods lengthened to as much as an hour.
- Replies that come a byte at a time at 1,200 and 9,600 baud, in a run and a probe. An adapter's
  echo, a false start, a reply that's sent twice or holds another frame, and constant noise.
- Five minutes of 48 devices with `--retry` and 2% of replies lost. All 58,735 answers were logged
  in order, and the memory stayed at 3 MB. The first slots of 256 devices missed no poll.
- Standard output that's closed, a socket, the log's own file, or a terminal that's paused, unread
  or gone. A log that's a stream, a named pipe, a dangling link, at its size limit, or shared by two
  runs on two ports. Odd names in the JSON records and the log.

### Bugs
**1. A table of seven devices is refused at a budget of 48, though it's accepted at 47.** Asking for
a device less often can get a table refused too.

    slot 50ms
    budget 48
    baud 115200
    device a address=1 period=150ms reply=16 deadline=1s
    device b address=2 period=300ms reply=32 deadline=1s
    device c address=3 period=200ms reply=8  deadline=1s
    device d address=4 period=200ms reply=12 deadline=1s
    device e address=5 period=10s   reply=16 deadline=2h
    device f address=6 period=10m   reply=32 deadline=2h
    device g address=7 period=1h    reply=16 deadline=2h

- Input: `--dry-run` on this table.
- Right: a plan. The one that it prints for `budget 47` has at most 44 bytes in a slot. With
  `period=1s` for e, f and g it prints one for `budget 42`, which serves this table too.
- Seen: exit code 1, and `slot 1 overflows: it needs 60 bytes for b, c, and the budget is 48`. It's
  refused at 42 and 43, accepted from 44 to 47, refused from 48 to 59, and accepted at 60.
- How often: of 400 drawn tables of up to 12 devices at their least budget, 37 were refused once
  their periods of 1s or 2s were lengthened to between 10s and 1h. So were 72 of 5,000 tables of up
  to 9 devices. The smallest had 6.
- The owner has accepted that the planner can miss a layout, but was told that this takes dozens of
  devices, and a third more budget at worst. README.md still says so. This table fits in 42 and is
  refused at 59, which is 40% more. The tests that README.md cites for "a longer period never needs
  a larger budget" draw no period over 11 slots.

**2. A normal stop exits with 101 if the terminal has stopped reading,** as over a stalled ssh link.
- Input: run demo/rig.table with `-v --for 10s`, with every device answering, and with standard
  output on a pseudo-terminal whose other end is open but isn't read.
- Right: exit code 0, about 2 s after the stop. NOTES.md says that "a paused terminal counts as a
  slow reader", whose waiting records are just lost. README.md has no exit code 101.
- Seen: in 5 of 5 runs it exited with 101, 4 s after the stop, and said `The program couldn't write
  its standard output.` So did 5 of 5 that were stopped by SIGTERM, and one without `-v` that had
  many timeouts. The terminal had taken about 17 KB. The log had every sample. A terminal that's
  paused by Ctrl-S, and an unread socket, both gave 0.

**3. A log that's a stream gets its header again at every write.**
- Input: run demo/rig.table with `--log >(gzip > log.gz) --for 10s`. `--log /dev/stdout` into a pipe
  does the same.
- Right: one header and then the rows, as in README.md, or else a refusal, as a named pipe gets.
- Seen: 41 headers among 400 samples, with exit code 0 and no warning. A CSV reader takes 40 of them
  for rows, from a device called `device`.
- With `--log /dev/stdout -v` into a pipe that's first read after 2 s, a JSON record also landed in
  the middle of a sample's data, in 2 of 6 runs, again with exit code 0. That table had 40 devices
  with `period=80ms reply=64`, `slot 20ms`, `budget 1000` and `baud 1000000`.

### For the owner to decide
**1. Should a run refuse a log that isn't a sample log?** It only refuses its own table and bus.
With `--log other.table`, a slip of the shell's completion, it added its rows to another rig's slot
table and gave no warning. A CSV file with other columns got them too. Nothing that was there is
lost.
