# buspoll

Polls the instruments on one shared serial bus. It plans which devices go in each time slot, polls
them with a task for each, adds their samples to a CSV log, and flags any device that goes silent.

Build it with `stet release -o out/buspoll`. To try it with no rig, on instruments whose oven is dead:

    out/buspoll demo/rig.table --dry-run
    python3 demo/instruments.py demo/rig.table 5 oven > port.log &
    sleep 1
    out/buspoll demo/rig.table --bus "$(cat port.log)" --log samples.log --for 2s

Without `--for`, it polls until Ctrl-C or SIGTERM. It exits with 0 after a normal stop, 1 if the
table is refused, 2 if it can't begin, and 3 if the bus, the log or standard output fails.

While a run or a probe holds a port, another on it is refused at once, even as root or through a
link. It exits with 2, says `can't use the bus PORT: it's in use`, and leaves the port and its log
alone. There's nothing to set up, or to clean up after a kill. Only a second device file for the
port, as `mknod` makes, gets root past this.

## The slot table

    slot 50ms     # how long each slot lasts
    budget 100    # the most bytes in a slot
    baud 115200   # the line's speed, with 8 data bits, no parity and 1 stop bit
    answer 2ms    # optional: the answer time of each device that has none of its own

    device strain address=1 period=50ms  reply=12 deadline=100ms
    device flow   address=2 period=100ms reply=30 deadline=250ms answer=10ms

A device's *answer time* is how long it needs to answer, besides its bytes' time. It's whole
milliseconds from 1ms to 1h, and 1ms unless the table sets it.

A poll costs its reply size and 10 bytes of request and framing. A period has to be at least one
slot, and a deadline at least two. A device is polled more often than its period if its deadline
needs that, or if the planner finds no layout at the periods that were asked for. The dry run shows
how often.

A plan polls each device at a fixed gap. Before it refuses a table, the planner tries shorter gaps
too, but it limits its search to about a second, so it can refuse a table that some layout would
fit. These tables were drawn from layouts that fit their budget exactly, and then up to half of
their devices were given periods of 10s to 1h, with 50ms slots:

| Devices | Tables | Refused | Refused with a tenth more budget | Most extra budget needed |
|-|-|-|-|-|
| 8 | 500 | 0 | 0 | none |
| 12 | 1,000 | 0 | 0 | none |
| 24 | 200 | 56 | 30 | 36% |
| 48 | 200 | 114 | 46 | 42% |

Of about 4,000 other tables of 6 to 12 devices, each at its least budget, none was refused once its
slow periods were lengthened to as much as an hour, or with a larger budget. A small table can still
be missed: a different search fitted 2 of 3,000 tables of 10 to 12 devices in 2 or 3 fewer bytes.

With answer times, the planner spreads the slow devices out. It missed at most 18 of 240 drawn
tables of 24 or 48 devices at the shortest slot known to fit, and none with a twentieth more.

## The bus

    request:  A5 address sequence crc crc
    reply:    5A address sequence data... crc crc

The checksum is CRC-16/MODBUS, low byte first, and lets about 1 in 65,536 garbled frames through.
The bus carries one exchange at a time.

A slot *fits* if it's within the budget, and its bytes' time and its devices' answer times add up to
no more than its length. A table is refused unless the planner finds a layout in which every slot
fits. The refusal names a slot that's over the budget, or else the one that needs the most time:

    buspoll: slot 0 overflows: it needs 21ms for a, b, c, and a slot is 20ms

A slot's spare time is shared equally among its polls. A device's *given time* is its answer time
plus that share, in its tightest slot, and each poll gets at least that besides its bytes' time. The
dry run shows both, as `answer` and `given`.

If the table sets no answer time, a refusal says that the slot leaves less than 1ms each to answer.
The dry run then has neither column, and ends with the least given time:

    Each device has 20ms to answer.

The given time has to cover the delays of the instrument, the adapter and the machine. A slower
instrument may go stale, and its late replies can talk over the next device's.

The instruments' frames can't change, which leaves two limits:
- **A frame has no length,** and one with a zero byte after it is also a valid frame that's a byte
  longer. So if the table's size is one too small, about 1 reply in 256 is logged without its last
  byte. If it's one too large, and a stray zero follows the reply, that's logged with a wrong last
  byte.
- **The sequence number repeats every 256 polls,** counting retries. So a reply that's exactly 256
  polls late, from an instrument that queues its requests, is logged as new. So is an earlier run's
  late reply, if it has this poll's number and comes after the request.

## Asking once more

With `--retry`, a device whose planned poll times out, or whose reply is damaged, is asked once
more. That's a new request with the device's next sequence number. Its answer is an ordinary
`sample` row, with the time that the retry was asked for, and its `poll` or `timeout` record also
has `"retry":1`.

A retry goes as soon as a slot has room for it: the budget has to have its bytes, and the slot their
time and the device's given time, beside the same for each planned poll that's still to come. So on
a full bus there may be no retry, and a device that's given a whole slot needs an empty one.

A retry isn't retried, and nor is a missed poll. None is sent to a device that's flagged stale, or
after a stop, and once the device's next planned poll is due, that takes the retry's place. The
option doesn't change the plan, and a dry run ignores it.

**On a lightly loaded bus, `--retry` may save no stale flag.** The lighter the load, the longer a
device's given time, and a retry needs room for all of it. The remedy is a shorter period. Two
devices with 50ms slots and 150ms deadlines had 11 flags from 11 timeouts at a period of 100ms, and
none from 19 at 50ms.

## Finding the slow instruments

    out/buspoll demo/rig.table --bus PORT --probe

A probe asks each device five times, in the table's order and within the byte budget. Besides the
bytes' time, it waits up to a second for each reply, or the given time if that's longer. It writes
no log, and prints a line as each device is done:

    strain0: 5 of 5 answered, slowest 2ms, given 3ms: ok
    tc0: 5 of 5 answered, slowest 11ms, given 3ms: too slow
    flow0: 4 of 5 answered, slowest 2ms, given 3ms: unreliable
    oven: 0 of 5 answered: silent

`slowest` is the longest time from a request to its reply's end, less the bytes' time. It's rounded
up, so it can be copied into the table as `answer=11ms`. A probe exits with 0 if every device is ok,
and with 4 if one isn't or a signal cuts it short. Its failures have a run's codes, and it can't
have `--log`, `--for` or `--retry`.

## What a run writes

    time,device,data,event
    2027-01-07T08:43:37.311Z,strain,000102030405060708090a0b,sample
    2027-01-07T08:43:37.812Z,oven,,stale

An event is `sample`, `stale` or `recovered`, and a sample's time is when it was asked for. Standard
output gets a JSON record for each timeout, missed poll, stale device and recovery, and with
`--verbose` for each poll. A `poll missed` record stands for `count` of a device's polls in a row,
from the one in `slot`.

A log that exists must be a plain file, a link to one, or `/dev/null`. If it isn't empty, its whole
first line must be `time,device,data,event`, where CR LF is fine. What follows isn't checked.
Otherwise the run exits with 2 before it opens the bus, and says `the log NAME isn't a plain file`
or `the log NAME isn't a sample log`. A dry run ignores the log.

**Don't send standard output to the log's own file,** as in `--log /dev/stdout > out.csv`. That's
accepted, and the log then gets the JSON records among its rows.

If standard output fails, as on a full disk, the polling and the log go on to the stop. The run then
says `the output is incomplete` and exits with 3, unless it has a failure of the bus or the log to
report. A pipe whose reader is slow, or has closed it, isn't a failure.

Nor is a terminal that's paused or has stopped reading, as over a stalled ssh link, unless it's left
with half a record at the stop. The run then says `the output is incomplete` and exits with 3 within
a few seconds, though no sample is lost. That message is lost too if standard error has stalled.

## What's proved and what's tested

**The plan.** The search isn't proved, so each plan is checked before it's used. It's proved that a
run has one plan, made from the table that was read, and that this is the plan that's printed,
probed, or metered and polled. In it:
- Every slot fits, however long the run.
- Each device's given time is at least its answer time, and each of its slots can spare the
  difference for every one of its polls. That it's no less than they can spare is only tested.
- One of each device's slots begins in every stretch of time as long as its period.
- A sample that's asked for in one of a device's slots is within its deadline until the next ends.
- No two devices share a name or an address.

**A refusal.** It's proved that its slot doesn't fit in the layout that was checked, and that it has
that slot's bytes, time and devices, in the table's order. If the table sets answer times and it's
refused for time, no slot of that layout needs more. That doesn't show that no other layout fits.

**The polling.** A *turn* is the time that's set aside for one request and its reply. It's *on time*
if it's asked for just as its slot begins, or no later than the turn before it was to end. A real
machine wakes a little late, so its turns can be shorter than is said here. It's only tested that
the wait for a reply lasts to the end of its turn, and no longer. These are proved, by the program's
own clock:
- Apart from retries, each device asks for a turn only in its own planned slots, and once in each.
  It passes over one only if that slot is already over.
- A request is sent only after a turn is granted, to that device's address. A turn lies within its
  slot and is charged that device's bytes, and the turns of a slot, with its retries, never add up
  to more than the budget.
- While a slot's turns are on time, and until it has a retry, each has its bytes' time, its device's
  answer time and its share of the slot's spare time, to within a microsecond.
- Opening the port only succeeds if the system agreed to lock it, to reserve it and to set the
  table's speed. The system is asked to free it again when the run stops or fails.
- A run that doesn't get the lock leaves the port's modes, speed and reservation alone, and doesn't
  poll or create its log.
- A run only opens the bus or writes a file once its log has passed the check, so one that's refused
  for its log does neither.
- A dry run doesn't open the bus or write a file.

**Retries.** It's proved that:
- Without `--retry` there are none, and each turn is worked out as above.
- A planned poll is retried at most once, and only after its turn has ended with no reply. A retry
  isn't retried.
- None is granted to a device that's flagged, or in or after its next planned slot.
- A retry's turn has its bytes' time and its device's answer time. If it's on time, it has the whole
  given time, to within a microsecond.
- Even if a retry gets no answer, its slot still has the bytes and the given time for each planned
  poll that's still to come.

It's only tested that those polls then each get their given time, and that a retry is sent as soon
as there's room.

**A stop.** It's proved that each request, in a run or a probe, is only sent once a look of its own
has found no stop. That the look sees every signal that has come, even one that came while the
program was paused by Ctrl-Z, is only tested. A stop or a pause that lands in the few microseconds
between the look and the write can't hold that request back.

**Samples and flags.** These are proved of the events that are handed to the log:
- A sample is the data of a whole frame with its poll's address, number and size and a matching
  checksum, among the bytes that were read after the request. Each such reply that's found is
  recorded once, under that device's name and at the time that its turn was asked for.
- A flag is never early: it comes more than the device's deadline after that device's last sample.
- Every device's deadline is looked at between waits that ask for at most half a slot. A look flags
  a device that isn't flagged yet if its last sample is too old, and not otherwise.
- An event is kept until the log's next write, which adds all that are waiting or else fails. That
  a failed write ends the run with exit code 3 is only tested.

**The probe.** It's proved that:
- It only exits with 0 if it has asked every device five times, in the table's order, and each is
  ok.
- A device that's ok had a whole reply to each of its five requests, with that request's number and
  a matching checksum, and no time that was measured for it is over its given time. `too slow` means
  just that one is over the printed given time. Measuring the times is only tested.
- Each request is counted in full, and waits until the budget has room for it beside those that were
  counted within the last slot's length. That the count is kept from one request to the next, so
  that the wire stays within the budget, is only tested.
- It opens and frees the port as a run does, and writes no file and no JSON record.

**The records.** It's proved that the program doesn't exit with 0 if printing a record or a probe's
line has failed, unless the reader had closed the output or still wasn't reading at the stop. A run
also only exits with 0 if the runtime says that no output was lost. That this catches a half-printed
record, and that each poll and timeout gets its record, are only tested.

Two rules are checked at run time, and would end the program if they broke: that turns don't
overlap, and that a slot isn't asked for more polls, bytes or answer time than were planned.

The rest is only tested, in simulation and on a pseudo-terminal, and not on real hardware:
- The polling and the looks at deadlines go on until the stop.
- On a machine that keeps time, each device's planned polls go out in its own slots, and a silent
  device is flagged within a slot of its deadline. If no device answers later than it's given, the
  bytes on the wire stay within the budget, every answer is logged, and those that answer stay
  fresh, with or without `--retry`.
- When the polling goes on after a stall, every poll that it missed is reported, and the devices
  that went stale are flagged. A stall just as a request is sent can push that poll into a later
  slot, on top of that slot's budget.
- The planner finds a plan. On drawn tables of seven devices it's compared with every layout at
  fixed gaps, and on tables of ten, a longer period never needs a larger budget. Nor does one of up
  to an hour, on tables of up to twelve. With answer times, it's compared with every layout on
  tables of six.
- Which files are refused as the log, and that a log gets one header.
- The port really is reserved, and then freed. Its lock lasts as long as the run and keeps a second
  run out, and one of the runs that start together polls. These were only tried as root.
- A reply that was waiting before its request isn't a sample.
- Reading the table's values, working out a checksum, and the text of the plan, of a refusal, of the
  log's rows, of the JSON records and of a probe's lines.
- A probe's waits for a reply, and its stop at a signal.
- A failure of standard output costs no sample, and is reported with exit code 3.
- The log is written as the polling goes on, and a normal stop loses no sample, even of a poll
  that's under way, if its answer comes within 5 s.
