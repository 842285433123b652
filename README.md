# buspoll

buspoll samples the instruments of a test rig that share one serial bus. You list them in a table,
with how often each should be read. buspoll divides the bus's time into *slots*, and plans which
devices to poll in each, so that no slot carries more bytes than your budget. It then polls them,
adds their samples to a CSV log, and flags as *stale* any device whose newest sample is too old.

## From a table to a log

These steps run as shown from the project's top folder, and need no rig. Your times and readings
may differ. First build the program:

    stet release -o out/buspoll

**1. Write a table.** Each device has an address, a period, its reply's size in bytes, and a
deadline, which is the oldest that its newest sample may get.

    mkdir -p run && cd run
    cat > rig.table <<END
    slot 100ms
    budget 60
    baud 115200
    device strain address=1 period=200ms reply=8  deadline=400ms
    device flow   address=2 period=400ms reply=4  deadline=1s
    device oven   address=3 period=400ms reply=16 deadline=500ms
    END

**2. See the plan in a dry run,** which doesn't touch the bus.

    ../out/buspoll rig.table --dry-run

It prints how often each device is polled, and the load of each slot:

    device  bytes  period  deadline  polled every
    strain     18   200ms     400ms         200ms
    flow       14   400ms        1s         400ms
    oven       26   400ms     500ms         400ms

    slot  bytes  load  devices
       0     26   44%  oven
       1     18   30%  strain
       2     14   24%  flow
       3     18   30%  strain

    The plan repeats every 4 slots of 100ms. The fullest has 26 of 60 bytes.
    Each device has 97ms to answer.

**3. Probe the instruments,** to measure how long each takes to answer. On a rig, `--bus` is a
serial port such as `/dev/ttyUSB0`. Here a script plays them for ten minutes, with a dead oven.

    python3 ../demo/instruments.py rig.table 600 oven > port &
    sleep 1
    ../out/buspoll rig.table --bus "$(cat port)" --probe

It prints a line for each device, and exits with 4 because of the oven:

    strain: 5 of 5 answered, slowest 1ms, given 98ms: ok
    flow: 5 of 5 answered, slowest 3ms, given 98ms: ok
    oven: 0 of 5 answered: silent

**4. Copy the answer times** from `slowest` to the devices' lines, so that the plan allows for them.

    sed -i '/strain/s/$/ answer=1ms/; /flow/s/$/ answer=3ms/' rig.table

**5. Poll.** Without `--for`, the run goes on until Ctrl-C or SIGTERM.

    ../out/buspoll rig.table --bus "$(cat port)" --log samples.csv --for 650ms

It reports the oven's silence in JSON records:

    {"time":"2027-01-07T20:45:35.677Z","level":"warn","msg":"timeout","device":"oven","slot":1,"slot_bytes":26}
    {"time":"2027-01-07T20:45:36.029Z","level":"error","msg":"stale","device":"oven","deadline":"500ms"}

**6. Read the log,** which has each reply's data in hexadecimal.

    cat samples.csv

It has a row for each sample and each flag:

    time,device,data,event
    2027-01-07T20:45:35.526Z,flow,14151617,sample
    2027-01-07T20:45:35.677Z,strain,28292a2b2c2d2e2f,sample
    2027-01-07T20:45:35.826Z,strain,3031323334353637,sample
    2027-01-07T20:45:35.926Z,flow,18191a1b,sample
    2027-01-07T20:45:36.029Z,oven,,stale
    2027-01-07T20:45:36.077Z,strain,38393a3b3c3d3e3f,sample

## Exit codes

| Code | Meaning |
|-|-|
| 0 | A run stopped normally, even with stale devices. Or a dry run printed its plan, or a probe found every device ok. |
| 1 | The table was refused, because it has a mistake or no plan was found for it. |
| 2 | The program couldn't begin, because an option is wrong, or it can't use the table's file, the bus or the log. |
| 3 | The bus, the log or standard output failed. A failure of the bus or the log ends a run without waiting for a stop. |
| 4 | A probe found a device that isn't ok, or a signal cut it short. |

## The slot table

A table has the bus's settings, and a line for each device:

    slot 50ms     # how long each slot lasts
    budget 100    # the most bytes in a slot
    baud 115200   # the line's speed, with 8 data bits, no parity and 1 stop bit
    answer 2ms    # optional: the answer time of each device that has none of its own

    device strain address=1 period=50ms  reply=12 deadline=100ms
    device flow   address=2 period=100ms reply=30 deadline=250ms answer=10ms

No two devices may share a name or an address, and an address is from 0 to 255.

A device's *answer time* is how long it needs to answer, besides its bytes' time. It's whole
milliseconds from 1ms to 1h, and 1ms unless the table sets it.

A poll costs its reply size and 10 bytes of request and framing. A period has to be at least one
slot, and a deadline at least two. A device is polled more often than its period if its deadline
needs that, or if the planner finds no layout at the periods that were asked for. The dry run shows
how often.

### What fits in a slot

A slot *fits* if it's within the budget, and its bytes' time and its devices' answer times add up to
no more than its length. A table is refused unless the planner finds a layout in which every slot
fits. The refusal names a slot that's over the budget, or else the one that needs the most time:

    buspoll: slot 0 overflows: it needs 21ms for a, b, c, and a slot is 20ms

A slot's spare time is shared equally among its polls. A device's *given time* is its answer time
plus that share, in its tightest slot, and each poll gets at least that besides its bytes' time. The
dry run shows both, as `answer` and `given`.

If the table sets no answer time, a refusal says that the slot leaves less than 1ms each to answer.
The dry run then has neither column, and ends with the least given time:

    Each device has 20ms to answer.

The given time has to cover the delays of the instrument, the adapter and the machine. A slower
instrument may go stale, and its late replies can talk over the next device's.

### Tables that the planner misses

A plan polls each device at a fixed gap. Before it refuses a table, the planner tries shorter gaps
too, but it limits its search to about a second, so it can refuse a table that some layout would
fit. These tables were drawn from layouts that fit their budget exactly, and then up to half of
their devices were given periods of 10s to 1h, with 50ms slots:

| Devices | Tables | Refused | Refused with a tenth more budget | Most extra budget needed |
|-|-|-|-|-|
| 8 | 500 | 0 | 0 | none |
| 12 | 1,000 | 0 | 0 | none |
| 24 | 200 | 56 | 30 | 36% |
| 48 | 200 | 114 | 46 | 42% |

Of about 4,000 other tables of 6 to 12 devices, each at its least budget, none was refused once its
slow periods were lengthened to as much as an hour, or with a larger budget. A small table can still
be missed: a different search fitted 2 of 3,000 tables of 10 to 12 devices in 2 or 3 fewer bytes.

With answer times, the planner spreads the slow devices out. It missed at most 18 of 240 drawn
tables of 24 or 48 devices at the shortest slot known to fit, and none with a twentieth more.

## The bus

A poll is one request and its reply:

    request:  A5 address sequence crc crc
    reply:    5A address sequence data... crc crc

The checksum is CRC-16/MODBUS, low byte first, and lets about 1 in 65,536 garbled frames through.
The bus carries one exchange at a time.

The instruments' frames can't change, which leaves two limits:
- **A frame has no length,** and one with a zero byte after it is also a valid frame that's a byte
  longer. So if the table's size is one too small, about 1 reply in 256 is logged without its last
  byte. If it's one too large, and a stray zero follows the reply, that's logged with a wrong last
  byte.
- **The sequence number repeats every 256 polls,** counting retries. So a reply that's exactly 256
  polls late, from an instrument that queues its requests, is logged as new. So is an earlier run's
  late reply, if it has this poll's number and comes after the request.

While a run or a probe holds a port, another on it is refused at once, even as root or through a
link. It says `can't use the bus PORT: it's in use`, and leaves the port and its log alone. There's
nothing to set up, or to clean up after a kill. Only a second device file for the port, as `mknod`
makes, gets root past this.

## Asking once more

With `--retry`, a device whose planned poll times out, or whose reply is damaged, is asked once
more. That's a new request with the device's next sequence number. Its answer is an ordinary
`sample` row, with the time that the retry was asked for, and its `poll` or `timeout` record also
has `"retry":1`.

A retry goes as soon as a slot has room for it: the budget has to have its bytes, and the slot their
time and the device's given time, beside the same for each planned poll that's still to come. So on
a full bus there may be no retry, and a device that's given a whole slot needs an empty one.

A retry isn't retried, and nor is a missed poll. None is sent to a device that's flagged stale, or
after a stop, and once the device's next planned poll is due, that takes the retry's place. The
option doesn't change the plan, and a dry run ignores it.

**On a lightly loaded bus, `--retry` may save no stale flag.** The lighter the load, the longer a
device's given time, and a retry needs room for all of it. The remedy is a shorter period. Two
devices with 50ms slots and 150ms deadlines had 11 flags from 11 timeouts at a period of 100ms, and
none from 19 at 50ms.

## Probing

A probe asks each device five times, in the table's order and within the byte budget. Besides the
bytes' time, it waits up to a second for each reply, or the given time if that's longer. It writes
no log, and prints a line as each device is done:

    strain0: 5 of 5 answered, slowest 2ms, given 3ms: ok
    tc0: 5 of 5 answered, slowest 11ms, given 3ms: too slow
    flow0: 4 of 5 answered, slowest 2ms, given 3ms: unreliable
    oven: 0 of 5 answered: silent

`slowest` is the longest time from a request to its reply's end, less the bytes' time. It's rounded
up, so it can be copied into the table as `answer=11ms`. A probe can't have `--log`, `--for` or
`--retry`.

## The log and the records

A run adds to its log, and never replaces it. A row's event is `sample`, `stale` or `recovered`, and
a sample's time is when it was asked for. A stale device is still polled, and recovers with its next
fresh sample. A stop waits up to 5 s for the poll that's under way, and logs its answer too.

Standard output gets a JSON record for each timeout, missed poll, stale device and recovery, and
with `--verbose` for each poll. A poll is *missed* if the machine was too late to send it. A
`poll missed` record stands for `count` of a device's polls in a row, from the one in `slot`.

The log can't be the table or the bus. One that exists must be a plain file, a link to one, or
`/dev/null`. If it isn't empty, its whole first line must be `time,device,data,event`, where CR LF
is fine. What follows isn't checked. Otherwise the run is refused before it opens the bus, and says
`the log NAME isn't a plain file` or `the log NAME isn't a sample log`. A dry run ignores the log.

**Don't send standard output to the log's own file,** as in `--log /dev/stdout > out.csv`. That's
accepted, and the log then gets the JSON records among its rows.

If standard output fails, as on a full disk, the polling and the log go on to the stop. The run then
says `the output is incomplete` and exits with 3, unless it has a failure of the bus or the log to
report. A pipe whose reader is slow, or has closed it, isn't a failure.

Nor is a terminal that's paused or has stopped reading, as over a stalled ssh link, unless it's left
with half a record at the stop. The run then says `the output is incomplete` and exits with 3 within
a few seconds, though no sample is lost. That message is lost too if standard error has stalled.

## What's proved and what's only tested

A rule that's **proved** holds for every input. One that's **only tested** was tried in simulation
or on a pseudo-terminal. Nothing has been tried on real hardware. To check both kinds, run
`stet prove --thorough` and `stet test --thorough --scripts`.

### The plan

The planner's search isn't proved, so each layout that it proposes is checked before it's used.

**Proved**
- A run has one plan, made from the table that was read. That's the plan that's printed, probed or
  polled.
- Every slot fits, however long the run.
- Each device's given time is at least its answer time, and each of its slots can spare the
  difference for every one of its polls.
- One of each device's slots begins in every stretch of time as long as its period.
- A sample that's asked for in one of a device's slots is within its deadline until the next ends.
- No two devices share a name or an address.
- A dry run doesn't open the bus or write a file.

**Only tested**
- The table's values are read correctly, and the plan is printed correctly.
- A device's given time is no less than its slots can spare.
- The planner finds a plan. On drawn tables it's compared with every layout at fixed gaps, for seven
  devices, or six with answer times.
- A longer period never needs a larger budget, on drawn tables of ten devices. Nor does one of up to
  an hour, on tables of up to twelve.

### A refusal for load

A refusal is about one layout, and doesn't show that no other fits.

**Proved**
- Its slot doesn't fit in that layout.
- It has that slot's bytes, time and devices, in the table's order.
- If the table sets answer times and it's refused for time, no slot of that layout needs more.

**Only tested**
- Its message is worded correctly.

### Polling

A *turn* is the time that's set aside for one request and its reply. It's *on time* if it's asked
for just as its slot begins, or no later than the turn before it was to end. The proofs go by the
program's own clock. A real machine wakes a little late, so its turns can be shorter.

**Proved**
- Apart from retries, each device asks for a turn only in its own planned slots, and once in each.
  It passes over one only if that slot is already over.
- A request is sent only after a turn is granted, and goes to that device's address.
- A turn lies within its slot, and is charged that device's bytes.
- The turns of a slot, with its retries, never add up to more than the budget.
- While a slot's turns are on time, and until it has a retry, each has its bytes' time, its device's
  answer time and its share of the slot's spare time, to within a microsecond.

**Checked at every turn,** so that the program would end if one broke
- Turns don't overlap.
- A slot isn't asked for more polls, bytes or answer time than were planned.

**Only tested**
- The polling goes on until the stop.
- The wait for a reply lasts to the end of its turn, and no longer.
- On a machine that keeps time, each device's planned polls go out in its own slots.
- If, on such a machine, no device answers later than it's given, the bytes on the wire stay within
  the budget, every answer is logged, and those that answer stay fresh, with or without `--retry`.
- When the polling goes on after the machine has stalled, every poll that it missed is reported, and
  the devices that went stale are flagged. A stall just as a request is sent can push that poll into
  a later slot, on top of that slot's budget.

### Retries

**Proved**
- Without `--retry` there are none, and each turn is worked out as above.
- A planned poll is retried at most once, and only after its turn has ended with no reply. A retry
  isn't retried.
- None is granted to a device that's flagged, or in or after its next planned slot.
- A retry's turn has its bytes' time and its device's answer time. If it's on time, it has the whole
  given time, to within a microsecond.
- Even if a retry gets no answer, its slot still has the bytes and the given time for each planned
  poll that's still to come.

**Only tested**
- Those planned polls then each get their given time.
- A retry is sent as soon as there's room.

### Samples and flags

These rules are about the events that are handed to the log.

**Proved**
- A sample is the data of a whole frame with its poll's address, number and size and a matching
  checksum, among the bytes that were read after the request.
- Each such reply that's found is recorded once, under that device's name and at the time that its
  turn was asked for.
- A flag is never early. It comes more than the device's deadline after that device's last sample.
- Every device's deadline is looked at between waits that ask for at most half a slot. A look flags
  a device that isn't flagged yet if its last sample is too old, and not otherwise.

**Only tested**
- The checksum is worked out correctly.
- Bytes that were waiting before a request are thrown away, even if they look like its reply.
- The looks at deadlines go on until the stop.
- On a machine that keeps time, a silent device is flagged within a slot of its deadline.

### The log

**Proved**
- A run only opens the bus or writes a file once its log has passed the check, so one that's refused
  for its log does neither.
- An event is kept until the log's next write, which adds all that are waiting or else fails.

**Only tested**
- The check refuses the right files.
- A log gets one header, and its rows are written correctly, as the polling goes on.
- A failed write ends the run with exit code 3.

### The port

**Proved**
- Opening the port only succeeds if the system agreed to lock it, to reserve it and to set the
  table's speed.
- The system is asked to free it again when a run or a probe stops or fails.
- A run that doesn't get the lock leaves the port's modes, speed and reservation alone, and doesn't
  poll or create its log.
- Outside the serial line's own code, the calls that drive a port are only used to report a
  half-printed record, and there they only open standard error and write to it.

**Only tested,** and only as root
- The port really is reserved, and then freed.
- Its lock lasts as long as the run, and keeps a second run out.
- Of several runs that start together, one polls.

### A stop

**Proved**
- Each request, in a run or a probe, is only sent once a look of its own has found no stop. A stop
  or a pause that lands in the few microseconds between the look and the write can't hold it back.

**Only tested**
- That look sees every stop, even a signal that came while the program was paused by Ctrl-Z.
- A normal stop loses no sample, even of a poll that's under way, if its answer comes within 5 s.

### The probe

**Proved**
- It only exits with 0 if it has asked every device five times, in the table's order, and each is
  ok.
- A device that's ok had a whole reply to each of its five requests, with that request's number and
  a matching checksum, and no time that was measured for it is over its given time.
- `too slow` means just that a measured time is over the printed given time.
- Each request is counted in full, and waits until the budget has room for it beside those that were
  counted within the last slot's length.
- It opens the port as a run does, and writes no file and no JSON record.

**Only tested**
- It waits as long as it should for a reply, and measures and prints the times correctly.
- The count of bytes is kept from one request to the next, so that the wire stays within the budget.
- It stops at a signal.

### Standard output

**Proved**
- The program doesn't exit with 0 if printing a record or a probe's line has failed, unless the
  reader had closed the output or still wasn't reading at the stop.
- A run only exits with 0 if the runtime says that no output was lost.

**Only tested**
- The runtime notices a record that was left half printed.
- Each poll and timeout gets its JSON record, with the right text.
- A failure of standard output costs no sample, and is reported with exit code 3.
