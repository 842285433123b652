# buspoll

Polls the instruments on one shared serial bus. It plans which devices go in each time slot, polls
them with a task for each, adds their samples to a CSV log, and flags any device that goes silent.

Build it with `stet release -o out/buspoll`. To try it with no rig, on instruments whose oven is dead:

    out/buspoll demo/rig.table --dry-run
    python3 demo/instruments.py demo/rig.table 5 oven > port.log &
    sleep 1
    out/buspoll demo/rig.table --bus "$(cat port.log)" --log samples.log --for 2s

Without `--for`, it polls until Ctrl-C or SIGTERM. It exits with 0 after a normal stop, 1 if the
table is refused, 2 if it can't begin, and 3 if the bus or the log fails.

## The slot table

    slot 50ms     # how long each slot lasts
    budget 100    # the most bytes in a slot
    baud 115200   # the line's speed, with 8 data bits, no parity and 1 stop bit

    device strain address=1 period=50ms  reply=12 deadline=100ms
    device flow   address=2 period=100ms reply=30 deadline=250ms

A poll costs its reply size and 10 bytes of request and framing. A period has to be at least one
slot, and a deadline at least two. A device is polled more often than its period if its deadline
needs that, or if the table fits no other way, and the dry run shows how often.

## The bus

    request:  A5 address sequence crc crc
    reply:    5A address sequence data... crc crc

The checksum is CRC-16/MODBUS, low byte first. The bus carries one exchange at a time.

A slot's *time to answer* is its length, less the time that its planned bytes take on the line,
divided by the number of its polls. Each poll is given the time of its own bytes and at least that
long to answer. A table is refused unless the planner finds a layout in which every slot is within
the budget and leaves 1 ms or more to answer. The dry run ends with the least of any slot:

    Each device has 20ms to answer.

That time has to cover the delays of the instrument, the adapter and the machine. A slower
instrument may go stale.

## What it writes

    time,device,data,event
    2027-01-07T08:43:37.311Z,strain,000102030405060708090a0b,sample
    2027-01-07T08:43:37.812Z,oven,,stale

An event is `sample`, `stale` or `recovered`, and a sample's time is when it was asked for. Standard
output gets a JSON record for each timeout, missed poll, stale device and recovery, and with
`--verbose` for each poll.

## What's proved and what's tested

Each plan is checked before it's used, and it's proved that in a plan that passes:
- No slot is over the budget or leaves less than 1 ms to answer, however long the run.
- One of each device's slots begins in every stretch of time as long as its period.
- A sample that's asked for in one of a device's slots is within its deadline until the next ends.

These are proved too:
- The slot that a refusal names is over the budget, or leaves less than 1 ms to answer, in the
  layout that was checked.
- A request is sent only after a turn is granted. A turn lies within its slot, and the turns of a
  slot never add up to more than the budget.
- If a slot's first turn begins with the slot, and each other by the time that the last was to end,
  every turn is as long as its bytes' time and the slot's time to answer, to within a microsecond.
- A look at a device's deadline flags it if its newest sample is too old, and not otherwise.
- A dry run doesn't open the bus or write a file.

The rest is only tested, in simulation and on a pseudo-terminal, and not on real hardware:
- The bytes on the wire stay within the budget.
- A device that answers within the time that the dry run prints has every answer logged and stays
  fresh, and a silent one is flagged within a slot of its deadline. These need a machine that keeps
  time. If it stalls, the polls that it missed are reported, and the devices that went stale are
  flagged.
- The planner finds a plan. Its search is limited, so it can refuse a large, nearly full table that
  some other layout would fit.
- Printing the plan, reading the table and the frames, and writing the log, which loses no sample at
  a normal stop.
