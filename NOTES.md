# Notes

## What must always hold
1. No slot carries more bytes than my budget, in the plan or on the wire, in a run or a probe. On
   the wire, that counts retries, and needs the machine and the devices to keep time.
2. If my table is refused for its load, I'm told a slot that really is over the budget, or too short
   for its bytes and its devices' answer times.
3. Every device in an accepted table has a slot in each of its periods, and is given at least its
   answer time.
4. On a machine that keeps time, if no device answers later than it's given, every answer is logged
   and only silent devices are flagged stale, whatever their sizes, and whichever of them are
   silent. That goes for retries too.
5. A silent device is flagged no later than one slot after its deadline passes, and never before.
6. Every sample in my log is what that device sent for that poll. The exceptions are the frames that
   can't be told from its reply: one of the wrong size that has a matching checksum at the table's
   size, one with this poll's number that's a multiple of 256 requests late or from an earlier run,
   and a garbled one whose checksum happens to match.
7. A normal stop loses no sample, except that it waits only 5 s for an answer that's still to come.
   No request is sent after it, even by a run or a probe that was paused when it came, unless that
   request was within microseconds of being written.
8. A planned poll is retried at most once, only with `--retry`, and only after it has timed out.
9. A dry run never touches the bus. Nor does a run that's refused for its log, which changes no
   file.
10. At most one run or probe uses a port's device file at a time, and a refused one doesn't disturb
    it.
11. A failure of standard output costs no sample, and unless its reader closed the pipe, the run
    doesn't exit with 0.
12. A probe never calls a device ok that missed a request or was too slow, apart from rule 6's
    exceptions, and only exits with 0 if every device is ok.

## Other rules

### Tables and plans
- The table is read before the options are checked against each other, in a run or a probe.
- A budget that would take a whole slot or more at the line's speed is refused.
- A slot is 1 ms to 1 h, a period or a deadline at most a year, and a size, a budget or a speed at
  most a billion.
- A period is rounded down to whole slots. A plan repeats within 100,000 slots, so a slower device
  is polled at least that often, and periods that wouldn't repeat by then are shortened.
- Any `answer` in a table counts as setting an answer time, even `answer 1ms`. One may be written in
  any unit, as `2000us` or `1.5s`, and times of a second or more are printed in seconds.
- A refusal is about the layout that came closest to the budget, and names the fullest slot if
  that's over the budget. Otherwise, if the table sets an answer time, it's about the layout within
  the budget that came closest to fitting. If the table sets none, it names the slot with the least
  time for each device to answer.

### Polls and flags
- The order of the polls within a slot isn't fixed.
- The polls that are left in a slot share equally the time that a quick answer leaves over, and the
  time that a late machine loses, but no poll takes the time of the others' bytes. A poll that's
  left no time to answer is missed.
- A damaged reply, one of the wrong size and one that comes after its turn all count as timeouts,
  apart from rule 6's exceptions. Each waits out its turn, even if it's to be retried.
- Until a device's first sample, its deadline counts from the start of the run.
- While a device is flagged stale, its timeouts are only reported with `--verbose`.

### Retries
- A retry that has room goes ahead of the slot's planned polls, and the oldest such retry goes
  first. One that never has room leaves no record.
- A retry waits for its device's given time and no longer. A late machine doesn't cost it its room,
  but shortens that wait, though never below the device's answer time.
- After a retry, the slot's other polls each have their given time, and share equally what's left.
- A retry's record has the slot that it was sent in, and `slot_bytes` counts retries.

### The log
- It's written and synced four times a second, so a kill or a power cut loses the latest samples. A
  write that takes over a minute counts as failed.
- A row that was cut short has no whole event word. If it was cut inside a quoted name, a CSV reader
  joins every row up to the next quote to it.
- The log is checked once, after the check that it isn't the table or the bus. A header with no line
  end is accepted. One that was cut short, or that has a byte-order mark before it, is refused.
- `/dev/null` is only taken as the log by that name. A link to it isn't a plain file. A link to a
  folder that the link is in is refused with 2 as well, but is told "access is denied".

### The port
- A bus that stops taking requests has failed, as one that's disconnected has.
- The port is reserved while it's polled, so that only root can open it too. Another user's run is
  told "it's busy". A virtual port stays reserved if the run is killed, until root's next run ends.
- A run's lock is an `fcntl` lock on the port's first byte. It has nothing to do with `flock`.
- The bus can't be the run's own terminal, or `/dev/tty`: "it can't be reserved", held or not.

### Stops
- SIGHUP is a normal stop too, except under `nohup`. A signal stops a probe as it does a run, and
  the device that's being asked gets no line.

### Standard output
- If it isn't read, a run's records wait. Once 10,000 are waiting, more are dropped and counted.
  Those still waiting 2 s after a stop are lost. A record that's partly printed gets up to 2 s more,
  and the message that it was cut waits 2 s for standard error. A probe waits for its reader.
- Once a write to it has failed, a run prints no more until the stop. The waiting records are then
  tried again, one that was cut short from its start, but the run exits with 3 either way. A probe
  stops at once, with 3.
- If the reader has closed the pipe, a probe goes on, and its exit code still says whether every
  device is ok.

### Probes
- A probe has no slots of its own, so it keeps to the budget in every stretch of time as long as a
  slot. It charges each request in full, answered or not, until a slot after its exchange has ended.
- A probe ignores `--verbose`.
