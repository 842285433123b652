// Polls the devices, with a task for each, and one more that watches their deadlines. A retry is
// sent by whichever task has the line when there's room for it, so that it needn't queue.
import logging
import semaphore
import tasks
import ./bus_line { Line, LineFailure, exchange, sleep_most_of }
import ./frame { Poll }
import ./plan { Entry, Plan }
import ./rig { Instant, Rig, Turn }
import ./stop { Stopped }

// The line carries one exchange at a time.
shared port Talking = semaphore.Semaphore

// Polls until a stop, or fails with a LineFailure.
pub fn run(planned: Plan) {
  // Every device of this plan gets one task, and its deadlines are watched.
  claim before poll_device(polled, _) { polled == planned }
  claim if succeeds {
    poll_device.calls.size == planned.entries.size
      and every device in 0..planned.entries.size { poll_device(device: device) called }
  }

  claim before watch_deadlines(watched) { watched == planned }
  claim if succeeds { watch_deadlines called }

  // There's no way round the claims on these functions.
  claim never uses take_turn except [poll_device]
  claim never uses check_deadlines except [watch_deadlines]
  claim never uses Rig.begin_turn except [take_turn]
  claim never uses Rig.begin_retry except [send_retry]
  claim never uses Rig.want_retry except [take_turn]
  claim never uses Rig.next_poll except [take_turn, send_retry]
  claim never uses use_turn except [take_turn, send_retry]
  claim never uses Line.send except [use_turn]
  claim never uses Rig.record_sample except [use_turn]
  claim never uses Rig.check_deadline except [use_turn, check_deadlines]

  // Each task catches its own stop, since a task that failed would cancel the others.
  with Talking = semaphore.Semaphore.new(1) {
    _ = tasks.all(
      () => watch_deadlines(planned),
      () => tasks.each_index(planned.entries.size, device => {
        poll_device(planned, device) catch Stopped(_) {}
      }),
      () => if Rig.has_retries() {
        retry_in_each_slot(planned) catch Stopped(_) {}
      },
    )
  }
}

// Checking twice in each slot leaves half of the slot that's allowed for a late wake.
fn watch_deadlines(planned: Plan) {
  claim before Timer.sleep(time) { time * 2 <= planned.bus.slot }
  claim before Timer.sleep(_) { check_deadlines.calls.size == Timer.sleep.calls.size }
  claim before check_deadlines(checked, now) { checked == planned and last Rig.now returned now }

  while Timer.sleep(planned.bus.slot / 2) is :woke { check_deadlines(planned, Rig.now()) }
}

fn check_deadlines(planned: Plan, now: Instant) {
  // It looks at every device, and reports just those that have gone stale.
  claim before Rig.check_deadline(_, at) { at == now }
  claim every device in 0..planned.entries.size { Rig.check_deadline(device) called }
  claim before log_stale(entry) {
    last Rig.check_deadline(device) returned true and entry == planned.entries[device]
  }

  claim after Rig.check_deadline(device, _) returned true {
    0 <= device < planned.entries.size and log_stale(planned.entries[device]) called
  }

  for device, entry in planned.entries {
    if Rig.check_deadline(device, now) { log_stale(entry) }
  }
}

fn log_stale(entry: Entry) {
  logging.error("stale", [
    ("device", "{entry.device.name}"),
    ("deadline", "{entry.device.deadline}"),
  ])
}

spec fn has_tried_all_before(planned: Plan, device: Int, slot: Int) -> Bool {
  entry = planned.entries[device]
  every earlier in 0..slot {
    earlier % entry.gap != entry.first
      or (any take_turn(_, _, tried) returned _ { tried == earlier })
      or any Rig.now returned now {
        now.elapsed.micros() >= (earlier + 1) * planned.bus.slot.micros()
      }
  }
}

fn poll_device(planned: Plan, device: Int) {
  require 0 <= device < planned.entries.size

  // The device only asks for turns in its own slots, and once in each.
  claim before Rig.begin_turn(asker, slot, _) {
    asker == device and slot % planned.entries[device].gap == planned.entries[device].first
  }

  claim before take_turn(_, _, slot) {
    every take_turn(_, _, earlier) returned _ { earlier < slot }
  }

  // It passes over none of them, unless the clock has shown that the slot is over.
  claim before take_turn(_, _, slot) { has_tried_all_before(planned, device, slot) }

  claim before take_turn(entry, index, _) { index == device and entry == planned.entries[device] }

  entry = planned.entries[device]
  var slot = entry.next_slot(0)
  loop {
    sleep_until(planned.bus.slot * slot)
    with_line(() => {
      send_retries(planned)
      stop.check()
      take_turn(entry, device, slot)
      send_retries(planned)
    })

    // After a stall, the slots that have gone by aren't made up, since the others are spoken for.
    due = slot + entry.gap
    slot = entry.next_slot(max(slot + 1, Rig.now().elapsed / planned.bus.slot))
    if slot > due { log_missed(entry, due, count: (slot - due) / entry.gap) }
  }
}

// A slot with no planned poll has no other task to send its retries.
fn retry_in_each_slot(planned: Plan) {
  var slot = 1
  loop {
    sleep_until(planned.bus.slot * slot)
    slot = Rig.now().elapsed / planned.bus.slot + 1
    with_line(() => send_retries(planned))
  }
}

// Waits until no other task has the line, and keeps it during `work`.
fn with_line(work: fn() fails LineFailure | Stopped) {
  semaphore.with_permit(Talking, work) catch tasks.CancelReason(_) { fail Stopped {} }
}

// Sends each retry that there's room for now. It doesn't `stop.check`, since its caller may still
// have missed polls to report.
fn send_retries(planned: Plan) {
  while not stop.is_under_way() and send_retry(planned) {}
}

// Returns whether it sent one.
fn send_retry(planned: Plan) -> Bool {
  // Nothing is sent without a turn, and then it's that device's next poll.
  claim before use_turn(entry, turn, poll) {
    Rig.begin_retry returned some(turn)
      and entry == planned.entries[turn.device]
      and Rig.next_poll(turn.device) returned poll
  }

  claim use_turn.calls.size <= 1 and Rig.begin_retry.calls.size <= 1

  // A turn is asked for at the time that the clock shows, and one that's granted is used.
  claim before Rig.begin_retry(now) { last Rig.now returned now }
  claim after Rig.begin_retry returned some(_) { use_turn called }

  // A retry that isn't sent takes no number.
  claim before Rig.next_poll(_) {
    Rig.begin_retry returned some(_) and Rig.next_poll never called
  }

  turn = Rig.begin_retry(Rig.now()) else return false
  _ = use_turn(planned.entries[turn.device], turn, Rig.next_poll(turn.device))
  true
}

// One record stands for a run of polls, so that a long stall can't crowd out the other records.
fn log_missed(entry: Entry, first_slot: Int, count: Int) {
  logging.log(
    :warn,
    "poll missed",
    [("device", "{entry.device.name}")],
    [("slot", first_slot), ("count", count)],
  )
}

fn sleep_until(elapsed: Duration) {
  loop {
    stop.check()
    left = elapsed - Rig.now().elapsed
    if left <= 0s { return }
    sleep_most_of(left)
  }
}

fn take_turn(entry: Entry, device: Int, slot: Size) {
  // Nothing is sent without a turn, and then it's the device's next poll.
  claim before use_turn(of, turn, poll) {
    of == entry
      and turn.device == device
      and turn.slot == slot
      and not turn.is_retry
      and Rig.begin_turn(device, slot, turn.asked) returned some(turn.end)
      and Rig.next_poll(device) returned poll
  }

  claim use_turn.calls.size <= 1 and Rig.begin_turn.calls.size <= 1
  claim Rig.next_poll.calls.size == 1

  // A turn is asked for at the time that the clock shows, and one that's granted is used.
  claim before Rig.begin_turn(_, _, now) { last Rig.now returned now }
  claim after Rig.begin_turn returned some(_) { use_turn called }

  // A retry is wanted at most once, and only for this planned poll, once it has timed out.
  claim before Rig.want_retry(owner, for_slot) {
    (owner, for_slot) == (device, slot)
      and use_turn returned :timed_out
      and Rig.want_retry never called
  }

  poll = Rig.next_poll(device)
  asked = Rig.now()
  end = Rig.begin_turn(device, slot, asked) else {
    log_missed(entry, slot, count: 1)
    return
  }

  outcome = use_turn(entry, Turn { device, slot, asked, end }, poll)
  if outcome is :timed_out { Rig.want_retry(device, slot) }
}

// A turn is only cut short by a stop.
type TurnOutcome = answered | timed_out | cut_short

table outcome_of(has_reply: Bool, has_ended: Bool) -> TurnOutcome {
  true  | _     => :answered
  false | true  => :timed_out
  false | false => :cut_short
}

// Sends the poll, and records and reports what comes of it.
fn use_turn(entry: Entry, turn: Turn, poll: Poll) -> TurnOutcome {
  // A turn sends one request, and waits for its reply until the turn's end.
  claim before Line.send(request) { request == poll.request() }
  claim Line.send.calls.size <= 1 and exchange(poll, turn.end) called

  // A sample is the reply to this poll. It's this device's, and its time is when the turn began.
  claim before Rig.record_sample(owner, reading, asked, _) {
    owner == turn.device and exchange(poll) returned some(reading) and asked == turn.asked
  }

  // Every reply is recorded, once.
  claim after exchange returned some(reading) { Rig.record_sample(turn.device, reading) called }
  claim Rig.record_sample.calls.size <= 1

  // The device's deadline is looked at by the clock, before a sample can hide that it has passed.
  claim before Rig.check_deadline(_, now) { last Rig.now returned now }
  claim before Rig.record_sample(_, _, _, now) { Rig.check_deadline(turn.device, now) called }
  claim before log_stale(flagged) {
    flagged == entry and Rig.check_deadline(turn.device) returned true
  }

  // It only times out once the turn has ended with no reply.
  claim if succeeds and result is :timed_out {
    exchange(poll) returned none and any Rig.now returned now { now.elapsed >= turn.end }
  }

  reply = exchange(poll, turn.end, () => Rig.now().elapsed) catch failure {
    Rig.charge()
    fail failure
  }

  now = Rig.now()
  outcome = outcome_of(has_reply: reply is not none, has_ended: now.elapsed >= turn.end)
  changes = end_turn(turn, reply, now)
  log_turn(entry, turn, outcome)
  log_flag_changes(entry, changes)
  outcome
}

data FlagChanges { went_stale: Bool, has_recovered: Bool }

// Charges the turn's bytes and records its sample, as one step.
fn end_turn(turn: Turn, reply: List<u8>?, now: Instant) -> FlagChanges {
  atomic Rig {
    Rig.charge()

    // A deadline that passed since the last check is flagged before a new sample can hide it.
    went_stale = Rig.check_deadline(turn.device, now)
    has_recovered =
      reply is some(reading) and Rig.record_sample(turn.device, reading, turn.asked, now)
    FlagChanges { went_stale, has_recovered }
  }
}

fn log_turn(entry: Entry, turn: Turn, outcome: TurnOutcome) {
  fields: [(LogLine, LogLine)] = [("device", "{entry.device.name}")]
  var numbers: List<(LogLine, Int)> = [("slot", turn.slot), ("slot_bytes", Rig.slot_load())]
  if turn.is_retry { numbers.push(("retry", 1)) }
  match outcome {
    :answered => logging.log(:debug, "poll", fields, numbers)
    :timed_out => {
      // Once a device is flagged, more warnings would only bury the others'.
      level: logging.Level = if Rig.freshness(turn.device).is_stale { :debug } else { :warn }
      logging.log(level, "timeout", fields, numbers)
    }
    :cut_short => {}
  }
}

fn log_flag_changes(entry: Entry, changes: FlagChanges) {
  if changes.went_stale { log_stale(entry) }
  if changes.has_recovered {
    logging.info("recovered", [("device", "{entry.device.name}")])
  }
}
