// Shares out the current slot's bytes and time among the polls that are planned for it, and gives
// retries what those don't need.
import ./plan { Elapsed, Load, Plan, has_time }
import ./slot_table { AnswerTime, Bus, Device, SlotLength }

pub type Meter {
  pub readonly planned: Plan,
  pub readonly slot: Size,
  pub readonly waiting: Load,           // the planned polls that haven't asked for a turn yet
  pub readonly on_wire: Size = 0,       // the bytes of the turn that's under way
  pub readonly charged: Size = 0,       // the bytes of the turns that have ended
  pub readonly free_at: Duration = 0s,  // when the latest turn was to end
}
  claim @waiting.bytes + @on_wire + @charged <= @planned.bus.budget

spec fn Meter.waiting_in(self, slot: Size) -> Load {
  if slot == @slot { @waiting } else { @planned.load(slot) }
}

// Whether, from `now`, there's time for the bytes and the wait of each poll that `slot` still has,
// and for each to wait `spare` microseconds more. As a slot begins, that's so of its share.
spec fn Meter.can_give(self, slot: Size, now: Duration, spare: Int) -> Bool {
  bus = @planned.bus
  time_left = (slot + 1) * bus.slot.micros() - now.micros()
  left = @waiting_in(slot)
  slot >= @slot
    and 0 <= time_left <= bus.slot.micros()
    and has_time(bus, time_left, left.bytes, left.waits + left.polls * spare)
}

spec fn Meter.charged_in(self, slot: Size) -> Int {
  if slot == @slot { @charged } else { 0 }
}

// Whether a turn that's asked for `now` is on time: as the slot begins, or by the last turn's end.
pub spec fn Meter.is_on_time(self, slot: Size, now: Duration) -> Bool {
  now.micros() == slot * @planned.bus.slot.micros() or now <= @free_at
}

// Whether, from `now`, the budget and the slot have room for the polls that are waiting and for
// `bytes` more, if their waits for answers come to `waits` microseconds in all.
pub spec fn Meter.has_room(self, slot: Size, now: Duration, bytes: Int, waits: Int) -> Bool {
  bus = @planned.bus
  to_come = @waiting_in(slot).bytes + bytes
  slot >= @slot
    and @charged_in(slot) + to_come <= bus.budget
    and has_time(bus, (slot + 1) * bus.slot.micros() - now.micros(), to_come, waits)
}

pub fn Meter.new(take planned: Plan) -> Meter {
  claim result.slot == 0 and result.waiting == planned.load(0)

  waiting = planned.load(0)
  Meter { planned, slot: 0, waiting }
}

// The device at that position in the plan.
pub fn Meter.device(self, index: Int) -> read Device { @planned.entries[index].device }

// Gives the bus to a poll that's planned for `slot`, and returns when its turn ends. Returns none
// if it's too late for the poll to get across in its share of the slot. `bytes` and `wait` are the
// poll's parts of `waiting`.
pub fn Meter.begin_turn(
  edit self,
  slot: Size,
  bytes: u32,
  wait: SlotLength,
  now: Elapsed,
) -> Duration? {
  require @on_wire == 0, bytes > 0

  // The count starts again only for a later slot, and every turn is added to it.
  claim @slot >= old @slot and @planned == old @planned
  claim @charged == if @slot == old @slot { old @charged } else { 0 }
  claim @on_wire == if result is none { 0 } else { bytes }

  // A turn lies within the slot that pays for it, and is long enough for its bytes.
  claim if result is some(end) {
    @slot == slot
      and slot * @planned.bus.slot.micros() <= now.micros()
      and end.micros() <= (slot + 1) * @planned.bus.slot.micros()
      and end - now > @planned.bus.wire_time(bytes)
      and @free_at == end
  }

  // A turn takes just its own poll from those that are waiting.
  claim if result is not none {
    @waiting.bytes == (old self).waiting_in(slot).bytes - bytes
      and @waiting.polls == (old self).waiting_in(slot).polls - 1
      and @waiting.waits == (old self).waiting_in(slot).waits - wait.micros()
  }

  // While the slot has some time to spare for every poll, this one gets it on top of its bytes'
  // time and its wait, to the microsecond. Even if it's silent, the slot still has it for the rest.
  claim every spare: Int {
    if (old self).waiting_in(slot).polls > 0
        and (old self).waiting_in(slot).waits > 0
        and spare >= 0
        and (old self).can_give(slot, now, spare) {
      result is some(end)
        and has_time(@planned.bus, (end - now).micros() + 1, bytes, wait.micros() + spare)
        and @can_give(slot, end, spare)
    }
  }

  length = @planned.bus.slot.micros()
  if slot < @slot or now.micros() / length != slot { return none }
  @move_on(slot)
  if bytes > @waiting.bytes or wait.micros() > @waiting.waits or @waiting.polls == 0 {
    panic("a device asks once in each of its slots, and in no other")
  }

  turn = share(@planned.bus, (length - now.micros() % length) * 1us, bytes, wait, @waiting)
  @waiting = Load {
    bytes: @waiting.bytes - bytes,
    polls: @waiting.polls - 1,
    waits: @waiting.waits - wait.micros(),
  }

  if turn <= @planned.bus.wire_time(bytes) { return none }
  (@on_wire, @free_at) = (bytes, now + turn)
  now + turn
}

// Gives the bus to a retry, and returns when its turn ends. Returns none unless the slot has room
// for it and its `given` time, beside the waiting polls, whose given times come to `owed`
// microseconds. Their waits are then raised to that.
pub fn Meter.begin_retry(
  edit self,
  slot: Size,
  bytes: u32,
  answer: AnswerTime,
  given: SlotLength,
  owed: Size,
  now: Elapsed,
) -> Duration? {
  require @on_wire == 0, bytes > 0, answer <= given

  // It's counted as a planned poll's turn is.
  claim @slot >= old @slot and @planned == old @planned
  claim @charged == if @slot == old @slot { old @charged } else { 0 }
  claim @on_wire == if result is none { 0 } else { bytes }

  // However late it is, it lies within the slot, and has its bytes' time and its answer time.
  claim if result is some(end) {
    @slot == slot
      and slot * @planned.bus.slot.micros() <= now.micros()
      and end.micros() <= (slot + 1) * @planned.bus.slot.micros()
      and has_time(@planned.bus, (end - now).micros() + 1, bytes, answer.micros())
  }

  // Even if it's silent, every poll that was waiting still has its bytes and its given time.
  claim if result is some(end) {
    @waiting == Load { ..(old self).waiting_in(slot), waits: owed } and @can_give(slot, end, 0)
  } else {
    @waiting_in(slot) == (old self).waiting_in(slot)
  }

  // On time, it's granted just when there's room, and has its given time to the microsecond.
  claim if (old self).is_on_time(slot, now) and now / @planned.bus.slot == slot {
    if result is some(end) {
      (old self).has_room(slot, now, bytes, owed + given.micros())
        and has_time(@planned.bus, (end - now).micros() + 1, bytes, given.micros())
        and @free_at == end
    } else {
      not (old self).has_room(slot, now, bytes, owed + given.micros())
    }
  }

  bus = @planned.bus
  if slot < @slot or now / bus.slot != slot { return none }
  @move_on(slot)
  if @charged + @waiting.bytes + bytes > bus.budget { return none }

  // A given time can be all of a slot, and a real machine always wakes a little late. So the room
  // is judged from when the bus was due to be free.
  due = min(now, max(bus.slot * slot, @free_at))
  slot_end = bus.slot * (slot + 1)
  others = Load { ..@waiting, waits: owed }
  together = Load { bytes: others.bytes + bytes, waits: owed + given.micros() }
  if together.time(bus) > slot_end - due { return none }

  // It's rounded down, or two retries wouldn't fit in a slot like the one that their polls shared.
  crossing = (Int(bytes) * 10 * 1_000_000 / bus.baud) * 1us
  proof adds_up(bus, bytes, u32(others.bytes))
  prove crossing + given + others.time(bus) <= together.time(bus)
  end = min(now + crossing + given, slot_end - others.time(bus))
  if end - now < crossing + answer { return none }
  (@waiting, @on_wire, @free_at) = (others, bytes, due + crossing + given)
  end
}

// If one part's time is rounded down, the two parts take no longer than the whole.
proof fn adds_up(bus: Bus, part: u32, rest: u32) {
  require part + rest <= bus.budget
  claim part * 10 * 1_000_000 / bus.baud + bus.wire_time(rest).micros()
    <= bus.wire_time(u32(part + rest)).micros()
}

fn Meter.move_on(edit self, slot: Size) {
  require @on_wire == 0

  if slot > @slot { (@slot, @waiting, @charged) = (slot, @planned.load(slot), 0) }
}

// Ends the turn. A poll that got no reply is charged in full, since the bus was kept free for it.
pub fn Meter.charge(edit self) {
  claim @charged == old @charged + old @on_wire and @on_wire == 0 and @slot == old @slot
  claim @waiting == old @waiting and @planned == old @planned and @free_at == old @free_at

  (@charged, @on_wire) = (@charged + @on_wire, 0)
}

// A poll's part of the time that's left in the slot: the time of its own bytes, its wait, and as
// much of what's spare or lacking as each of the others. `waiting` includes this poll.
fn share(bus: Bus, time_left: Duration, bytes: u32, wait: SlotLength, waiting: Load) -> Duration {
  require 0 < bytes <= waiting.bytes <= bus.budget, waiting.polls > 0, 0s <= time_left <= bus.slot
  require wait.micros() <= waiting.waits

  claim result <= time_left or result <= bus.wire_time(bytes)
  claim every spare: Int {
    if spare >= 0
        and has_time(
          bus,
          time_left.micros(),
          waiting.bytes,
          waiting.waits + waiting.polls * spare,
        ) {
      bus.wire_time(bytes) < result <= time_left
        and has_time(bus, result.micros() + 1, bytes, wait.micros() + spare)
        and has_time(
          bus,
          (time_left - result).micros(),
          waiting.bytes - bytes,
          waiting.waits - wait.micros() + (waiting.polls - 1) * spare,
        )
    }
  }

  // If each poll's bytes were rounded up separately, the slot's last poll would pay for it.
  for_all = bus.wire_time(u32(waiting.bytes))
  for_others = bus.wire_time(u32(waiting.bytes - bytes))
  spare_each = waiting.spare_each(bus, time_left)
  prove bus.wire_time(bytes) - 1us <= for_all - for_others <= bus.wire_time(bytes)

  // After a late start, a slow device's wait may be more than the slot has left.
  to_answer = min(wait + spare_each, time_left - for_all)
  proof leaves_enough(
    bus,
    time_left.micros(),
    waiting,
    bytes,
    wait.micros(),
    spare_each.micros(),
    for_all.micros(),
    for_others.micros(),
  )
  for_all - for_others + to_answer
}

// If one poll takes its share, each of the others can still have as much.
proof fn leaves_enough(
  bus: Bus,
  time: Int,
  waiting: Load,
  bytes: Int,
  wait: Int,
  each_gets: Int,
  for_all: Int,
  for_others: Int,
) {
  require waiting.polls > 0
  require for_all + waiting.waits + waiting.polls * each_gets <= time
  require has_time(bus, for_others, waiting.bytes - bytes, 0)
  claim every spare: Int {
    if spare <= each_gets {
      has_time(
        bus,
        time - (for_all - for_others + wait + each_gets),
        waiting.bytes - bytes,
        waiting.waits - wait + (waiting.polls - 1) * spare,
      )
    }
  }
}
