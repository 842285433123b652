// Shares out the current slot's bytes and time among the polls that are planned for it.
import ./plan { Elapsed, Load, Plan, has_time }
import ./slot_table { AnswerTime, Bus }

pub type Meter {
  pub readonly planned: Plan,
  pub readonly slot: Size,
  pub readonly waiting: Load,      // the planned polls that haven't asked for a turn yet
  pub readonly on_wire: Size = 0,  // the bytes of the turn that's under way
  pub readonly charged: Size = 0,  // the bytes of the turns that have ended
}
  claim @waiting.bytes + @on_wire + @charged <= @planned.bus.budget

spec fn Meter.waiting_in(self, slot: Size) -> Load {
  if slot == @slot { @waiting } else { @planned.load(slot) }
}

// Whether, from `now`, there's time for the bytes and the answer time of each poll that `slot`
// still has, and for each to wait `spare` microseconds more. As a slot begins, that's so of its
// share.
spec fn Meter.can_give(self, slot: Size, now: Duration, spare: Int) -> Bool {
  bus = @planned.bus
  time_left = (slot + 1) * bus.slot.micros() - now.micros()
  left = @waiting_in(slot)
  slot >= @slot
    and 0 <= time_left <= bus.slot.micros()
    and has_time(bus, time_left, left.bytes, left.answers + left.polls * spare)
}

pub fn Meter.new(take planned: Plan) -> Meter {
  claim result.slot == 0 and result.waiting == planned.load(0)

  waiting = planned.load(0)
  Meter { planned, slot: 0, waiting }
}

// Gives the bus to a poll that's planned for `slot`, and returns when its turn ends. Returns none
// if it's too late for the poll to get across in its share of the slot.
pub fn Meter.begin_turn(
  edit self,
  slot: Size,
  bytes: u32,
  answer: AnswerTime,
  now: Elapsed,
) -> Duration? {
  require @on_wire == 0, bytes > 0

  // The count starts again only for a later slot, and every turn is added to it.
  claim @slot >= old @slot and @planned == old @planned
  claim @charged == if @slot == old @slot { old @charged } else { 0 }
  claim @on_wire == if result is none { 0 } else { bytes }

  // A turn lies within the slot that pays for it, and is long enough for its bytes.
  claim if result is some(end) {
    @slot == slot
      and slot * @planned.bus.slot.micros() <= now.micros()
      and end.micros() <= (slot + 1) * @planned.bus.slot.micros()
      and end - now > @planned.bus.wire_time(bytes)
  }

  // A turn takes just its own poll from those that are waiting.
  claim if result is not none {
    @waiting.bytes == (old self).waiting_in(slot).bytes - bytes
      and @waiting.polls == (old self).waiting_in(slot).polls - 1
      and @waiting.answers == (old self).waiting_in(slot).answers - answer.micros()
  }

  // While the slot has some time to spare for every poll, this one gets it on top of its bytes'
  // time and its answer time, to the microsecond. Even if it's silent, the slot still has it for
  // the rest.
  claim every spare: Int {
    if (old self).waiting_in(slot).polls > 0
        and (old self).waiting_in(slot).answers > 0
        and spare >= 0
        and (old self).can_give(slot, now, spare) {
      result is some(end)
        and has_time(@planned.bus, (end - now).micros() + 1, bytes, answer.micros() + spare)
        and @can_give(slot, end, spare)
    }
  }

  length = @planned.bus.slot.micros()
  if slot < @slot or now.micros() / length != slot { return none }
  if slot > @slot { (@slot, @waiting, @charged) = (slot, @planned.load(slot), 0) }
  if bytes > @waiting.bytes or answer.micros() > @waiting.answers or @waiting.polls == 0 {
    panic("a device asks once in each of its slots, and in no other")
  }

  turn = share(@planned.bus, (length - now.micros() % length) * 1us, bytes, answer, @waiting)
  @waiting = Load {
    bytes: @waiting.bytes - bytes,
    polls: @waiting.polls - 1,
    answers: @waiting.answers - answer.micros(),
  }

  if turn <= @planned.bus.wire_time(bytes) { return none }
  @on_wire = bytes
  now + turn
}

// Ends the turn. A poll that got no reply is charged in full, since the bus was kept free for it.
pub fn Meter.charge(edit self) {
  claim @charged == old @charged + old @on_wire and @on_wire == 0 and @slot == old @slot
  claim @waiting == old @waiting and @planned == old @planned

  (@charged, @on_wire) = (@charged + @on_wire, 0)
}

// A poll's part of the time that's left in the slot: the time of its own bytes, its answer time,
// and as much of what's spare or lacking as each of the others. `waiting` includes this poll.
fn share(bus: Bus, time_left: Duration, bytes: u32, answer: AnswerTime, waiting: Load) -> Duration {
  require 0 < bytes <= waiting.bytes <= bus.budget, waiting.polls > 0, 0s <= time_left <= bus.slot
  require answer.micros() <= waiting.answers

  claim result <= time_left or result <= bus.wire_time(bytes)
  claim every spare: Int {
    if spare >= 0
        and has_time(
          bus,
          time_left.micros(),
          waiting.bytes,
          waiting.answers + waiting.polls * spare,
        ) {
      bus.wire_time(bytes) < result <= time_left
        and has_time(bus, result.micros() + 1, bytes, answer.micros() + spare)
        and has_time(
          bus,
          (time_left - result).micros(),
          waiting.bytes - bytes,
          waiting.answers - answer.micros() + (waiting.polls - 1) * spare,
        )
    }
  }

  // If each poll's bytes were rounded up separately, the slot's last poll would pay for it.
  for_all = bus.wire_time(u32(waiting.bytes))
  for_others = bus.wire_time(u32(waiting.bytes - bytes))
  spare_each = waiting.spare_each(bus, time_left)
  prove bus.wire_time(bytes) - 1us <= for_all - for_others <= bus.wire_time(bytes)

  // After a late start, a slow device's answer time may be more than the slot has left.
  to_wait = min(answer + spare_each, time_left - for_all)
  proof leaves_enough(
    bus,
    time_left.micros(),
    waiting,
    bytes,
    answer.micros(),
    spare_each.micros(),
    for_all.micros(),
    for_others.micros(),
  )
  for_all - for_others + to_wait
}

// If one poll takes its share, each of the others can still have as much.
proof fn leaves_enough(
  bus: Bus,
  time: Int,
  waiting: Load,
  bytes: Int,
  answer: Int,
  each_gets: Int,
  for_all: Int,
  for_others: Int,
) {
  require waiting.polls > 0
  require for_all + waiting.answers + waiting.polls * each_gets <= time
  require has_time(bus, for_others, waiting.bytes - bytes, 0)
  claim every spare: Int {
    if spare <= each_gets {
      has_time(
        bus,
        time - (for_all - for_others + answer + each_gets),
        waiting.bytes - bytes,
        waiting.answers - answer + (waiting.polls - 1) * spare,
      )
    }
  }
}
