// Shares out the current slot's bytes and time among the polls that are planned for it.
import ./plan { Elapsed, Plan }

pub type Meter {
  pub readonly planned: Plan,
  pub readonly slot: Size,
  pub readonly waiting: Size,      // the planned bytes that haven't asked for a turn yet
  pub readonly on_wire: Size = 0,  // the bytes of the turn that's under way
  pub readonly charged: Size = 0,  // the bytes of the turns that have ended
}
  claim @waiting + @on_wire + @charged <= @planned.bus.budget

pub fn Meter.new(take planned: Plan) -> Meter {
  waiting = planned.load(0).bytes
  Meter { planned, slot: 0, waiting }
}

// Gives the bus to a poll that's planned for `slot`, and returns when its turn ends. Returns none
// if it's too late for the poll to get across in its share of the slot.
pub fn Meter.begin_turn(edit self, slot: Size, bytes: u32, now: Elapsed) -> Duration? {
  require @on_wire == 0, bytes > 0

  // The count starts again only for a later slot, and every turn is added to it.
  claim @slot >= old @slot and @planned == old @planned
  claim @charged == if @slot == old @slot { old @charged } else { 0 }
  claim @on_wire == if result is none { 0 } else { bytes }

  // A turn lies within the slot that pays for it, and is long enough for its bytes.
  claim if result is some(end) {
    @slot == slot
      and slot * @planned.bus.slot.micros() <= now.micros()
      and end.micros() <= (slot + 1) * @planned.bus.slot.micros()
      and end - now > @planned.bus.wire_time(bytes)
  }

  length = @planned.bus.slot.micros()
  if slot < @slot or now.micros() / length != slot { return none }
  if slot > @slot {
    (@slot, @waiting, @charged) = (slot, @planned.load(slot).bytes, 0)
  }

  if bytes > @waiting {
    panic("a device asks once in each of its slots, and in no other")
  }

  turn = share(length - now.micros() % length, bytes, @waiting) * 1us
  @waiting -= bytes
  if turn <= @planned.bus.wire_time(bytes) { return none }
  @on_wire = bytes
  now + turn
}

// Ends the turn. A poll that got no reply is charged in full, since the bus was kept free for it.
pub fn Meter.charge(edit self) {
  claim @charged == old @charged + old @on_wire and @on_wire == 0 and @slot == old @slot

  (@charged, @on_wire) = (@charged + @on_wire, 0)
}

// A poll's part of the microseconds that are left in the slot. `waiting` includes its own bytes.
fn share(time_left: Size, bytes: u32, waiting: Size) -> Int {
  require 0 < bytes <= waiting

  // Even if its device is silent, the polls after it have no less time for each byte.
  claim 0 <= result <= time_left
  claim (time_left - result) * waiting >= time_left * (waiting - bytes)

  time_left * bytes / waiting
}
