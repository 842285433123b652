// What a simulated run logged and what its wire carried, and the rules that tests check of those.
import ./bench { Answer, Bench, Request }
import ./plan { Entry, Plan }
import ./rig { Event, Rig }
import ./slot_table { Table }

pub data Outcome {
  given: Table,
  planned: Plan,
  took: Duration,
  events: List<Event>,
  answers: List<Answer>,
  requests: List<Request>,
  polls: List<Request> = [],    // a device's first request in each of its own slots
  retries: List<Request> = [],  // the other requests
}

// Reads the outcome from the rig and the bench, once the polling has stopped.
pub fn Outcome.collect(given: Table, planned: Plan) -> Outcome {
  var outcome = Outcome {
    given,
    planned,
    took: Rig.now().elapsed,
    events: Rig.take_events(),
    answers: Bench.answers(),
    requests: Bench.requests(),
  }

  for request in Bench.requests() { outcome.add(request) }
  outcome
}

pub fn Outcome.entry(self, request: Request) -> Entry {
  @planned.entries.first_where(entry => entry.device.address == request.address)
    else panic("it's listed")
}

pub fn Outcome.slot(self, request: Request) -> Int { request.sent_at / @planned.bus.slot }

fn Outcome.add(edit self, request: Request) {
  is_planned = @slot(request) % @entry(request).gap == @entry(request).first
    and not @polls.any(poll => poll.address == request.address and @slot(poll) == @slot(request))
  if is_planned { @polls.push(request) } else { @retries.push(request) }
}

// Whether the poll went unanswered, and at that time its device is neither flagged nor due again.
pub fn Outcome.may_retry(self, poll: Request, at: Duration) -> Bool {
  flag = @events.last_where(event => {
    event.device == @entry(poll).device.name
      and event.what is not :sample(_)
      and event.at.elapsed < at
  })

  not @answers.any(answer => answer.asked_at == poll.sent_at)
    and poll.sent_at < at < @planned.bus.slot * (@slot(poll) + @entry(poll).gap)
    and flag?.what != :stale
}

pub fn Outcome.expect_lawful_retries(self) {
  for retry in @retries {
    poll = @polls.last_where(one => one.address == retry.address and one.sent_at < retry.sent_at)
      else panic("a retry follows a poll")
    expect @may_retry(poll, retry.sent_at) and retry.sequence == poll.sequence +% 1
  }

  // No poll has two.
  for i, retry in @retries {
    for earlier in @retries[..i] {
      expect earlier.address != retry.address
        or @polls.any(
          poll => poll.address == retry.address and earlier.sent_at < poll.sent_at < retry.sent_at
        )
    }
  }
}

pub fn Outcome.expect_numbers_in_turn(self) {
  for entry in @planned.entries {
    own = (@polls + @retries).filter(request => request.address == entry.device.address)
    expect own.sorted_by(request => request.sent_at).map(request => request.sequence)
      == List.filled_by(own.size, i => u8.wrap(i))
  }
}

// Each device was asked once in each of its slots that has ended, and in nobody else's.
pub fn Outcome.expect_planned_polls(self, time: Duration) {
  slots = List.filled_by(time / @planned.bus.slot + 1, slot => slot)
  for entry in @planned.entries {
    own = slots.filter(slot => slot % entry.gap == entry.first)
    asked_in = @polls
      .filter(request => request.address == entry.device.address)
      .map(request => request.sent_at / @planned.bus.slot)
    expect asked_in == own.first_items(asked_in.size)
    expect asked_in.size >= own.count(slot => @planned.bus.slot * (slot + 1) <= time)
  }
}

// By the wire's own account, each flag comes after its device's deadline and within a slot of it.
pub fn Outcome.expect_timely_flags(self) {
  for device in @given.devices {
    for event in @events {
      if event.device != device.name or event.what is not :stale { continue }
      at = event.at.elapsed
      newest = @answers.last_where(a => a.address == device.address and a.arrives_at < at)
      expect device.deadline < at - (newest?.asked_at else 0s) <= device.deadline + @given.bus.slot
    }
  }
}

// A device's events, with a dot for each sample.
pub fn Outcome.story(self, device: Str) -> Text {
  marks = @events.filter(event => event.device == device).map(event => match event.what {
    :sample(_) => "."
    :stale => "S"
    :recovered => "R"
  })

  marks.join("")
}

// Every sample is one that its device sent, in order and with the time of its request, and none
// that arrived is missing.
pub fn Outcome.expect_true_samples(self, arrived_by: Duration = forever) {
  for device in @given.devices {
    sent = @answers.filter(answer => answer.address == device.address)
    logged = @events.filter_map(event => {
      if event.device == device.name and event.what is :sample(reading) {
        (event.at.elapsed, copy reading)
      } else {
        none
      }
    })

    expect logged == sent.first_items(logged.size).map(answer => (answer.asked_at, answer.reading))
    expect logged.size >= sent.count(answer => answer.arrives_at < arrived_by)
  }
}

// The records that standard output should get for the log's flags and recoveries.
pub fn Outcome.announcements(self) -> List<Text> {
  @events.filter_map(event => {
    device = @given.devices.first_where(one => one.name == event.device) else panic("it's listed")
    match event.what {
      :sample(_) => none
      :stale => "error: stale device=\"{device.name}\" deadline={device.deadline}"
      :recovered => "info: recovered device=\"{device.name}\""
    }
  })
}
