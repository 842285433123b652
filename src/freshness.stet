// How old a device's newest sample is, and whether the device is flagged as stale.
import ./plan { Elapsed }
import ./slot_table { Interval }

// Until there's a sample, the deadline counts from the start.
pub type Freshness {
  pub readonly deadline: Interval,
  pub readonly newest: Elapsed = 0s,
  pub readonly is_stale: Bool = false,
}

pub fn Freshness.new(deadline: Interval) -> Freshness { Freshness { deadline } }

// Flags the device if its deadline has passed, and returns whether that's news.
pub fn Freshness.check(edit self, now: Elapsed) -> Bool {
  claim @is_stale == (old @is_stale or now - @newest > @deadline)
  claim result == (@is_stale and not old @is_stale)
  claim @newest == old @newest and @deadline == old @deadline

  if @is_stale or now <= @newest + @deadline { return false }
  @is_stale = true
  true
}

// Records a sample, and returns whether that clears the flag. A sample's age counts from when it
// was asked for, since the device may have taken it at once.
pub fn Freshness.record(edit self, asked_at: Elapsed, now: Elapsed) -> Bool {
  claim @newest == asked_at and @deadline == old @deadline
  claim result == (old @is_stale and not @is_stale)

  // Only a sample that's still fresh clears the flag, and no sample raises it.
  claim @is_stale == (old @is_stale and now - asked_at > @deadline)

  @newest = asked_at
  if not @is_stale or now > asked_at + @deadline { return false }
  @is_stale = false
  true
}
