// How fast a client's lines are read. Without this limit, a player could keep the server busy, or
// add to their room's backlog without end.
import rate_limit { Bucket, BucketLimit }

const limit = BucketLimit { n: 5, per: 1s, burst: 40 }

pub type Pace { allowance: Bucket }

pub fn new(now: MonotonicTime) -> Pace { Pace { allowance: Bucket.full(limit, now) } }

// How long the next line has to wait, or none if it may be read now.
pub fn Pace.delay(self, now: MonotonicTime) -> Duration? {
  if @allowance.remaining(limit, now) > 0 { return none }
  @allowance.time_until_refill(limit, now)
}

pub fn Pace.count_line(edit self, now: MonotonicTime) { _ = @allowance.try_take(limit, now) }
