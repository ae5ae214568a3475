// How fast a player may send commands. Most are repeated to a whole workshop, so a flood of them
// could overflow the others' outboxes.
import rate_limit { Bucket, BucketLimit }
import ./refusal { refusal }

// Each connection is slowed to this pace.
pub const per_connection: BucketLimit = BucketLimit { n: 20, per: 1s, burst: 100 }

// A new connection has a new burst, so each seated person is held to the pace too, however many
// connections they use. The extra second's worth keeps it from refusing a line that one connection
// was allowed.
const per_person: BucketLimit = BucketLimit {
  ..per_connection,
  burst: per_connection.burst + per_connection.n,
}

// What's left of one person's pace.
pub type Allowance { bucket: Bucket }

// Returns what's left after one more command, or refuses that command.
pub fn Allowance.after_command(self) -> Allowance {
  var bucket = @bucket
  if bucket.try_take(per_person, Clock.monotonic()) is :wait(_) {
    fail refusal("Too much has come from that seat just now. Try again in a moment.")
  }

  Allowance { bucket }
}

// The allowances of people who have gone from a workshop, which are kept for those who join it.
pub type SpareAllowances { left_behind: List<Allowance> = [] }

pub fn SpareAllowances.new() -> SpareAllowances { SpareAllowances {} }

pub fn SpareAllowances.keep(edit self, take allowance: Allowance) { @left_behind.push(allowance) }

// A newcomer may be a flooder who has just left, so they get the most used one.
pub fn SpareAllowances.take_for_newcomer(edit self) -> Allowance {
  now = Clock.monotonic()
  most_used = @left_behind.find_min_by(allowance => allowance.bucket.remaining(per_person, now))
    else return Allowance { bucket: Bucket.full(per_person, now) }
  @left_behind.remove(most_used)
}
