// The loads that are near enough to a fair share. Every step starts from `Band.around`, but each
// then needs a form of its own, and giving it another's would change its plans.
// - The scaling aims at `fairness.target_band`, which is in hours and stops at the capacity.
// - Repair's `ledger.Column` rounds that to whole work, so that its squared misses are exact.
// - `evening.Edges` and `roster.Desk` have the goal's own band, as work, since they look after
//   overtime separately. Edges rounds the ends, since it compares misses as work. A Desk rounds the
//   miss instead, since it compares those of different people as parts of their fair shares.

// It's in the same unit as the fair share that it was made from.
pub data Band { least: F64, most: F64 }

// `tolerance` is a part of the share, such as 0.1 for a tenth either way.
pub fn Band.around(fair: F64, tolerance: F64) -> Band {
  Band { least: fair * (1.0 - tolerance), most: fair * (1.0 + tolerance) }
}

// How far the load is outside the band. It's negative inside.
pub inline fn Band.beyond(self, load: F64) -> F64 { max(load - @most, @least - load) }

// A load may miss its band by one percentage point, and still be left as it is.
pub const small_miss = 0.01
