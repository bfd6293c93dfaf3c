// When a bird was seen. Outings and seasons go by the hour that it was seen in.

// Hours since 1970 began in UTC. They run from 1800 to about 9955.
pub type Hour = Int where -1_490_184 <= it < 70_000_000

pub type SeenAt = Moment
  where -1_490_184 * 3600 <= it.seconds() < 70_000_000 * 3600, "must be a time since 1800"

pub fn hour_of(seen_at: SeenAt) -> Hour {
  claim result * 3600 <= seen_at.seconds() < (result + 1) * 3600

  seen_at.seconds().floor_div(3600)
}
