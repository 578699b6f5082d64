// Every key that the page has in local storage. Players' browsers hold these, so they can't change.
import ../halls/levels { Level }

pub const bests = "records"
pub const muted = "muted"
pub const candle = "candle"
pub const walk_prefix = "walk/"
pub const rival_prefix = "rival/"

pub fn walk_in(level: Level) -> Text { walk_prefix + level.title }

pub fn rival_in(level: Level) -> Text { rival_prefix + level.title }

// Nothing is saved in the place of anything else.
pub proof fn keys_differ(one: Level, other: Level) {
  claim if one.title != other.title { walk_in(one) != walk_in(other) }
  claim if one.title != other.title { rival_in(one) != rival_in(other) }
  claim rival_in(one) != walk_in(other)
  claim walk_in(one) != bests and walk_in(one) != candle and walk_in(one) != muted
  claim rival_in(one) != bests and rival_in(one) != candle and rival_in(one) != muted
  claim bests != candle and bests != muted and candle != muted
}
