// The walk that was left in each hall, its rival, and the player's candle. Each is saved under a
// key of its own, so neither damage nor another tab's save can reach any other.
import json
import ./full_storage
import ./keys
import ../halls/levels { Level }
import ../planning/draft { Draft }
import ../rival { Rival }
import ../rules/hall { Candle }

// It's empty if there's none, or if it can't be read.
pub fn walk_in(level: Level) -> Draft { draft_at(keys.walk_in(level)) else Draft {} }

pub fn keep_walk(level: Level, draft: Draft) {
  full_storage.write(keys.walk_in(level), json.encode(draft))
}

pub fn rival_in(level: Level) -> Rival? {
  Rival.of(level.hall, try draft_at(keys.rival_in(level))) catch _ { return none }
}

pub fn keep_rival(level: Level, rival: Rival) {
  claim before Storage.set(_, key, _) { key == keys.rival_in(level) }

  full_storage.write(keys.rival_in(level), json.encode(rival.draft))
}

// Another tab may have received a later rival, which the player hasn't dismissed.
pub fn forget_rival(level: Level, rival: Rival) {
  claim before Storage.set(_, key, _) { key == keys.rival_in(level) }

  if draft_at(keys.rival_in(level)) == rival.draft {
    full_storage.write(keys.rival_in(level), none)
  }
}

pub fn candle() -> Candle {
  if full_storage.read(keys.candle) == "short" { :short } else { :full }
}

// The full candle takes no room, so it can be chosen even when storage is full.
pub fn keep_candle(chosen: Candle) {
  claim before Storage.set(_, key, _) { key == keys.candle }

  full_storage.write(keys.candle, if chosen == :short { "short" } else { none })
}

fn draft_at(key: Str) -> Draft? { json.try_decode<Draft>(try full_storage.read(key)) }
