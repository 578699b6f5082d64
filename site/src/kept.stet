// The walk that was left in each hall, its rival, and the player's candle. Each is saved under a
// key of its own, so neither damage nor another tab's save can reach any other.
import json
import ./halls/levels { Level }
import ./planning/draft { Draft }
import ./rival { Rival }
import ./rules/hall { Candle }
import ./snapshot

const walk_prefix = "walk/"
const rival_prefix = "rival/"
const candle_key = "candle"

// A change that the browser wouldn't save lasts until a reload, or until another tab saves there.
data Unsaved { text: Text?, in_place_of: Text? }

var unsaved = Map<Text, Unsaved>()

fn key_of(level: Level) -> Text { walk_prefix + level.title }

fn rival_key_of(level: Level) -> Text { rival_prefix + level.title }

// No hall's walk or rival is saved in the place of another's, of each other, of the bests or of the
// candle.
pub proof fn keys_differ(one: Level, other: Level) {
  claim if one.title != other.title { key_of(one) != key_of(other) }
  claim if one.title != other.title { rival_key_of(one) != rival_key_of(other) }
  claim rival_key_of(one) != key_of(other)
  claim key_of(one) != "records"
  claim rival_key_of(one) != "records"
  claim key_of(one) != candle_key and rival_key_of(one) != candle_key and candle_key != "records"
}

// It's empty if there's none, or if it can't be read.
pub fn walk_in(level: Level) -> Draft { draft_at(key_of(level)) else Draft {} }

pub fn keep(level: Level, draft: Draft) { save(key_of(level), json.encode(draft)) }

pub fn rival_in(level: Level) -> Rival? {
  Rival.of(level.hall, try draft_at(rival_key_of(level))) catch _ { return none }
}

pub fn keep_rival(level: Level, rival: Rival) {
  claim before Storage.set(_, key, _) { key == rival_key_of(level) }

  save(rival_key_of(level), json.encode(rival.draft))
}

// Another tab may have received a later rival, which the player hasn't dismissed.
pub fn forget_rival(level: Level, rival: Rival) {
  claim before Storage.set(_, key, _) { key == rival_key_of(level) }

  if draft_at(rival_key_of(level)) == rival.draft { save(rival_key_of(level), none) }
}

pub fn candle() -> Candle {
  if latest(candle_key) == "short" { :short } else { :full }
}

// The full candle takes no room, so it can be chosen even when storage is full.
pub fn keep_candle(chosen: Candle) {
  claim before Storage.set(_, key, _) { key == candle_key }

  save(candle_key, if chosen == :short { "short" } else { none })
}

fn draft_at(key: Str) -> Draft? { json.try_decode<Draft>(try latest(key)) }

fn latest(key: Str) -> Text? {
  stored = Storage.get(:local, key)
  if @unsaved.get(key) is some(walk) and walk.in_place_of == stored { walk.text } else { stored }
}

fn save(key: Str, text: Str?) {
  if Storage.set(:local, key, text) {
    _ = @unsaved.swap_remove(key)
  } else {
    @unsaved[key] = Unsaved { text, in_place_of: Storage.get(:local, key) }
  }
}

// Saves something else, for which all that's kept here gives up its room if it has to. What still
// fits is put back, and that's everything if the save fails even then.
pub fn save_with_priority(try_to_save: fn() -> Bool) {
  before = snapshot.now()
  if try_to_save() { return }
  taken = take_out_all()

  // A save that fails may have written other keys first, in the room that was made for it.
  if not try_to_save() and before is some(earlier) {
    earlier.restore() catch e { Log.line("couldn't undo a failed save: {e}") }
  }

  for entry in taken {
    if not Storage.set(:local, entry.key, entry.stored) {
      @unsaved[entry.key] = Unsaved { text: entry.latest, in_place_of: none }
    }
  }
}

// The latest text isn't the stored one if there was no room for it.
data Taken { key: Text, stored: Text?, latest: Text? }

// They're in the order that they go back: the candle, the player's own walks, and then the rivals.
fn take_out_all() -> List<Taken> {
  var taken = List<Taken>()
  keys = Storage.keys(:local)
  for key in keys.filter(it => it == candle_key)
      + keys.filter(it => it.starts_with(walk_prefix))
      + keys.filter(it => it.starts_with(rival_prefix)) {
    entry = Taken { key, stored: Storage.get(:local, key), latest: latest(key) }

    // A browser that refuses even this has no room to give, and wouldn't take the walk back.
    if not Storage.set(:local, key, "") { continue }
    _ = Storage.set(:local, key, none)
    taken.push(entry)
  }

  taken
}
