// The walk that was left in each hall. Each is saved under a key of its own, so neither damage nor
// another tab's save can reach any other hall's.
import json
import ./halls/levels { Level }
import ./planning/draft { Draft }

const prefix = "walk/"

// A walk that the browser wouldn't save lasts until a reload, or until another tab saves there.
data Unsaved { text: Text, in_place_of: Text? }

var unsaved = Map<Text, Unsaved>()

fn key_of(level: Level) -> Text { prefix + level.title }

// No hall's walk is saved in the place of another's, or of the bests.
pub proof fn keys_differ(one: Level, other: Level) {
  claim if one.title != other.title { key_of(one) != key_of(other) }
  claim key_of(one) != "records"
}

// It's empty if there's none, or if it can't be read.
pub fn walk_in(level: Level) -> Draft {
  text = latest(key_of(level)) else return Draft {}
  json.try_decode<Draft>(text) else Draft {}
}

pub fn keep(level: Level, draft: Draft) { save(key_of(level), json.encode(draft)) }

fn latest(key: Str) -> Text? {
  stored = Storage.get(:local, key)
  if @unsaved.get(key) is some(walk) and walk.in_place_of == stored { walk.text } else { stored }
}

fn save(key: Str, text: Str) {
  if Storage.set(:local, key, text) {
    _ = @unsaved.swap_remove(key)
  } else {
    @unsaved[key] = Unsaved { text, in_place_of: Storage.get(:local, key) }
  }
}

// Takes the walks out of storage while something else is saved, and puts back those that still fit.
pub fn make_room_for(save_it: fn()) {
  var taken = Map<Text, Text>()
  for key in Storage.keys(:local).filter(it => it.starts_with(prefix)) {
    text = latest(key) else continue

    // A browser that refuses even this has no room to give, and wouldn't take the walk back.
    if not Storage.set(:local, key, "") { continue }
    _ = Storage.set(:local, key, none)
    taken[key] = text
  }

  save_it()
  for key, text in taken { save(key, text) }
}
