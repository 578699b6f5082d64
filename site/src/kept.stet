// The walk that was left in each hall. Each is saved under a key of its own, so neither damage nor
// another tab's save can reach any other hall's.
import json
import ./halls/levels { Level }
import ./planning/draft { Draft }

const prefix = "walk/"

fn key_of(level: Level) -> Text { prefix + level.title }

// No hall's walk is saved in the place of another's, or of the bests.
pub proof fn keys_differ(one: Level, other: Level) {
  claim if one.title != other.title { key_of(one) != key_of(other) }
  claim key_of(one) != "records"
}

// It's empty if there's none, or if it can't be read.
pub fn walk_in(level: Level) -> Draft {
  text = Storage.get(:local, key_of(level)) else return Draft {}
  json.try_decode<Draft>(text) else Draft {}
}

pub fn keep(level: Level, draft: Draft) {
  _ = Storage.set(:local, key_of(level), json.encode(draft))
}
