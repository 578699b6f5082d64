// How the page gets by when the browser refuses a write. A walk, a rival or the candle is then held
// in memory. A best matters more, so they give up their room to it.
import browser
import ./keys

// A change that the browser wouldn't save lasts until a reload, or until another tab saves there.
data Unsaved { text: Text?, in_place_of: Text? }

var unsaved = Map<Text, Unsaved>()

pub fn read(key: Str) -> Text? {
  stored = Storage.get(:local, key)
  if @unsaved.get(key) is some(change) and change.in_place_of == stored { return change.text }
  stored
}

pub fn write(key: Str, text: Str?) {
  if Storage.set(:local, key, text) {
    _ = @unsaved.swap_remove(key)
  } else {
    @unsaved[key] = Unsaved { text, in_place_of: Storage.get(:local, key) }
  }
}

// If a best can't be saved as things are, this takes out all that's kept, and tries once more.
pub fn make_room_for(try_to_save: fn() -> Bool) {
  before = snapshot() catch _ { none }
  if try_to_save() { return }
  taken = take_out_all_that_is_kept()
  if try_to_save() { return put_back_what_fits(taken) }

  // The best isn't saved, so nothing may be lost. Putting back what was taken wouldn't do, since a
  // slot writes keys of its own before its value, and those may now be in the room that was made.
  // So that's only the last resort, for when the snapshot can't be had or can't be restored.
  texts = before else return put_back_what_fits(taken)
  restore(texts) catch e {
    Log.line("couldn't undo a failed save: {e}")
    put_back_what_fits(taken)
  }
}

// The latest text isn't the stored one if there was no room for it.
data Taken { key: Text, stored: Text?, latest: Text? }

// They're in the order that they go back: the candle, the player's own walks, and then the rivals.
fn take_out_all_that_is_kept() -> List<Taken> {
  var taken = List<Taken>()
  in_use = Storage.keys(:local)
  for key in in_use.filter(it => it == keys.candle)
      + in_use.filter(it => it.starts_with(keys.walk_prefix))
      + in_use.filter(it => it.starts_with(keys.rival_prefix)) {
    entry = Taken { key, stored: Storage.get(:local, key), latest: read(key) }

    // A browser that refuses even this has no room to give, and wouldn't take the text back.
    if not Storage.set(:local, key, "") { continue }
    _ = Storage.set(:local, key, none)
    taken.push(entry)
  }

  taken
}

fn put_back_what_fits(taken: [Taken]) {
  for entry in taken {
    if not Storage.set(:local, entry.key, entry.stored) {
      @unsaved[entry.key] = Unsaved { text: entry.latest, in_place_of: none }
    }
  }
}

// All that's in local storage. This asks the browser itself, since Stet's Storage doesn't list
// every key that a slot writes. It fails if the browser allows the page no storage.
fn snapshot() -> Map<Text, Text> {
  area = window.local_storage
  var texts = Map<Text, Text>()
  for index in 0..area.length {
    if area.key(index) is some(key) and area.get_item(key) is some(text) { texts[key] = text }
  }

  texts
}

// What has changed is all removed first, so there's room for what was there.
fn restore(before: Map<Text, Text>) fails BrowserError {
  area = window.local_storage
  for key, text in snapshot() {
    if before.get(key) != text { area.remove_item(key) }
  }

  for key, text in before {
    if area.get_item(key) is none { area.set_item(key, text) }
  }
}
