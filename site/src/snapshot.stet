// All that's in the site's local storage, so that a save that fails can be undone. This asks the
// browser itself, since a slot's save also writes a key that Stet's Storage doesn't list.
import browser

pub type Snapshot { texts: Map<Text, Text> }

// It's none if the browser allows the page no storage.
pub fn now() -> Snapshot? {
  Snapshot { texts: all_texts() catch _ { return none } }
}

fn all_texts() -> Map<Text, Text> {
  area = window.local_storage
  var texts = Map<Text, Text>()
  for index in 0..area.length {
    if area.key(index) is some(key) and area.get_item(key) is some(text) { texts[key] = text }
  }

  texts
}

// What has changed is all removed first, so there's room for what was there.
pub fn Snapshot.restore(self) fails BrowserError {
  area = window.local_storage
  for key, text in all_texts() {
    if @texts.get(key) != text { area.remove_item(key) }
  }

  for key, text in @texts {
    if area.get_item(key) is none { area.set_item(key, text) }
  }
}
