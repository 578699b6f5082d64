// The player's best walk in each hall, as it's saved in the browser. What's saved may have been
// edited by hand, or written for an older hall, so a walk only counts once it has been walked
// again.
import json { Json }
import ./halls/levels { Level }
import ./planning/draft { Draft }
import ./rules/hall { Hall }

pub data Best { length: Size, draft: Draft }
Best is Json

// The keys are the halls' titles. The map is private, so that nothing can believe a saved length.
pub type Bests { bests: Map<Text, Best> = Map() }
pub Bests is Json

pub fn Bests.new() -> Bests { Bests {} }

pub fn Bests.from_text(text: Str) -> Bests? { json.try_decode<Bests>(text) else salvaged(text) }

// This reads each entry by itself, so a damaged one costs no other hall its best.
fn salvaged(text: Str) -> Bests? {
  saved = json.parse(text) catch _ { return none }
  var readable = Bests()
  for entry in try saved.at("bests").as_object() {
    draft = entry.value.at("draft").decode<Draft>() catch _ { continue }

    // A saved length is never believed, so a walk does as well without one.
    length = entry.value.at("length").decode<Size>() catch _ { 0 }
    readable.bests[entry.name] = Best { length, draft }
  }

  readable
}

spec fn completes(draft: Draft, hall: Hall) -> Bool {
  draft.seat < hall.room.seats.size and draft.walk(hall).ending == :complete
}

fn measured(draft: Draft, hall: Hall) -> Best? {
  if draft.seat >= hall.room.seats.size { return none }
  walk = draft.walk(hall)
  if walk.ending != :complete { return none }
  Best { length: walk.burned, draft }
}

pub fn Bests.has_entry(self, title: Str) -> Bool { @bests.has(title) }

pub fn Bests.best_in(self, level: Level) -> Best? {
  spec saved = @bests.get(level.title)?.draft
  claim (result is not none) == (saved is some(draft) and completes(draft, level.hall))
  claim if result is some(best) {
    best.draft == saved and best.length == best.draft.walk(level.hall).burned
  }

  measured(try @bests.get(level.title)?.draft, level.hall)
}

pub fn Bests.is_beaten_by(self, level: Level, length: Size) -> Bool {
  claim result == not (@best_in(level) is some(best) and best.length <= length)

  best = @best_in(level) else return true
  length < best.length
}

pub fn Bests.note(edit self, level: Level, draft: Draft) {
  // Whatever was saved before, the hall's best is now no longer than a complete walk that's noted.
  claim if completes(draft, level.hall) {
    @best_in(level) is some(best) and best.length <= draft.walk(level.hall).burned
  }

  claim identical(self, old self)
    or completes(draft, level.hall) and @best_in(level)?.draft == draft

  // Nobody ever loses a best, in this hall or any other.
  claim if old @best_in(level) is some(before) {
    identical(self, old self) or @best_in(level) is some(after) and after.length < before.length
  }

  claim every title: Text {
    title == level.title or @bests.get(title) == (old @bests).get(title)
  }

  walk = measured(draft, level.hall) else return
  if @is_beaten_by(level, walk.length) { @bests[level.title] = walk }
}
