// The player's best walk in each hall, as it's saved in the browser.
import json { Json }
import ./planning/draft { Draft }

pub data Best { length: Size, draft: Draft }
Best is Json

// The keys are the halls' titles.
pub data Records { bests: Map<Text, Best> = Map() }
pub Records is Json

pub fn Records.is_beaten_by(self, hall: Str, length: Size) -> Bool {
  best = @bests.get(hall) else return true
  length < best.length
}

pub fn Records.note(edit self, hall: Str, walk: Best) {
  claim @bests.get(hall) is some(best) and best.length <= walk.length
  claim @bests.get(hall) == walk or identical(self, old self)

  // Nobody ever loses a record, in this hall or any other.
  claim every title, before in old @bests {
    @bests.get(title) is some(after)
      and (after == before or title == hall and after.length < before.length)
  }

  if @is_beaten_by(hall, walk.length) { @bests[hall] = walk }
}
