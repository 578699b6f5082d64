// The bests that this browser has, which are the same in every tab.
import storage
import time { Date }
import widgets/toasts
import ./full_storage
import ./keys
import ../bests { Best, Bests }
import ../halls/levels { Level }
import ../halls/nightly
import ../planning/draft { Draft }
import ../rules/rating { Flames }
import ../words

live slot = storage.slot(keys.bests, Bests(), from_text: Bests.from_text)

pub fn best_in(level: Level) -> Best? { @slot.value.best_in(level) }

pub fn flames_in(level: Level) -> Flames {
  best = best_in(level) else return 0
  rating.flames(best.length, level.hall.par)
}

// This doesn't need the night's hall, which takes a moment to make.
pub fn has_played(night: Date) -> Bool { @slot.value.has_entry(nightly.title(night)) }

// Saves a complete walk of this length, if it beats the hall's best.
pub fn offer(level: Level, draft: Draft, length: Size) {
  if not @slot.value.is_beaten_by(level, length) { return }
  had_failed = @slot.has_failed
  full_storage.make_room_for(() => {
    @slot.change(it => it.note(level, draft))
    not @slot.has_failed
  })

  // The slot's own notice is only for the first failure of a run, and may have been dismissed.
  if had_failed and @slot.has_failed {
    toasts.show(words.unsaved_again, kind: :warning, duration: 10s)
  }
}
