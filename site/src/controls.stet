// The buttons under the floor plan, and the keys that do the same.
import icons { Icon }
import widgets/shortcuts { Command }
import ./chimes
import ./game
import ./play/drawing
import ./play/known_walk
import ./play/rivalry

pub type Action = undo | redo | start_over | cancel | known_walk | candle | mute

pub const commands: List<Command<Action>> = [
  Command { id: :undo, label: "Undo", keys: "mod+z" },
  Command { id: :redo, label: "Redo", keys: "mod+shift+z" },
  Command { id: :start_over, label: "Start over", keys: "r" },
  Command { id: :known_walk, label: "Show or hide the known walk", keys: "k" },
  Command { id: :candle, label: "Switch the short candle on or off", keys: "s" },
  Command { id: :mute, label: "Turn the sound off or on", keys: "m" },
  Command { id: :cancel, label: "Cancel a drag, or stop watching", keys: "escape" },
]

pub fn run(action: Action) {
  match action {
    :undo => drawing.undo()
    :redo => drawing.redo()
    :start_over => drawing.start_over()
    :cancel => if rivalry.is_watching { game.stop_watching() } else { drawing.cancel() }
    :known_walk => known_walk.toggle()
    :candle => game.switch_candle()
    :mute => chimes.toggle()
  }
}

pub view Toolbar() {
  <div class="toolbar">
    <button
      class="ghost"
      disabled={rivalry.is_watching or not drawing.editor.can_undo()}
      on.click={run(:undo)}
    >
      <Icon name={icons.undo_2}/><span class="words">"Undo"</span>
    </button>
    <button
      class="ghost"
      disabled={rivalry.is_watching or not drawing.editor.can_redo()}
      on.click={run(:redo)}
    >
      <Icon name={icons.redo_2}/><span class="words">"Redo"</span>
    </button>
    <button
      class="ghost"
      disabled={rivalry.is_watching or drawing.editor.draft.marks.is_empty()}
      on.click={run(:start_over)}
    >
      <Icon name={icons.rotate_ccw}/><span class="words">"Start over"</span>
    </button>
    <button
      class="ghost"
      class.is-hidden={rivalry.is_watching}
      aria-pressed={known_walk.is_shown}
      on.click={run(:known_walk)}
    >
      <Icon name={icons.footprints}/><span class="words">"Known walk"</span>
    </button>
  </div>
}
