// The buttons under the floor plan, and the keys that do the same.
import icons { Icon }
import widgets/shortcuts { Command }
import ./chimes
import ./game

pub type Action = undo | redo | start_over | cancel | known_walk | candle | mute

pub const commands: List<Command<Action>> = [
  Command { id: :undo, label: "Undo", keys: "mod+z" },
  Command { id: :redo, label: "Redo", keys: "mod+shift+z" },
  Command { id: :start_over, label: "Start over", keys: "r" },
  Command { id: :known_walk, label: "Show or hide the known walk", keys: "k" },
  Command { id: :candle, label: "Switch the short candle on or off", keys: "s" },
  Command { id: :mute, label: "Turn the sound off or on", keys: "m" },
  Command { id: :cancel, label: "Cancel a drag, or stop watching", keys: "escape" },
]

pub fn run(action: Action) {
  match action {
    :undo => game.undo()
    :redo => game.redo()
    :start_over => game.start_over()
    :cancel => if game.is_watching { game.stop_watching() } else { game.cancel() }
    :known_walk => game.toggle_known_walk()
    :candle => game.switch_candle()
    :mute => chimes.toggle()
  }
}

pub view Toolbar() {
  <div class="toolbar">
    <button
      class="ghost"
      disabled={game.is_watching or not game.editor.can_undo()}
      on.click={run(:undo)}
    >
      <Icon name={icons.undo_2}/><span>"Undo"</span>
    </button>
    <button
      class="ghost"
      disabled={game.is_watching or not game.editor.can_redo()}
      on.click={run(:redo)}
    >
      <Icon name={icons.redo_2}/><span>"Redo"</span>
    </button>
    <button
      class="ghost"
      disabled={game.is_watching or game.editor.draft.marks.is_empty()}
      on.click={run(:start_over)}
    >
      <Icon name={icons.rotate_ccw}/><span>"Start over"</span>
    </button>
    <button
      class="ghost"
      class.is-hidden={game.is_watching}
      aria-pressed={game.shows_known_walk}
      on.click={run(:known_walk)}
    >
      <Icon name={icons.footprints}/><span>"Known walk"</span>
    </button>
  </div>
}
