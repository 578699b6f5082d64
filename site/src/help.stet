// The dialog that explains the game.
import widgets/dialog
import widgets/shortcuts
import ./controls
import ./links

pub view Help(on.close) {
  <dialog.Dialog class="help" aria-label="How to play" on.close={on.close()}>
    <h2 tabindex="-1" autofocus>"How to play"</h2>
    <p>
      "The gold tiles on these walls are set at slight angles. Each patch throws the candle's light "
      "to the seated visitor only while the flame is in its wedge of floor, and no column is in the "
      "way. Make every patch glint before the candle burns down, by as short a walk as you can."
    </p>
    <ul>
      <li><b>"Click"</b>" the floor to walk there, or "<b>"drag"</b>" to draw a walk by hand."</li>
      <li><b>"Drag a corner"</b>" to move it. Drop it on the next corner to remove it."</li>
      <li>"Once the walk has ended, "<b>"drag its line"</b>" to add a corner."</li>
      <li><b>"Click an empty seat"</b>" to move the visitor. That swings every wedge."</li>
      <li>
        <b>"Known walk"</b>" shows a route. Taking its ringed seat, if there is one, and "
        <b>"clicking its dots in order"</b>
        " is sure to work. Tracing it by hand may just miss a wedge."
      </li>
      <li>
        <b>"Short candle"</b>" takes a fifth off your wax, but always leaves enough for the known "
        "walk. Switching keeps your corners, and a complete walk counts with either candle. A rival "
        "always has the full one."
      </li>
      <li>
        "On the plan, the "<b>"arrow keys"</b>" aim, and Shift makes their steps finer. "
        <b>"Enter"</b>" walks there, or picks up a corner and puts it down."
      </li>
      <li>
        "The "
        <b>"moon"</b>
        " opens tonight's hall, and "
        <b>"Nights"</b>
        " any since January 2026. In "
        "its calendar, the arrow keys choose a night, and Page Up and Page Down a month."
      </li>
      <li>
        "Each hall has its own "<b>"address"</b>", so a reload stays there, and Back and Forward "
        "change halls."
      </li>
      <li>
        <b>"Challenge a friend"</b>" copies a link to your best walk, if it has no more than "
        "{links.most_corners} corners. For whoever opens it, that's the hall's rival, and "
        <b>"To beat"</b>" gives its length. Flames still go by the known walk."
      </li>
      <li>
        <b>"Watch theirs"</b>" (the eye) plays the rival's walk, until "<b>"Back to mine"</b>
        " or Escape returns to yours as you left it. A hall keeps its latest rival until "
        <b>"Dismiss"</b>" (the cross) forgets it."
      </li>
    </ul>
    <shortcuts.Sheet commands={controls.commands}/>
    <button class="primary" on.click={on.close()}>"Back to the hall"</button>
  </dialog.Dialog>
}
