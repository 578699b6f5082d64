// The candle that burns down, and the figures beside it.
import ./game
import ./words

pub view Gauge() {
  // It's drawn to the full candle's scale, so the short one looks short.
  live percent_left = 100.0 * F64(game.wax - game.walked) / F64(game.level.hall.wax)

  <section class="gauge" aria-label="The candle">
    <div class="candle" class.is-out={game.ending == :burnt_out} aria-hidden="true">
      <div class="wax" style.height="{@percent_left}%"><div class="flame"></div></div>
    </div>
    <dl>
      <div><dt>"Glints"</dt><dd id="lit">"{game.lit_count} of {game.room.patches.size}"</dd></div>
      <div><dt>"Walked"</dt><dd id="walked">{words.meters(game.walked)}</dd></div>
      <div><dt>"Wax left"</dt><dd id="wax-left">{words.wax_left(game.wax, game.walked)}</dd></div>
    </dl>
  </section>
}
