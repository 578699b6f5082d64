// The candle that burns down, and the figures beside it.
import ./play/bearer
import ./play/open_hall
import ./play/shown
import ./words

pub view Gauge() {
  // It's drawn to the full candle's scale, so the short one looks short.
  live percent_left = 100.0 * F64(shown.wax - bearer.walked) / F64(open_hall.level.hall.wax)

  <section class="gauge" aria-label="The candle">
    <div class="candle" class.is-out={bearer.ending == :burnt_out} aria-hidden="true">
      <div class="wax" style.height="{@percent_left}%"><div class="flame"></div></div>
    </div>
    <dl>
      <div>
        <dt>"Glints"</dt><dd id="lit">"{bearer.lit_count} of {open_hall.room.patches.size}"</dd>
      </div>
      <div><dt>"Walked"</dt><dd id="walked">{words.meters(bearer.walked)}</dd></div>
      <div>
        <dt>"Wax left"</dt><dd id="wax-left">{words.wax_left(shown.wax, bearer.walked)}</dd>
      </div>
    </dl>
  </section>
}
