// The lengths that earn flames in this hall, the player's best walk, and the short candle's switch.
import browser
import icons { Icon }
import ./challenge { Challenge }
import ./game
import ./play/drawing
import ./play/open_hall
import ./play/rivalry
import ./rules/rating { Flames }
import ./saving/saved_bests
import ./words

pub view FlameRow(count: Flames) {
  <span class="flames" role="img" aria-label={count.with_noun("flame")}>
    for i in 0..3 {
      <span class.is-lit={i < count}><Icon name={icons.flame}/></span>
    }
  </span>
}

pub view Score() {
  live par = open_hall.level.hall.par
  live earned = saved_bests.flames_in(open_hall.level)

  <section class="score" aria-label="Flames to earn">
    <ul>
      <Goal flames={1} is_met={@earned >= 1}>"Complete the picture"</Goal>
      <Goal flames={2} is_met={@earned >= 2}>
        "{words.meters(rating.two_flame_limit(@par))} or less"
      </Goal>
      <Goal flames={3} is_met={@earned >= 3}>
        "{words.meters(rating.three_flame_limit(@par))} or less"
      </Goal>
    </ul>
    <p class="best">
      if open_hall.best is some(best) {
        <span id="best">"Your best: {words.meters(best.length)}"</span>
        if best.draft != drawing.editor.draft {
          <button class="link" disabled={rivalry.is_watching} on.click={drawing.bring_back_best()}>
            "Bring it back"
          </button>
        }
      } else {
        <span id="best">"No complete walk yet"</span>
      }
    </p>
    <div class="last-row"><Challenge/><CandleSwitch/></div>
  </section>
}

view Goal(flames: Flames, is_met: Bool, children: view()) {
  <li class.is-met={is_met}><FlameRow count={flames}/><span>children()</span></li>
}

// On a phone the switch is below the window, and what it changes has been scrolled out of sight.
fn switch_candle() {
  game.switch_candle()
  window.scroll_to(0, 0)
}

view CandleSwitch() {
  <label class="short-candle">
    "Short candle"
    <input
      type="checkbox"
      role="switch"
      checked={drawing.editor.candle == :short}
      disabled={rivalry.is_watching}
      on.change={switch_candle()}
    />
  </label>
}
