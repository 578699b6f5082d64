// The length to beat, and what can be done with the rival.
import browser
import icons { Icon }
import ./address_bar
import ./game
import ./play/rivalry
import ./words

// On a phone, the page may have been scrolled so that the plan is partly out of sight.
fn watch() {
  game.watch_rival()
  window.scroll_to(0, 0)
}

pub view RivalBar() {
  rival = rivalry.rival else return

  <p class="rival">
    <span id="to-beat">"To beat: {words.meters(rival.walk.burned)}"</span>
    <button class="ghost" data-tip="Play the rival's walk" on.click={watch()}>
      <Icon name={icons.eye}/><span class="words">"Watch theirs"</span>
    </button>
    <button class="ghost" data-tip="Forget this rival" on.click={address_bar.dismiss_rival()}>
      <Icon name={icons.x}/><span class="words">"Dismiss"</span>
    </button>
  </p>
}
