// The length to beat, and what can be done with the rival.
import icons { Icon }
import ./address_bar
import ./game
import ./words

pub view RivalBar() {
  rival = game.rival else return

  <p class="rival">
    <span id="to-beat">"To beat: {words.meters(rival.walk.burned)}"</span>
    <button class="ghost" on.click={address_bar.dismiss_rival()}>
      <Icon name={icons.x}/><span>"Dismiss"</span>
    </button>
  </p>
}
