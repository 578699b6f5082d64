// The button that sends the player's best walk to a friend.
import browser
import widgets/dialog
import widgets/toasts
import ./address_bar
import ./links
import ./planning/draft { Draft }
import ./play/open_hall
import ./words

pub view Challenge() {
  // A link that the browser wouldn't copy.
  var refused: Text? = none

  action send(draft: Draft) {
    skip if running

    walk = links.walk_text(draft)
      else return toasts.show(words.too_long_to_send, kind: :warning, duration: 10s)
    link = address_bar.link_to(walk)
    if await Clipboard.write(link) {
      toasts.show(words.copied, kind: :success)
    } else {
      @refused = link
    }
  }

  <div class="challenge">
    if open_hall.best is some(best) {
      <button class="link" on.click={send(best.draft)}>"Challenge a friend"</button>
    }
  </div>
  if @refused is some(link) {
    <dialog.Dialog class="by-hand" aria-label="Challenge a friend" on.close={@refused = none}>
      <label>
        "The browser wouldn't copy the link. Copy it from here, and send it to a friend."
        <input readonly autofocus value={link} on.mount={element.select()}/>
      </label>
      <button class="primary" on.click={@refused = none}>"Done"</button>
    </dialog.Dialog>
  }
}
