// Carry the Candle Through: draw the shortest walk that makes every patch of mosaic glint.
import icons { Icon }
import widgets/shortcuts
import widgets/toasts
import widgets/tooltips
import ./address_bar
import ./calendar { Calendar }
import ./chimes
import ./controls { Toolbar }
import ./game
import ./gauge { Gauge }
import ./hall_list { HallList }
import ./help { Help }
import ./medallion { Medallion }
import ./play/bad_link
import ./play/bearer
import ./play/drawing
import ./play/known_walk
import ./play/open_hall
import ./play/rivalry
import ./play/shown
import ./rival_bar { RivalBar }
import ./score { Score }
import ./stage { Stage }
import ./words

view Page() {
  var listener = shortcuts.Listener()
  var shows_help = false
  var shows_calendar = false

  <div
    class="page dark"
    on.keydown={
      if @listener.press(event, controls.commands) is some(action) { controls.run(action) }
    }
  >
    <header>
      <h1>"Carry the Candle Through"</h1>
      <HallList/>
      <div class="settings">
        <button class="ghost nights" data-tip="Play any night" on.click={@shows_calendar = true}>
          <Icon name={icons.calendar_days}/><span class="words">"Nights"</span>
        </button>
        <button
          class="ghost icon"
          aria-label="Mute"
          data-tip="Mute"
          aria-pressed={chimes.is_muted}
          on.click={chimes.toggle()}
        >
          <Icon name={if chimes.is_muted { icons.volume_x } else { icons.volume_2 }}/>
        </button>
        <button
          class="ghost icon"
          aria-label="How to play"
          data-tip="How to play"
          on.click={@shows_help = true}
        >
          <Icon name={icons.circle_question_mark}/>
        </button>
      </div>
    </header>
    <main>
      <hgroup>
        <h2>{open_hall.level.title}</h2><p class="lesson">{open_hall.level.lesson}</p><RivalBar/>
      </hgroup>
      <div class="stage"><Stage key={open_hall.level.title}/></div>
      <footer><Progress/><Toolbar/></footer>
      <aside><Medallion key={open_hall.level.title}/><Gauge/><Score/><Onward/></aside>
    </main>
    <tooltips.Tooltips/>
    <toasts.ToastList dismiss_label="Close"/>
    if @shows_calendar { <Calendar on.close={@shows_calendar = false}/> }
    if @shows_help { <Help on.close={@shows_help = false}/> }
  </div>
}

view Progress() {
  live dark_count = open_hall.room.patches.size - bearer.lit_count
  live is_guiding = known_walk.is_shown and drawing.editor.draft.marks.is_empty()
  live is_on_ringed_seat = drawing.editor.draft.seat == open_hall.level.hall.known_route.seat
  live is_trouble = bad_link.fault is not none
    or not @is_guiding and (shown.hidden_count > 0 or bearer.ending is :burnt_out | :blocked)
  live sentence: Text = match bearer.ending {
    _ if rivalry.is_watching => words.watching
    _ if bad_link.fault is some(fault) => words.bad_link(fault)
    _ if @is_guiding and @is_on_ringed_seat => words.follow_the_dots
    _ if @is_guiding => words.take_the_seat
    _ if shown.hidden_count > 0 => words.hidden(shown.hidden_count)
    :unfinished if drawing.editor.draft.marks.is_empty() => words.invitation
    :unfinished => words.still_dark(@dark_count)
    :complete if rivalry.rival is some(rival) =>
      words.against_the_rival(bearer.walked, rival.walk.burned)
    :complete => words.verdict(bearer.walked, open_hall.level.hall.par)
    :burnt_out => words.burnt_out(drawing.editor.candle, @dark_count)
    :blocked => words.blocked
  }

  <p
    role="status"
    class="progress"
    class.is-trouble={@is_trouble}
    class.is-watching={rivalry.is_watching}
  >
    {@sentence}
  </p>
}

view Onward() {
  <div class="onward">
    if rivalry.is_watching {
      <button class="primary" on.click={game.stop_watching()}>"Back to mine"</button>
    } else if drawing.editor.walk.ending == :complete {
      <button on.click={bearer.replay()}>"Watch again"</button>
      if open_hall.next() is some(next) {
        <button class="primary" on.click={address_bar.choose(next)}>"Next hall"</button>
      } else if not open_hall.is_tonight {
        <button class="primary" on.click={address_bar.choose_tonight()}>"Play tonight's"</button>
      }
    }
  </div>
}
