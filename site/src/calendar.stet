// The dialog for choosing a night, a month at a time.
import icons { Icon }
import time { Date }
import widgets/dialog
import ./address_bar
import ./links { first_night }
import ./nights
import ./play/open_hall
import ./saving/saved_bests
import ./score { FlameRow }

// The night in the calendar that's nearest to a date.
fn within_the_calendar(date: Date, today: Date) -> Date {
  claim first_night <= result and (result <= today or today < first_night)
  claim if first_night <= date <= today { result == date }

  if date < first_night or today < first_night {
    first_night
  } else if date > today {
    today
  } else {
    date
  }
}

table date_after_key(key: Str, date: Date) -> Date? {
  "ArrowLeft"  | _ => date.plus_days(-1)
  "ArrowRight" | _ => date.plus_days(1)
  "ArrowUp"    | _ => date.plus_days(-7)
  "ArrowDown"  | _ => date.plus_days(7)
  "PageUp"     | _ => date.plus_months(-1)
  "PageDown"   | _ => date.plus_months(1)
  "Home"       | _ => date.year_month().first_day()
  "End"        | _ => date.year_month().last_day()
  _            | _ => none
}

fn month_name(date: Date) -> Str { time.month_names[date.month - 1] }

pub view Calendar(on.close) {
  // The night that the keys are on, whose month is shown.
  var cursor = within_the_calendar(
    if open_hall.address is :night(date) { date } else { nights.today },
    nights.today,
  )

  live month = @cursor.year_month()
  live dates = @month.first_day().through(@month.last_day())
  live played = @dates.filter(date => date <= nights.today and saved_bests.has_played(date))
  live has_earlier = @month.first_day() > first_night
  live has_later = @month.last_day() < nights.today

  // With `autofocus`, each month's night would take the focus from the button that turned to it.
  task start_at_the_cursor { Window.focus("night-{@cursor}") }

  task find_flames {
    restart on @played

    for date in copy @played { await nights.make_in_background(date) }
  }

  fn turn(months: Int) {
    @cursor = within_the_calendar(@cursor.plus_months(months) else return, nights.today)

    // The button can't keep the focus once it's disabled. On the heading, another press does
    // nothing.
    if not (if months < 0 { @has_earlier } else { @has_later }) { Window.focus("month-name") }
  }

  fn use_key(event: KeyEvent) {
    if event.ctrl or event.meta or event.alt { return }
    @cursor = within_the_calendar(date_after_key(event.key, @cursor) else return, nights.today)
    event.prevent_default()
    Window.focus("night-{@cursor}")
  }

  <dialog.Dialog
    class="calendar"
    aria-label="Nights"
    on.close={on.close()}
    on.keydown={use_key(event)}
  >
    <header>
      <h2 id="month-name" tabindex="-1" aria-live="polite">
        "{month_name(@cursor)} {@cursor.year}"
      </h2>
      <button
        class="ghost icon"
        aria-label="Previous month"
        disabled={not @has_earlier}
        on.click={turn(-1)}
      >
        <Icon name={icons.chevron_left}/>
      </button>
      <button
        class="ghost icon"
        aria-label="Next month"
        disabled={not @has_later}
        on.click={turn(1)}
      >
        <Icon name={icons.chevron_right}/>
      </button>
      <button class="ghost icon" aria-label="Close" on.click={on.close()}>
        <Icon name={icons.x}/>
      </button>
    </header>
    <div class="month">
      for name in ["Mo", "Tu", "We", "Th", "Fr", "Sa", "Su"] {
        <span aria-hidden="true">{name}</span>
      }
      for date in @dates key date.day_number() {
        <Night
          date={date}
          has_cursor={date == @cursor}
          on.click={
            address_bar.choose(:night(date))
            on.close()
          }
        />
      }
    </div>
  </dialog.Dialog>
}

view Night(date: Date, has_cursor: Bool, on.click) {
  live level = nights.made.get(date)

  // It's none for a night to come, and for one whose hall is still being made.
  live flames: Int? = match @level {
    _ if date > nights.today => none
    some(level) => saved_bests.flames_in(level)
    none => if saved_bests.has_played(date) { none } else { 0 }
  }

  <button
    id="night-{date}"
    class="plain hall-button"
    style.grid-column="{date.weekday()}"
    aria-label="{month_name(date)} {date.day}, {date.year}"
    aria-description={@flames.map(count => count.with_noun("flame"))}
    aria-current={if open_hall.address == :night(date) { "true" }}
    tabindex={if has_cursor { 0 } else { -1 }}
    disabled={date > nights.today}
    on.click={on.click()}
  >
    "{date.day}"
    if @flames is some(count) { <FlameRow count={count}/> }
  </button>
}
