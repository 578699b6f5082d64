// Keeps the hall that's open and the page's address in step.
import browser
import router
import ./game
import ./links { Address, Fault, Query }
import ./nights
import ./play/bad_link

live query = Query {
  hall: router.query("hall"),
  night: router.query("night"),
  walk: router.query("walk"),
}

fn href(address: Address) -> Href {
  match address {
    :hall(number) => "?hall={number}"
    :night(date) => "?night={date}"
  }
}

// A whole link to a walk in the hall that's open.
pub fn link_to(walk: Str) -> Text {
  "{window.origin}{window.location.pathname}{href(game.address)}&walk={walk}"
}

task follow_the_address {
  restart on @query

  bad_link.report(none)
  open_the_link() catch fault { bad_link.report(fault) }
}

// The browser may keep a page that's left, and show it again at Back or Forward. Meanwhile, the
// tab's other pages may have changed the walk, the rival and the candle.
task catch_up_on_return {
  loop {
    shown = await window.next_pageshow()
    if not shown.persisted { continue }
    game.start_in(game.address)
    bad_link.report(none)
  }
}

fn open_the_link() fails Fault {
  named = @query.address(nights.date_now()) catch fault {
    arrive_at(game.first_unfinished())
    fail fault
  }

  arrive_at(named else game.first_unfinished())

  // A link that's only returned to has given its rival already, and there may be a later one.
  if @query.walk is some(text) and not is_a_return() { game.receive_rival(links.read_walk(text)) }
}

fn is_a_return() -> Bool {
  if router.arrival != :loaded { return router.arrival == :back_forward }
  load = window.performance.get_entries_by_type("navigation").first() else return false
  load.as<PerformanceNavigationTiming>()?.type == :back_forward
}

fn arrive_at(address: Address) {
  if router.arrival == :loaded { game.start_in(address) } else { game.enter(address) }
}

pub fn choose(address: Address) {
  // Back has to return to just this hall. By then, a bare address may mean another, and a link's
  // rival may have been dismissed.
  if @query != links.query_for(game.address) { router.replace(href(game.address)) }
  if address != game.address { router.step(href(address)) }
  game.enter(address)
}

pub fn choose_tonight() { choose(:night(nights.date_now())) }

pub fn dismiss_rival() {
  game.dismiss_rival()
  if @query.walk is not none { router.replace(href(game.address)) }
}
