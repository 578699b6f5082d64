// Keeps the hall that's open and the page's address in step.
import browser
import router
import ./game
import ./halls/levels { levels }
import ./links { Address, Fault, Query }
import ./nights
import ./play/bad_link
import ./play/open_hall
import ./saving/saved_bests

live query = Query {
  hall: router.query("hall"),
  night: router.query("night"),
  walk: router.query("walk"),
}

fn href(address: Address) -> Href {
  match address {
    :hall(number) => "?hall={number}"
    :night(date) => "?night={date}"
  }
}

// A whole link to a walk in the hall that's open.
pub fn link_to(walk: Str) -> Text {
  "{window.origin}{window.location.pathname}{href(open_hall.address)}&walk={walk}"
}

task follow_the_address {
  restart on @query

  bad_link.report(none)
  open_the_link() catch fault { bad_link.report(fault) }
}

// The browser may keep a page that's left, and show it again at Back or Forward. Meanwhile, the
// tab's other pages may have changed the walk, the rival and the candle.
task catch_up_on_return {
  loop {
    shown = await window.next_pageshow()
    if not shown.persisted { continue }
    game.drop_and_open(open_hall.address)
    bad_link.report(none)
  }
}

fn open_the_link() fails Fault {
  named = @query.address(nights.date_now()) catch fault {
    arrive_at(first_unfinished())
    fail fault
  }

  arrive_at(named else first_unfinished())

  // A link that's only returned to has given its rival already, and there may be a later one.
  if @query.walk is some(text) and not is_a_return() { game.receive_rival(links.read_walk(text)) }
}

// A player who comes back starts in the first hall that they haven't finished.
fn first_unfinished() -> Address {
  :hall((levels.find_where(it => saved_bests.flames_in(it) == 0) else 0) + 1)
}

fn is_a_return() -> Bool {
  if router.arrival != :loaded { return router.arrival == :back_forward }
  load = window.performance.get_entries_by_type("navigation").first() else return false
  load.as<PerformanceNavigationTiming>()?.type == :back_forward
}

fn arrive_at(address: Address) {
  if router.arrival == :loaded {
    game.drop_and_open(address)
  } else {
    game.put_down_and_open(address)
  }
}

pub fn choose(address: Address) {
  // Back has to return to just this hall. By then, a bare address may mean another, and a link's
  // rival may have been dismissed.
  if @query != links.query_for(open_hall.address) { router.replace(href(open_hall.address)) }
  if address != open_hall.address { router.step(href(address)) }
  game.put_down_and_open(address)
}

pub fn choose_tonight() { choose(:night(nights.date_now())) }

pub fn dismiss_rival() {
  game.dismiss_rival()
  if @query.walk is not none { router.replace(href(open_hall.address)) }
}
