// Keeps the hall that's open and the page's address in step.
import browser
import router
import ./game
import ./halls/levels { levels }
import ./links { Address, Fault, Query }
import ./nights
import ./play/bad_link
import ./play/open_hall
import ./saving/saved_bests
import ./stage

live query = Query {
  hall: router.query("hall"),
  night: router.query("night"),
  walk: router.query("walk"),
}

// A whole link to a walk in the hall that's open.
pub fn link_to(walk: Text) -> Text {
  "{window.origin}{window.location.pathname}{links.query_for(open_hall.address, walk: walk).href()}"
}

pub fn choose(address: Address) {
  // Back has to return to just this hall. By then, a bare address may mean another, and a link's
  // rival may have been dismissed.
  here = links.query_for(open_hall.address)
  if @query != here { router.replace(here.href()) }
  if address != open_hall.address { router.step(links.query_for(address).href()) }
  game.put_down_and_open(address)
}

pub fn choose_tonight() { choose(:night(nights.date_now())) }

pub fn dismiss_rival() {
  game.dismiss_rival()
  if @query.walk is not none { router.replace(links.query_for(open_hall.address).href()) }
}

// How the page came to its address:
// - `opened`: by a link or a reload.
// - `loaded_on_return`: by Back or Forward from another page, and it had to be loaded again.
// - `cached`: by Back or Forward from another page, and the browser had kept it as it was left.
// - `within_the_page`: by choosing a hall, or by Back or Forward between halls that were chosen.
type Arrival = opened | loaded_on_return | cached | within_the_page

task follow_the_address {
  restart on @query

  arrive(how_the_query_came())
}

fn how_the_query_came() -> Arrival {
  if router.arrival != :loaded { return :within_the_page }
  load = window.performance.get_entries_by_type("navigation").first() else return :opened
  is_a_return = load.as<PerformanceNavigationTiming>()?.type == :back_forward
  if is_a_return { :loaded_on_return } else { :opened }
}

// A cached page has the query that it was left with, so the task above doesn't hear it come back.
task follow_the_cache {
  // A page that has been left won't hear the pointer lift.
  window.on_pagehide(_ => stage.forget_the_pointer())
  loop {
    shown = await window.next_pageshow()
    if shown.persisted { arrive(:cached) }
  }
}

fn arrive(arrival: Arrival) {
  bad_link.report(none)
  open_for(arrival) catch fault { bad_link.report(fault) }
}

fn open_for(arrival: Arrival) fails Fault {
  match arrival {
    :opened => {
      open_the_named_hall(game.drop_and_open)
      take_the_rival()
    }

    // A link that's only returned to has given its rival already, and there may be a later one.
    :loaded_on_return => open_the_named_hall(game.drop_and_open)
    :within_the_page => open_the_named_hall(game.put_down_and_open)

    // It stays in its hall, but other pages may have changed the walk, the rival and the candle.
    :cached => game.drop_and_open(open_hall.address)
  }
}

fn open_the_named_hall(open: fn(Address)) fails Fault {
  named = @query.address(nights.date_now()) catch fault {
    open(first_unfinished())
    fail fault
  }

  open(named else first_unfinished())
}

fn take_the_rival() fails Fault {
  if @query.walk is some(text) { game.receive_rival(links.read_walk(text)) }
}

// A player who comes back starts in the first hall that they haven't finished.
fn first_unfinished() -> Address {
  :hall((levels.find_where(it => saved_bests.flames_in(it) == 0) else 0) + 1)
}
