// Keeps the hall that's open and the page's address in step.
import browser
import router
import ./game
import ./links { Address, Query }
import ./nights

live query = Query { hall: router.query("hall"), night: router.query("night") }

fn href(address: Address) -> Href {
  match address {
    :hall(number) => "?hall={number}"
    :night(date) => "?night={date}"
  }
}

// A whole link to a walk in the hall that's open.
pub fn link_to(walk: Str) -> Text {
  "{window.origin}{window.location.pathname}{href(game.address)}&walk={walk}"
}

task follow_the_address {
  restart on @query

  named = @query.address(nights.date_now()) catch fault {
    game.enter(game.first_unfinished())
    game.report(fault)
    return
  }

  game.enter(named else game.first_unfinished())
}

pub fn choose(address: Address) {
  // Back has to return to this hall, and a bare address may mean another by then.
  if @query != links.query_for(game.address) { router.replace(href(game.address)) }
  if address != game.address { router.step(href(address)) }
  game.enter(address)
}

pub fn choose_tonight() { choose(:night(nights.date_now())) }
