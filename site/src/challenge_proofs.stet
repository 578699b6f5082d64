// What a friend gets from a link to the player's best.
import time { Date }
import ./bests { Bests }
import ./halls/levels { Level }
import ./links { Address }
import ./planning/draft { Draft }
import ./rival { Rival }

// Any hall or night that I can be playing is on offer to a friend whose date has come within a day
// of it, whatever walk is sent.
pub proof fn a_link_names_the_same_hall(address: Address, walk: Text?, friends_date: Date) {
  require if address is :night(night) {
    night >= links.first_night and night.day_number() <= friends_date.day_number() + 1
  }

  claim links.query_for(address, walk: walk).address(friends_date) returns named
    and named == address
}

pub proof fn a_link_holds_the_same_walk(draft: Draft) {
  claim if links.walk_text(draft) returns some(text) {
    links.read_walk(text) returns received and received == draft
  }
}

pub proof fn a_best_is_a_rival_of_the_same_length(bests: Bests, level: Level) {
  claim if bests.best_in(level) returns some(best) {
    Rival.of(level.hall, best.draft) returns rival and rival.walk.burned == best.length
  }
}
