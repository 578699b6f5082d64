// Which hall is open.
import ../halls/levels { levels }
import ../halls/nightly
import ../links { Address, HallNumber }
import ../nights
import ../saving/saved_bests

pub var address = Address.hall(1)
pub var level = levels[0]

tested claim @level.title == match @address {
  :hall(number) => levels[number - 1].title
  :night(date) => nightly.title(date)
}

pub live room = @level.hall.room
pub live best = saved_bests.best_in(@level)
pub live is_tonight = @address == :night(nights.today)

// The hall after this one, if there is one.
pub fn next() -> Address? {
  :hall(number) = @address else return none
  :hall(try HallNumber.of(number + 1))
}

// This is for game.stet, which loads the rest of the hall with it.
pub fn load(opened: Address) {
  @address = opened
  @level = match opened {
    :hall(number) => levels[number - 1]
    :night(date) => nights.level(date)
  }
}
