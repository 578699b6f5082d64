// How a link names a hall.
import time { Date }
import ./halls/levels { levels }

pub const first_night = Date { year: 2026, month: 1, day: 1 }

pub type HallNumber = Int where 1 <= it <= levels.size
pub type Address = hall(HallNumber) | night(Date)

// What can be wrong with a link.
pub type Fault = no_such_hall | no_such_night | hall_and_night

// The parameters of a link that the page reads.
pub data Query { hall: Text? = none, night: Text? = none }

pub fn query_for(address: Address) -> Query {
  match address {
    :hall(number) => Query { hall: "{number}" }
    :night(date) => Query { night: "{date}" }
  }
}

// Tomorrow is for a friend in another time zone. The moon works even if the device's date is wrong.
fn is_on_offer(night: Date, today: Date) -> Bool {
  night == today or first_night <= night and night.day_number() <= today.day_number() + 1
}

// It's none for a bare address.
pub fn Query.address(self, today: Date) -> Address? fails Fault {
  if @hall is some(text) {
    if @night is not none { fail Fault.hall_and_night }
    number = text.to_int() else fail Fault.no_such_hall
    return :hall(HallNumber.of(number) else fail Fault.no_such_hall)
  }

  date = Date.parse(try @night) else fail Fault.no_such_night
  if not is_on_offer(date, today) { fail Fault.no_such_night }
  :night(date)
}
