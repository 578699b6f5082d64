// How a link names a hall, and holds a walk.
import time { Date }
import ./halls/levels { levels }
import ./planning/draft { Draft }
import ./rules/geometry { Point }

pub const first_night = Date { year: 2026, month: 1, day: 1 }
pub const most_corners = 500

pub type HallNumber = Int where 1 <= it <= levels.size
pub type Address = hall(HallNumber) | night(Date)

// What can be wrong with a link.
pub type Fault =
  | no_such_hall
  | no_such_night
  | hall_and_night
  | unreadable_walk
  | too_many_corners
  | no_such_seat
  | incomplete(lit: Int, patches: Int)

// The parameters of a link that the page reads.
pub data Query { hall: Text? = none, night: Text? = none, walk: Text? = none }

// Every address that the page writes is made here, both for the address bar and for a challenge.
pub fn query_for(address: Address, walk: Text? = none) -> Query {
  match address {
    :hall(number) => Query { hall: "{number}", walk }
    :night(date) => Query { night: "{date}", walk }
  }
}

// This is for a query that `query_for` has made, which has either a hall or a night.
pub fn Query.href(self) -> Href {
  place: Href = match (@hall, @night) {
    (some(hall), none) => "?hall={hall}"
    (none, some(night)) => "?night={night}"
    else => panic("`query_for` names either a hall or a night")
  }

  if @walk is some(walk) { "{place}&walk={walk}" } else { place }
}

// Tomorrow is for a friend in another time zone. The moon works even if the device's date is wrong.
fn is_on_offer(night: Date, today: Date) -> Bool {
  night == today or first_night <= night and night.day_number() <= today.day_number() + 1
}

// It's none for a bare address.
pub fn Query.address(self, today: Date) -> Address? fails Fault {
  claim (succeeds and result is none) == (self == Query {})
  claim if @hall is not none and @night is not none { fails }
  claim if succeeds and result is some(:night(date)) {
    date == today
      or date >= Date { year: 2026, month: 1, day: 1 }
        and date.day_number() - today.day_number() <= 1
  }

  if @hall is some(text) {
    if @night is not none { fail Fault.hall_and_night }
    number = text.to_int() else fail Fault.no_such_hall
    return :hall(HallNumber.of(number) else fail Fault.no_such_hall)
  }

  if @night is none and @walk is not none { fail Fault.no_such_hall }
  date = Date.parse(try @night) else fail Fault.no_such_night
  if not is_on_offer(date, today) { fail Fault.no_such_night }
  :night(date)
}

// Whether the parts of a text are the draft's seat, and then the two numbers of each corner.
pub spec fn spell(parts: [[u8]], draft: Draft) -> Bool {
  parts.size == 2 * draft.marks.size + 1
    and parsed_int(parts[0]) == draft.seat
    and every i, mark in draft.marks {
      parsed_int(parts[2 * i + 1]) == mark.x and parsed_int(parts[2 * i + 2]) == mark.y
    }
}

// The seat, and then each corner that the player placed. It's none if there are too many to send.
pub fn walk_text(draft: Draft) -> Text? {
  claim (result is none) == (draft.marks.size > 500)
  claim if result is some(sent) { spell(sent.parts('-'), draft) }

  if draft.marks.size > most_corners { return none }
  var text = "{draft.seat}"
  for i, mark in draft.marks {
    invariant spell(text.parts('-'), Draft { seat: draft.seat, marks: draft.marks[..i] })

    text.add("-{mark.x}-{mark.y}")
  }

  text
}

pub fn read_walk(text: Str) -> Draft fails Fault {
  claim never panics
  claim if succeeds { spell(text.parts('-'), result) and result.marks.size <= 500 }
  claim every sent: Draft {
    if spell(text.parts('-'), sent) and sent.marks.size <= 500 { succeeds and result == sent }
  }

  parts = text.split('-').list()
  if parts.size % 2 == 0 { fail Fault.unreadable_walk }
  if parts.size / 2 > most_corners { fail Fault.too_many_corners }
  var draft = Draft { seat: read_seat(parts[0]) else fail Fault.unreadable_walk }
  for i in 0..parts.size / 2 {
    draft.marks.push(read_point(parts[2 * i + 1], parts[2 * i + 2]) else fail Fault.unreadable_walk)
  }

  draft
}

fn read_seat(text: Str) -> Size? { Size.of(try text.to_int()) }

fn read_point(x_text: Str, y_text: Str) -> Point? {
  (x, y) = (try x_text.to_int(), try y_text.to_int())
  if 0 <= x <= geometry.plan_width and 0 <= y <= geometry.plan_height {
    Point { x, y }
  } else {
    none
  }
}
