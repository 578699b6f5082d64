// A room with a candle that's known to be long enough for it.
import ./room { Room }
import ./walk { Route, Walk, follow, is_all_open }

// Candles are cut to a whole number of half meters.
const wax_step = 500

pub type Candle = full | short

// `par` is the length of the known route, and `wax` is the full candle's. Only `Hall.of` can make a
// Hall.
pub type Hall {
  pub readonly room: Room,
  pub readonly known_route: Route,
  pub readonly par: Size,
  pub readonly wax: Size,
}
  claim @room.patches.size > 0 and @known_route.seat < @room.seats.size and 0 < @par <= @wax
  claim @wax % wax_step == 0
  // Nothing is in the way of any dot of the known route, even one that comes after the last glint.
  claim is_all_open(@room, @known_route.corners)
  // Every hall allows enough wax for its known route.
  claim follow(@room, @known_route, @wax).ending == :complete
  claim follow(@room, @known_route, @wax).burned == @par

// Cuts a candle that has `spare_percent` more wax than the route needs. It's none if the route
// doesn't complete the picture, if something is in its way, or if there's nothing to walk for.
pub fn Hall.of(room: Room, known_route: Route, spare_percent: u8) -> Hall? {
  claim if result is some(hall) { hall.room == room and hall.known_route == known_route }

  if room.patches.is_empty() or known_route.seat >= room.seats.size { return none }
  needed = follow(room, known_route, Size.largest()).burned
  wax = (needed + needed * spare_percent / 100).round_up(wax_step)
  trial = follow(room, known_route, wax)
  if trial.ending != :complete or trial.burned == 0 { return none }
  if trial.legs.size < known_route.corners.size { return none }
  Hall { room, known_route, par: trial.burned, wax }
}

pub fn Hall.walk(self, route: Route) -> Walk {
  require route.seat < @room.seats.size
  claim result == follow(@room, route, @wax)

  follow(@room, route, @wax)
}

// The short candle has a fifth less wax, unless the known route would then be too long for it.
// There it's as long as that route, to the whole centimeter that the page shows.
pub fn Hall.wax_of(self, candle: Candle) -> Size {
  claim @par <= result <= @wax
  claim if candle == :full { result == @wax }
  claim if candle == :short and 5 * @par <= 4 * @wax { 5 * result == 4 * @wax }
  claim if candle == :short and 5 * @par > 4 * @wax { result < @par + 10 }

  match candle {
    :full => @wax
    :short => max(@wax - @wax / 5, @par.round_up(10))
  }
}
