// A new hall for each date. It's made from the date alone, so friends can compare their walks.
import random { Rng }
import time { Date }
import ./levels { Level, levels }
import ./tiler
import ../planning/search
import ../rules/hall { Hall }

const patch_count = 9
const fewest_patches = 7
const spare_percent = 25
const search_rounds = 80
const candidates = 3

pub fn title(date: Date) -> Text { "The Hall of {date}" }

pub fn level(date: Date) -> Level {
  var rng = random.new(date.day_number())

  // Of a few halls, the one with the longest walk has the most to think about.
  var halls = List<Hall>()
  while halls.size < candidates {
    if random_hall(edit rng) is some(hall) { halls.push(hall) }
  }

  Level {
    title: title(date),
    lesson: "The tiles are set anew each night. Can you beat the known walk?",
    picture: :rose(date.day_number()),
    hall: halls.max_by(hall => hall.par) else panic("there are some halls"),
  }
}

// One of the eight rooms, with new patches, and with just one of its seats.
fn random_hall(edit rng: Rng) -> Hall? {
  var bare = copy levels[rng.below(levels.size)].hall.room
  bare.seats = [bare.seats[rng.below(bare.seats.size)]]
  room = tiler.tiled(bare, patch_count, bare.seats, edit rng)
  if room.patches.size < fewest_patches { return none }
  Hall.of(room, try search.short_route(room, 0, search_rounds, edit rng), spare_percent)
}
