import ./rooms

test "the patches are spread out, can all be lit, and are all dark at the door" (seed: u16) {
  var rng = random.new(seed)
  bare = rooms.porch()
  room = tiled(bare, 6, bare.seats, edit rng)
  expect 4 <= room.patches.size <= 6
  for patch in room.patches {
    expect room.patches.count(other => gap(patch.at, other.at) < 100.0) == 1
    expect not patch.glints(room.door, room.seats[0], room.columns)
    expect not search.standing_places(room, patch, room.seats[0]).is_empty()
  }
}
