// The halls in the order that they're played.
import ./masonry { at }
import ./rooms
import ../mosaic/pictures { Picture }
import ../rules/hall { Hall }
import ../rules/room { Room }
import ../rules/walk { Route }

pub data Level { title: Text, lesson: Text, picture: Picture, hall: Hall }

// This is worked out at build time, so a known route that fails its hall stops the build.
pub const levels: List<Level> = [
  Level {
    title: "The Porch",
    lesson: "Draw a walk from the door that touches each wedge of gold on the floor.",
    picture: :morning_star,
    hall: checked(rooms.porch(), 60, Route { corners: [at(1040, 480)] }),
  },
]

fn checked(room: Room, spare_percent: u8, known_route: Route) -> Hall {
  Hall.of(room, known_route, spare_percent) else panic("a known route doesn't complete its hall")
}
