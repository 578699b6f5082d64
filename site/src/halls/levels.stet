// The halls in the order that they're played.
import ./masonry { at }
import ./rooms
import ../mosaic/pictures { Picture }
import ../rules/hall { Hall }
import ../rules/room { Room }
import ../rules/walk { Route }

pub data Level { title: Text, lesson: Text, picture: Picture, hall: Hall }

// Each known route is the shortest that many runs of planning/search.stet found. The list is worked
// out at build time, so a route that fails its hall stops the build.
pub const levels: List<Level> = [
  Level {
    title: "The Porch",
    lesson: "Each gold patch on the wall glints when the candle is in its wedge of floor.",
    picture: :morning_star,
    hall: checked(rooms.porch(), 60, Route {
      corners: [at(541, 384), at(794, 260), at(1334, 614)],
    }),
  },
  Level {
    title: "The Baptistery",
    lesson: "Where wedges cross, one step lights several patches.",
    picture: :fish,
    hall: checked(rooms.baptistery(), 40, Route {
      corners: [at(570, 863), at(906, 939), at(1017, 132)],
    }),
  },
  Level {
    title: "The Crypt",
    lesson: "A column cuts a wedge short, since no light gets through it.",
    picture: :owl,
    hall: checked(rooms.crypt(), 35, Route {
      corners: [at(355, 303), at(568, 142), at(1202, 273), at(1494, 411), at(1498, 785)],
    }),
  },
  Level {
    title: "The Apse",
    lesson: "The visitor has to see each patch too. Click a seat to move them.",
    picture: :tree,
    hall: checked(rooms.apse(), 30, Route {
      seat: 1,
      corners: [at(114, 272), at(354, 917), at(563, 876), at(1064, 690), at(1437, 619)],
    }),
  },
  Level {
    title: "The Nave",
    lesson: "The nearest wedge isn't always the best one to take first.",
    picture: :ship,
    hall: checked(rooms.nave(), 25, Route {
      corners: [at(102, 776), at(286, 146), at(1269, 121), at(1331, 284), at(1470, 754)],
    }),
  },
  Level {
    title: "The Rotunda",
    lesson: "Touching the edge of a wedge is enough. Don't go in any further.",
    picture: :sun,
    hall: checked(rooms.rotunda(), 20, Route {
      corners: [
        at(386, 368), at(559, 294), at(634, 323), at(1197, 366), at(1436, 441), at(1466, 576),
      ],
    }),
  },
  Level {
    title: "The Cistern",
    lesson: "Only one of these seats has a view of every patch.",
    picture: :dove,
    hall: checked(rooms.cistern(), 18, Route {
      seat: 2,
      corners: [
        at(258, 154), at(831, 138), at(1068, 223), at(1282, 317), at(1499, 391), at(1499, 718),
      ],
    }),
  },
  Level {
    title: "The Throne Room",
    lesson: "Twelve patches, three seats, and very little wax to spare.",
    picture: :peacock,
    hall: checked(rooms.throne_room(), 15, Route {
      seat: 1,
      corners: [
        at(1098, 723), at(1359, 647), at(1376, 519), at(1354, 423), at(1098, 317), at(927, 221),
        at(776, 221), at(476, 218), at(245, 258),
      ],
    }),
  },
]

fn checked(room: Room, spare_percent: u8, known_route: Route) -> Hall {
  Hall.of(room, known_route, spare_percent) else panic("a known route doesn't complete its hall")
}
