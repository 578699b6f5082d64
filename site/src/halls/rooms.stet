// The rooms of the eight halls.
import ./masonry { arc, at, beveled, colonnade, column, inlay, rectangle }
import ../rules/room { Room }

pub fn porch() -> Room {
  outline = beveled(1480, 920, bevel: 120)
  Room {
    outline,
    door: at(140, 520),
    columns: colonnade([520, 1080], [330, 710], 36),
    seats: [at(800, 720)],
    patches: [
      inlay(outline, at(420, 60), tilt: -8, spread: 10),
      inlay(outline, at(900, 60), tilt: 19, spread: 10),
      inlay(outline, at(1540, 300), tilt: -11, spread: 8),
      inlay(outline, at(1120, 980), tilt: -7, spread: 12),
    ],
  }
}

pub fn baptistery() -> Room {
  outline = beveled(1300, 940, bevel: 290)
  Room {
    outline,
    door: at(230, 520),
    columns: [column(800, 270), column(1090, 520), column(800, 770), column(510, 520)],
    seats: [at(800, 520)],
    patches: [
      inlay(outline, at(930, 50), tilt: -18, spread: 9),
      inlay(outline, at(1202, 92), tilt: 18, spread: 9),
      inlay(outline, at(1450, 649), tilt: -11, spread: 9),
      inlay(outline, at(687, 990), tilt: 2, spread: 6),
      inlay(outline, at(150, 647), tilt: 10, spread: 7),
      inlay(outline, at(197, 293), tilt: -22, spread: 7),
    ],
  }
}

pub fn crypt() -> Room {
  outline = beveled(1500, 860, bevel: 70)
  Room {
    outline,
    door: at(130, 740),
    columns: colonnade([420, 800, 1180], [350], 58) + colonnade([610, 990], [690], 58),
    seats: [at(1330, 700)],
    patches: [
      inlay(outline, at(806, 90), tilt: 21, spread: 9),
      inlay(outline, at(1297, 90), tilt: -20, spread: 9),
      inlay(outline, at(1550, 765), tilt: -4, spread: 6),
      inlay(outline, at(853, 950), tilt: 19, spread: 8),
      inlay(outline, at(502, 950), tilt: 22, spread: 9),
      inlay(outline, at(50, 311), tilt: 18, spread: 8),
    ],
  }
}

pub fn apse() -> Room {
  outline = [at(50, 60)] + arc(at(1090, 520), (460, 460), (-90, 90), 8) + [at(50, 980)]
  Room {
    outline,
    door: at(130, 520),
    columns: colonnade([380, 730, 1080], [290, 750], 40),
    seats: [at(550, 830), at(1250, 520)],
    patches: [
      inlay(outline, at(436, 60), tilt: -2, spread: 6),
      inlay(outline, at(1146, 73), tilt: 19, spread: 8),
      inlay(outline, at(1538, 531), tilt: -21, spread: 6),
      inlay(outline, at(1517, 667), tilt: 6, spread: 6),
      inlay(outline, at(432, 980), tilt: 5, spread: 8),
      inlay(outline, at(50, 765), tilt: 10, spread: 9),
      inlay(outline, at(50, 304), tilt: -10, spread: 7),
    ],
  }
}

pub fn nave() -> Room {
  outline = rectangle(1500, 900)
  Room {
    outline,
    door: at(130, 520),
    columns: colonnade([320, 560, 800, 1040, 1280], [300, 740], 32),
    seats: [at(1060, 520)],
    patches: [
      inlay(outline, at(383, 70), tilt: 0, spread: 8),
      inlay(outline, at(831, 70), tilt: -20, spread: 7),
      inlay(outline, at(1195, 70), tilt: -21, spread: 6),
      inlay(outline, at(1550, 422), tilt: -14, spread: 6),
      inlay(outline, at(1381, 970), tilt: -5, spread: 6),
      inlay(outline, at(786, 970), tilt: 3, spread: 6),
      inlay(outline, at(395, 970), tilt: -2, spread: 6),
      inlay(outline, at(50, 893), tilt: -14, spread: 6),
      inlay(outline, at(50, 165), tilt: 5, spread: 9),
    ],
  }
}

pub fn rotunda() -> Room {
  outline = arc(at(800, 520), (730, 475), (-170, 170), 18)
  Room {
    outline,
    door: at(165, 520),
    columns: arc(at(800, 520), (420, 270), (-157, 158), 8).map(it => column(it.x, it.y, 32)),
    seats: [at(800, 650)],
    patches: [
      inlay(outline, at(144, 326), tilt: -20, spread: 6),
      inlay(outline, at(701, 56), tilt: 19, spread: 8),
      inlay(outline, at(1145, 110), tilt: -21, spread: 8),
      inlay(outline, at(1373, 237), tilt: 16, spread: 8),
      inlay(outline, at(1519, 525), tilt: 20, spread: 8),
      inlay(outline, at(1350, 821), tilt: -8, spread: 8),
      inlay(outline, at(969, 975), tilt: 21, spread: 9),
      inlay(outline, at(603, 972), tilt: -1, spread: 6),
      inlay(outline, at(210, 791), tilt: 20, spread: 6),
    ],
  }
}

pub fn cistern() -> Room {
  outline = rectangle(1500, 940)
  Room {
    outline,
    door: at(150, 910),
    columns: colonnade([300, 550, 800, 1050, 1300], [270, 520, 770], 28),
    seats: [at(425, 395), at(925, 645), at(1175, 395)],
    patches: [
      inlay(outline, at(375, 50), tilt: -7, spread: 8),
      inlay(outline, at(991, 50), tilt: -8, spread: 6),
      inlay(outline, at(1321, 50), tilt: -5, spread: 9),
      inlay(outline, at(1550, 246), tilt: -4, spread: 9),
      inlay(outline, at(1550, 638), tilt: -14, spread: 6),
      inlay(outline, at(1241, 990), tilt: -1, spread: 8),
      inlay(outline, at(1050, 990), tilt: 8, spread: 7),
      inlay(outline, at(349, 990), tilt: 18, spread: 8),
      inlay(outline, at(50, 673), tilt: 6, spread: 7),
      inlay(outline, at(50, 500), tilt: 11, spread: 6),
    ],
  }
}

pub fn throne_room() -> Room {
  outline =
    arc(at(450, 520), (405, 470), (90, 270), 6) + arc(at(1150, 520), (405, 470), (-90, 90), 6)
  Room {
    outline,
    door: at(800, 910),
    columns: colonnade([480, 690, 910, 1120], [270, 770], 30) + colonnade([290, 1310], [520], 44),
    seats: [at(800, 520), at(520, 520), at(1080, 520)],
    patches: [
      inlay(outline, at(184, 855), tilt: -12, spread: 9),
      inlay(outline, at(65, 619), tilt: -2, spread: 6),
      inlay(outline, at(65, 418), tilt: -16, spread: 9),
      inlay(outline, at(357, 85), tilt: 7, spread: 6),
      inlay(outline, at(528, 50), tilt: 12, spread: 6),
      inlay(outline, at(939, 50), tilt: -5, spread: 6),
      inlay(outline, at(1426, 201), tilt: 18, spread: 7),
      inlay(outline, at(1485, 296), tilt: 15, spread: 8),
      inlay(outline, at(1489, 738), tilt: 10, spread: 8),
      inlay(outline, at(1421, 847), tilt: -9, spread: 7),
      inlay(outline, at(1099, 990), tilt: -5, spread: 7),
      inlay(outline, at(521, 990), tilt: -12, spread: 6),
    ],
  }
}
