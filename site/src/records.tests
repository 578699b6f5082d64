import ./halls/levels { levels }
import ./halls/masonry { at }

const porch = levels[0]
const known = Draft { marks: [at(541, 384), at(794, 260), at(1334, 614)] }
const long_way = Draft { marks: [at(760, 520), at(760, 220), at(760, 620), at(1400, 620)] }

test "records are saved as they always have been, and read back" {
  var records = Records()
  records.note(porch, known)
  text = `{"bests":{"The Porch":{"length":13510,"draft":{"seat":0,"marks":[`
    + `{"x":541,"y":384},{"x":794,"y":260},{"x":1334,"y":614}]}}}}`
  expect json.encode(records) == text
  expect json.decode<Records>(text).best_in(porch) == Best { length: 13_510, draft: known }
}

test "only a shorter walk that's complete replaces a record" {
  var records = Records()
  records.note(porch, Draft {})
  expect records.best_in(porch) is none
  records.note(porch, long_way)
  expect records.best_in(porch)?.draft == long_way
  records.note(porch, known)
  as_short = Draft { marks: known.marks + [at(1334, 700)] }
  for draft in [long_way, as_short, Draft {}, Draft { ..known, seat: 1 }] {
    records.note(porch, draft)
  }

  expect records.best_in(porch)?.draft == known and records.best_in(levels[1]) is none
}

// A proof says nothing about a panic, and this walks marks that are in columns and outside walls.
test "whatever was saved, the known walk then sets a record that can be walked" (saved: Best) {
  for level in levels {
    route = level.hall.known_route
    var records = Records {}
    records.bests[level.title] = Best {
      ..saved,
      draft: Draft { ..saved.draft, seat: saved.draft.seat % 4 },
    }

    records.note(level, Draft { seat: route.seat, marks: route.corners })
    best = records.best_in(level) else panic("there's no record")
    expect best.length <= level.hall.par and best.length == best.draft.walk(level.hall).burned
  }
}
