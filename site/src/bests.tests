import ./halls/levels { levels }
import ./halls/masonry { at }
import ./samples { known_way, long_way }

const porch = levels[0]
const known = Draft { marks: known_way }
const longer = Draft { marks: long_way }

test "bests are saved as they always have been, and read back" {
  var bests = Bests()
  bests.note(porch, known)
  text = `{"bests":{"The Porch":{"length":13510,"draft":{"seat":0,"marks":[`
    + `{"x":541,"y":384},{"x":794,"y":260},{"x":1334,"y":614}]}}}}`
  expect json.encode(bests) == text
  expect Bests.from_text(text)?.best_in(porch) == Best { length: 13_510, draft: known }
}

test "only a shorter walk that's complete replaces a best" {
  var bests = Bests()
  bests.note(porch, Draft {})
  expect bests.best_in(porch) is none
  bests.note(porch, longer)
  expect bests.best_in(porch)?.draft == longer
  bests.note(porch, known)
  as_short = Draft { marks: known.marks + [at(1334, 700)] }
  for draft in [longer, as_short, Draft {}, Draft { ..known, seat: 1 }] { bests.note(porch, draft) }

  expect bests.best_in(porch)?.draft == known and bests.best_in(levels[1]) is none
}

// A proof says nothing about a panic, and this walks marks that are in columns and outside walls.
test "whatever was saved, the known walk then sets a best that can be walked" (saved: Best) {
  for level in levels {
    route = level.hall.known_route
    var bests = Bests {}
    bests.bests[level.title] = Best {
      ..saved,
      draft: Draft { ..saved.draft, seat: saved.draft.seat % 4 },
    }

    bests.note(level, Draft { seat: route.seat, marks: route.corners })
    best = bests.best_in(level) else panic("there's no best")
    expect best.length <= level.hall.par and best.length == best.draft.walk(level.hall).burned
  }
}

type Junk = number(Int) | fraction(u8) | words(Text) | null | list | object

fn text_of(junk: Junk) -> Text {
  match junk {
    :number(number) => "{number}"
    :fraction(whole) => "{whole}.5"
    :words(words) => json.quote(words)
    :null => "null"
    :list => "[[]]"
    :object => `{"x":null}`
  }
}

// The Porch's entry is saved between two others, with any one of its parts replaced.
test "damage to an entry costs no other hall its best, and a length is never needed" (junk: Junk) {
  var bests = Bests()
  for level in [levels[1], porch, levels[2]] {
    bests.note(level, Draft { marks: level.hall.known_route.corners })
  }

  entry = json.encode(Best { length: 13_510, draft: known })
  (draft, marks, mark) = (json.encode(known), json.encode(known.marks), json.encode(known.marks[1]))
  for part in [entry, draft, marks, mark, "794", "13510"] {
    text = json.encode(bests).replace(entry, entry.replace(part, text_of(junk)))
    damaged = Bests.from_text(text) else Bests()
    for level in levels[1..3] { expect damaged.best_in(level)?.length == level.hall.par }
    if part == "13510" { expect damaged.best_in(porch)?.draft == known }
  }
}
