# Carry the Candle Through

A puzzle on a 2D canvas. The gold tiles on the walls of a dark hall are set at slight angles, so each patch flashes toward a seated visitor only from its own wedge of floor. Draw a candle bearer's walk that makes every patch glint before the wax runs out. Each glint lights one piece of a mosaic, and shorter walks earn more flames. There are eight halls, and a new one for each night.

It's written in Stet, whose pages are experimental. It has been tried only in Chromium.

    stet run --watch                 # serves it at http://127.0.0.1:8080
    stet prove --thorough
    stet test --thorough --scripts   # the page tests need Chromium
    stet release                     # writes the site to site/dist

## How to play

- **Click** the floor to walk there, or **drag** to draw by hand. The bearer goes around columns, and a wobbly stroke is straightened.
- **Drag a corner** to move it, or drop it on its neighbor to remove it. Once the walk has ended, drag its line to add a corner.
- **Click an empty seat** to move the visitor, which swings every wedge. From some seats, a column hides a patch.
- **Known walk** shows a route. Taking its ringed seat, if there is one, and **clicking its dots in order** is sure to work, but tracing it by hand may just miss a wedge. It isn't always the shortest, so it can be beaten.
- With the focus on the plan, the arrow keys aim and Enter walks. The **?** button lists the other keys.

## The rules

1. A patch glints just when the reflection angle fits, and no column blocks either the candle or the visitor's view.
2. Each patch counts once, and the picture is complete when all of them have glinted.
3. The candle burns by the distance walked, and nothing glints after it has burned down.
4. Every hall allows enough wax for a known route.

Where the brief was silent, these were decided:

- The walk starts at the door, and ends at the last glint. A glint on the very last of the wax counts.
- The candle is tried against the patches every 2 cm and at each corner, so a walk can step over a sliver of wedge that's thinner than that.
- The bearer keeps 50 cm from the walls, and 18 cm from columns and seats. Only columns block light.
- A complete walk earns one flame, one within 10% of the known walk earns two, and one within 2% earns three.
- The best walk in each hall is saved in the browser. An unfinished walk isn't, and is dropped on leaving its hall.
- Tonight's hall goes by the device's own date.
- A phone, either way up, shows the whole plan, the line under it, the four buttons, the figures and the button that leads on, without scrolling. At 844 × 390, 667 × 375 and 390 × 700 the plan is at least 360 pixels long. The flame limits and the best walk are below the window.

While Known walk is shown:

- A click, a tap or Enter that would add to the walk goes to exactly the dot that's in reach. Reach is 13 pixels for a mouse, 22 for a finger and 15 cm for the keys, as it is for a corner. A press may slip by 3 pixels, and one that moves further draws or drags as usual.
- Of several dots in reach, it takes the earliest that the walk doesn't turn at yet, or else the nearest.
- A dot in reach wins over a seat, unless the press is inside that seat's own circle.
- Enter on an earlier corner picks it up as usual, even beside a dot. A second Enter, without moving, goes to the dot.
- Until something is drawn, the line under the plan says to click the ringed seat if the visitor isn't on it, and then the dots.

## What's proved

The rules are in site/src/rules. They use whole centimeters, so the proofs are about the very arithmetic that runs. A proof says nothing about a call that panics.

- **Glints.** A patch glints exactly when the candle and the visitor are both in front of its tiles, the candle is within the patch's spread of the mirrored line of sight, and no column blocks either line. A column blocks a line exactly when some point of that line is inside it. The candle and the visitor could change places.
- **Counting.** A patch is counted exactly when it glints at one of the walk's footfalls, and only at the first of those. The picture is complete exactly when every patch is counted.
- **Wax.** The footfalls follow the route from the door, at most 2 cm of walking apart, until it ends, is blocked or has used all the wax. Each leg costs its true length, rounded up to a millimeter. No more is burned than the candle has, and no glint comes after the end.
- **Obstacles.** No leg of a walk passes through a column or a seat. That the bearer keeps clear of the walls, and isn't stopped without reason, is only tested.
- **Dots.** If a walk has followed the dots so far, and the next one is in reach of a press, that's the dot that's picked, however close the others are. Measuring the reach, and sending the bearer to the dot that's picked, are only tested.
- **Flames and records.** The flames follow the limits above, to the centimeter, and a shorter walk never earns fewer. Noting a walk replaces a hall's record only with a shorter one, and leaves the other halls' alone.

Two rules are checked on every call, and the proof is that the check can't be skipped:

- A hall is only made once its known route has been walked, with that hall's wax, and has completed the picture. For the eight halls that happens at build time.
- A straightened stroke is only used if it keeps every glint of the stroke as drawn.

## What's only tested

- That the wedges are drawn where the rule says, to within 4 cm, and that the rule agrees with plain trigonometry.
- That the rooms are convex, so that walls hide nothing, and that a way around the columns is always found.
- That a hall is found for each night, on a sample of dates. The search for its known route isn't sure to find the shortest. Making that hall uses floating point, so another browser might make a slightly different one.
- That clicking the dots completes the picture, as short as the known walk, in the eight halls and on a sample of nights, with presses that miss and slip.
- The pointer, touch, the keys, Undo, saving, the phone's layout, the figures and the drawing, by page tests that read them back.

The sounds are played in the tests, but nothing checks what they sound like.

## The code

| In site/src | |
|-|-|
| rules/ | Geometry, glints, walks, halls and flames, with their claims |
| planning/ | What gestures do to a draft, which dot a click is for, detours around columns, and the search for short routes |
| halls/ | The eight halls, the nightly one, and the outlines of wedges |
| mosaic/ | The pictures, and how they're laid in tiles |
| paint/ | Canvas drawing, which knows nothing of the page's state |
| game.stet | The state of play. The files beside it are mostly views |

The page uses Stet's look, icons, dialog, tooltips, shortcuts and extra/undo. It leaves widgets/tabs for the row of halls, since there an arrow key selects as it passes, which would drop the walk in hand. It leaves extra/zoomable, since a drag on the plan has to draw and not pan.
