# Carry the Candle Through

A puzzle on a 2D canvas. The gold tiles on the walls of a dark hall are set at slight angles, so each patch flashes toward a seated visitor only from its own wedge of floor. Draw a candle bearer's walk that makes every patch glint before the wax runs out. Each glint lights one piece of a mosaic, and shorter walks earn more flames. There are eight halls, and a new one for each night.

It's written in Stet, whose pages are experimental. It has been tried only in Chromium.

    stet run --watch                 # serves it at http://127.0.0.1:8080
    stet prove --thorough
    stet test --thorough --scripts   # needs Chromium and Python
    stet release                     # writes the site to site/dist

## How to play

- **Click** the floor to walk there, or **drag** to draw by hand. The bearer goes around columns, and a wobbly stroke is straightened.
- **Drag a corner** to move it, or drop it on its neighbor to remove it. Once the walk has ended, drag its line to add a corner.
- **Click an empty seat** to move the visitor, which swings every wedge. From some seats, a column hides a patch.
- **Known walk** shows a route. Taking its ringed seat, if there is one, and **clicking its dots in order** is sure to work, but tracing it by hand may just miss a wedge. It isn't always the shortest, so it can be beaten.
- **Short candle**, or the S key, takes a fifth off the wax, but always leaves enough for the known walk.
- **Nights** opens a calendar of every night since 2026-01-01.
- **Challenge a friend** copies a link to your best walk. For whoever opens it, that walk is the hall's rival, to beat or to watch.
- With the focus on the plan, the arrow keys aim and Enter walks. The **?** button lists the other keys.

## The rules

1. A patch glints just when the reflection angle fits, and no column blocks either the candle or the visitor's view.
2. Each patch counts once, and the picture is complete when all of them have glinted.
3. The candle burns by the distance walked, and nothing glints after it has burned down.
4. Every hall allows enough wax for a known route, with either candle.

Where the brief was silent, these were decided:

- The walk starts at the door, and ends at the last glint. A glint on the very last of the wax counts.
- The candle is tried against the patches every 2 cm and at each corner, so a walk can step over a sliver of wedge that's thinner than that.
- The bearer keeps 50 cm from the walls, and 18 cm from columns and seats. Only columns block light.
- A complete walk earns one flame, one within 10% of the known walk earns two, and one within 2% earns three.
- A press, by finger or mouse, that never strays more than 3 pixels leaves just what a still press there leaves. Once it has gone further it's a drag, even if it comes back, so a corner can be nudged.
- A click inside a seat's circle is always that seat's. A press may miss the circle by half its reach, unless a corner is in reach, or it's nearer to the candle, or to the line of a walk that has ended.
- Enter acts on what the aiming ring shows. While the mouse is aiming it has the mouse's reach, and after an arrow key 15 cm.
- A corner that Enter has picked up is put down where it is, if the focus leaves the plan or the plan is clicked.
- A dragged corner is removed if it's dropped within 16 cm of a neighbor, or by a finger within 10 pixels if that's more.
- The player's own complete walk counts as soon as it's shown and put down, however its hall was opened. A friend's walk never does.
- The best walk in each hall is saved in the browser. Leaving a hall in the middle of a drag puts it down first.
- A saved walk is walked again before it's believed. It's as long as it is to walk, whatever length was saved with it. If it doesn't complete the picture, the hall has no best, and any complete walk replaces it.
- A saved walk that can't be read is left out, and the other halls keep theirs. If the saved text isn't JSON at all, no hall has a best.
- Each hall also keeps the walk in hand, however it ends: its seat and corners after the last finished gesture, Undo, Redo, Start over or Bring it back. On return it's worked out again, and Undo and Redo start empty. Keeping it never loses or worsens a best.
- A kept walk that can't be read, or names a seat that isn't there, gives a fresh start in that hall, and costs nothing else.
- If storage is full, kept walks and rivals give up their room to a best, but only if it then gets saved. Otherwise the page warns, and they all stay. A walk that the browser won't save is kept until a reload, with no warning.
- With two tabs, the later change to a hall is the one kept. The other tab goes on showing its own walk until it leaves that hall.
- Tonight's hall goes by the device's own date, and a night's walk belongs to that date alone. The moon button shows tonight's flames without being opened. At midnight the moon moves on, and a hall that's open stays open but is no longer called tonight's.
- A phone, either way up, shows the whole plan, the line under it, the four buttons, the figures and the button that leads on, without scrolling, in a window as small as 320 × 450 upright or 568 × 260 on its side. The plan is at least 240 pixels long, and at 844 × 390, 667 × 375 and 390 × 700 at least 360. The flame limits and the best walk are below the window. The hall's lesson is left out of an upright window that's 512 pixels tall or less, and of any that's 304 or less.
- A roomy window shows the buttons' words, the flame limits and the best walk too. That's an upright one from 737 pixels wide, or any from 993 × 481. At 768 × 1024 and 1366 × 600, the plan is at least 700 pixels long.
- With text at 150%, at 390 × 800, nothing overlaps, spills or runs off the side. The figures and each set of buttons get a row of their own, and the plan is at least 240 pixels long.
- In high contrast, dark or light, a hall or a night shows just the flames that it has earned. A limit's flames are solid if it's met and hollow if it isn't, and the candle has its wax and its flame.

While Known walk is shown:

- A click, a tap or Enter that would add to the walk goes to exactly the dot that's in reach. Reach is 13 pixels for a mouse, 22 for a finger and 15 cm after an arrow key, as it is for a corner. A drag draws or moves a corner as usual.
- Of several dots in reach, it takes the earliest that the walk doesn't turn at yet, or else the nearest.
- A dot in reach wins over a seat, unless the press is inside that seat's own circle.
- Enter on an earlier corner picks it up as usual, even beside a dot. A second Enter, without moving, goes to the dot.
- Until something is drawn, the line under the plan says to click the ringed seat if the visitor isn't on it, and then the dots.

Addresses and nights:

- Choosing a hall puts it in the address, as `?hall=1` to `?hall=8` or `?night=2027-02-14`. A reload stays there, and Back and Forward change halls as the buttons do. Other parameters are ignored.
- Back and Forward show a hall's latest walk and rival, and the switch as it was last set, even from one page of the tab to another. Returning to a link that way doesn't open it again. A gesture that's still in hand as a page is left is dropped, as at a reload.
- A bare address opens the first hall that has no best. Once a hall is chosen, the address that's left behind names just the hall that it showed, so Back returns there, and doesn't bring back a rival that has been dismissed.
- The calendar offers each night from 2026-01-01 to tonight, with the flames of its best, and opens at the night that's being played, or else at tonight. An address may also name tomorrow.
- In the calendar, the arrow keys move by a day or a week, Page Up and Page Down by a month, and Home and End to the month's ends. Weeks start on Monday.
- A month button keeps the focus while it's enabled. At the calendar's ends it passes the focus to the month's name, so pressing on never opens a night.
- Even a fully played month opens, and answers a press, within half a second. Its flames may follow.

Challenges:

- A link to a best gives a friend the same hall and the same length. It ends like `?hall=1&walk=0-541-384-794-260-1400-660`: the seat, from 0, and then each corner that the player placed. If copying is refused, the link is shown. A best with over 500 corners can't be sent.
- The sent walk is worked out by the rules. If it completes the picture it's the hall's rival, so a rival always completes its hall, at the length shown. Its route and seat show only while it's watched.
- Opening, watching or dismissing a rival never changes the player's walks. Opening a challenge may improve a best, but only by the player's own complete walk in that hall.
- With a rival, the line under a complete walk compares the two, by their lengths as shown. Flames still go by the known walk.
- Each hall keeps its latest rival until Dismiss, which also takes it out of the address. A kept rival is walked again before it's believed, and a damaged one costs nothing else.
- If storage is full, rivals give up their room to a best, before any kept walk does. A rival that the browser won't save lasts until a reload.
- A tab goes on showing its own rival until it leaves that hall. Dismiss there doesn't forget a later one that another tab has received.
- On a small phone, Watch theirs and Dismiss are an eye and a cross beside To beat.
- Watch theirs puts down any gesture, and plays the rival from the door. Until Back to mine, Escape, Dismiss or leaving the hall, nothing edits a walk, and the known walk and its button are hidden.
- A link that names no hall on offer, or both a hall and a night, opens as a bare address does. A walk that can't be read, has over 500 corners, names a missing seat or doesn't complete the picture leaves any earlier rival. The line under the plan says what was wrong, until the player goes on.
- All that's promised above to fit a window also fits with a rival, and so do the calendar, To beat and Back to mine. On a phone, Challenge a friend is below the window.

The short candle:

- It has a fifth less wax, except where that would break rule 4. In the Rotunda, the Cistern and the Throne Room, a fifth less (14.40, 22.80 and 18.80 m) is too little for the known walk. There it's as long as that walk is shown to be: 14.91, 23.79 and 20.10 m.
- A walk with it is the full candle's walk, cut off where the short one ends. The patches are tried at the same places, with no extra try at the cut. So it's complete just when its length is within the short candle, and that's the length of its best and its link too.
- Wax left counts down from it, and the line under the plan says when it's the short candle that's out.
- It's off at first, and stays as it's set from hall to hall and through reloads. A saved setting that can't be read means off, and one that the browser won't save lasts until a reload. Another tab goes on with its own candle until it leaves its hall.
- Switching puts down any gesture, and works the walk out again. It isn't a step to undo, never moves a corner that has been put down, and never loses or worsens a best or a flame. It never loses a rival either, unless that gives up its room to the best that switching earns.
- Each hall has one best and the same flame limits, and a complete walk counts with either candle. A best that's too long for the short candle can still be sent, and burns out when it's brought back.
- A walk that switching off completes counts at once. If it was left in another hall, it counts when that hall is opened.
- Links don't carry it. A rival is worked out and watched with the full candle, and the switch does nothing meanwhile.
- A roomy window shows the switch. On a phone it's below the window, and using it scrolls back to the plan.

## Known limits

- After the browser's graphics restart, the floor and the picture are missing until a reload.
- On a few nights, a patch glints along a hairline that isn't drawn.
- Reopening an old link, or reloading it, makes its walk the latest rival again.
- The line under the plan reports a hidden patch ahead of a candle that's out.
- A double click on a night also clicks its plan.

## What's proved

The four rules are in site/src/rules. They use whole centimeters, so the proofs are about the very arithmetic that runs. A proof says nothing about a call that panics.

**The proofs cover the rules, and not the page that uses them.** It's only tested that the page hands them the right things, offers every complete walk as a best, shows their answers, and saves and reads back bests, walks, rivals and the switch. So no proof says that your work can't be lost.

Below, a *leg* is a straight part of a walk, and a *footfall* is a place where the candle is tried against the patches.

Light and walking, with the full candle:

- **Glints.** A patch glints exactly when the candle and the visitor are both in front of its tiles, the candle is within the patch's spread of the mirrored line of sight, and no column blocks either line. A column blocks a line exactly when some point of that line is inside it. The candle and the visitor could change places.
- **Counting.** A patch is counted exactly when it glints at a footfall, and only at the first of those. The picture is complete exactly when every patch is counted.
- **Footfalls.** They follow the route from the door, until it ends, is blocked or has used all the wax. Each is to the nearest centimeter, they're at most 2 cm of walking apart, and every corner that's reached is one.
- **Wax.** Each leg costs its true length, rounded up to a millimeter. No more is burned than the candle has, and no glint comes after the end.
- **Obstacles.** A leg is open exactly when all of it is at least 50 cm inside every wall, and at least 18 cm from every column and seat. A walk stops before the first leg that isn't open. A footfall may be a little nearer, since it's rounded.
- **Endings.** A walk that isn't complete is burnt out exactly when it has used all the wax. Otherwise it's blocked if some leg isn't open, and unfinished if they all are.
- **On the way.** As the bearer walks, a patch is lit exactly when it has glinted at a footfall that has been reached. The count of lit patches never falls, and is full only at the end of a complete walk. The bearer stands at the last footfall reached, and so is at the very place of each glint as it happens.

The short candle:

- **Its length.** It has exactly a fifth less wax if that's enough for the known walk. Otherwise it's as long as that walk, to the centimeter.
- **Its walk.** That's the full candle's walk, cut off where the short one ends: it keeps just the glints up to there, and burns no more. If it isn't complete, it's burnt out exactly when it has used all the wax. With the switch off, nothing is cut off.
- **One length.** It completes a walk exactly when the full candle does so within the short one's wax. The walk is then just as long with either candle, and can be a best with either.
- **Switching.** Between gestures, changing the candle leaves the seat, the corners, Undo and Redo as they were. That switching first puts a gesture down, and never loses a best or a rival, is only tested.

Drawing:

- **Your corners.** After any gesture, Undo, Redo or switch, the walk is the one that these rules give for your seat, corners and candle. Its route turns at each of your corners and ends at the last, and has no other turns if nothing is in the way. That it keeps their order when it goes around something is only tested.
- **Slips.** A press that only slips leaves the same walk, and the same steps to undo, as a still one. Once it has gone further, it's a drag until it ends. Measuring the 3 pixels is only tested.
- **Dots.** A dot of the known walk is found for a press exactly when one is in reach. It's the earliest in reach that your walk doesn't turn at yet, or else the nearest. Measuring the distance is only tested, and so is when a seat or a corner gets the press instead.
- **Following the dots.** If your walk has followed the dots so far and can go on, a click in reach of the next dot adds exactly that dot, however it slips. That leaves out a click inside a seat's circle, and a dot at the same place as the one before. With the ringed seat and all the dots, the picture is complete and as short as the known walk, in any hall and with either candle.

Bests, kept walks and challenges:

- **Flames.** They follow the limits above, to the centimeter, and a shorter walk never earns fewer.
- **Bests.** A hall has a best exactly when the walk that was read from storage completes the picture, and its length is what that walk burns. Once a complete walk has been offered as a best, the best is at least that short. A best is only replaced by a shorter one, and the other halls' are left alone.
- **Kept walks.** A hall that's given a kept walk starts with exactly its seat and corners, or afresh if that seat isn't there, and with nothing to undo or redo.
- **Separate storage.** Each hall's walk, each hall's rival, the bests and the switch all have different keys, given that no two halls share a title. Saving or forgetting a rival writes only to a rival's key, and saving the switch only to its own. That doesn't stop a new best from taking their room in full storage.
- **A link's hall.** A hall's number, or a night from 2026-01-01 to the reader's tomorrow, is read back as that same hall or night. Any other night is refused, unless it's the device's own tonight. So is a link with both a hall and a night.
- **A link's walk.** A walk can be sent exactly when it has at most 500 corners, and is read back with the same seat and corners. A best is always accepted as a rival in its hall, at the same length.
- **Rivals.** A walk is accepted as a rival exactly when its seat is there and it completes the picture by these rules. That a rival never becomes your walk or your best is only tested.

Two rules are checked on every call, and the proof is that the check can't be skipped:

- A hall is only made once its known route has been walked, with that hall's wax, has completed the picture, and has nothing in the way of any leg. For the eight halls that happens at build time. That a good route is accepted is only tested.
- A straightened stroke is only used if it keeps every glint of the stroke as drawn, and burns no more wax. That strokes do get straightened is only tested.

## What's only tested

- That the wedges are drawn where the rule says, to within 4 cm, apart from the hairlines above, and that the rule agrees with plain trigonometry.
- That the rooms are convex, so that walls hide nothing, and that a way around the columns is always found.
- That a hall is found for each night, on a sample of dates. The search for its known route isn't sure to find the shortest. Making that hall uses floating point, which Stet's docs say has the same bits on every machine. No browser but Chromium has been compared.
- That a known walk doesn't end before its last dot, or have the same dot twice in a row, in the eight halls and on a sample of nights. Those tests click the dots, with presses that miss and slip.
- That the page gives the rules the right things: the hall that's shown, its dots, the reach, whether a move is a slip, which way the plan lies, and each complete walk to offer as a best. The page tests check after every event that the editor's hall is the one that's shown, that every finished change has been passed on to be kept, and that the best is no longer than a complete walk that's put down.
- That a hall gives back the walk that was left in it, and that this costs no best, with damage, two tabs and full storage.
- That only a best that's saved takes the room of a walk or a rival. test/full_storage.py tries 30 drawn cases in the built site.
- That moving between halls and pages loses no walk, rival or candle. test/back_and_forward.py takes steps at random, with the browser's back/forward cache and without it.
- That the address, Back and Forward, the calendar and its keys open the right hall, that no run of presses on a month button opens one, and that only tonight's is called tonight's.
- That Enter does what a click would, wherever the mouse rests near a dot, a corner or a seat.
- That a rival is kept, compared, watched and dismissed as above, with damage, two tabs and full storage. The page tests check after every event that it belongs to the hall that's shown, and that nothing is held while it's watched.
- That the switch and S work as above: the figures and the line, a gesture in hand, a walk left in another hall, watching, damage, two tabs and full storage. That no night needs more than four fifths of its wax, on a sample of dates.
- That a fully played month answers in half a second. test/full_month.py times the page's own thread, with 31 bests of 500 corners, and test/refused_copy.py tries a browser that won't copy.
- The phone's layout: every hall at seven sizes, and the Porch, complete, at 62 from 320 × 450 to 440 × 950 and from 568 × 260 to 950 × 440. No test has a smaller window, and no real phone has been tried.
- The roomy layouts: every hall at 768 × 1024 and 1366 × 600, and the Porch at 46 sizes.
- With a rival: the eight halls and one night at eight sizes, and the Porch and that night at 69 more. The calendar, at 12 sizes. The short candle's line, in the Porch at seven.
- Text at 150%, in every hall, with a rival and in the calendar, at 390 × 800 alone. A page test can't enlarge text, so test/larger_text.py does.
- The flames and the candle in high contrast. test/high_contrast.py reads their pixels, in Chromium's emulation of both schemes.
- What each other gesture does to a walk, and the pointer, touch, the keys, Undo, saving, two tabs, the figures, the bearer's pace and the drawing, by tests that read them back.

The sounds are played in the tests, but nothing checks what they sound like.

## The code

| In site/src | |
|-|-|
| rules/ | Geometry, glints, walks, halls and flames, with their claims. Here and in planning/, a file that ends in _proofs has only proofs |
| planning/ | What gestures do to a draft, which dot a click is for, detours around columns, and the search for short routes |
| halls/ | The eight halls, the nightly one, and the outlines of wedges |
| mosaic/ | The pictures, and how they're laid in tiles |
| paint/ | Canvas drawing, which knows nothing of the page's state |
| records.stet | The saved best walks |
| kept.stet | The walk that was left in each hall, its rival, and which candle is chosen |
| snapshot.stet | Puts storage back as it was, after a best couldn't be saved |
| candle_proofs.stet | What the choice of candle can change, and what it can't |
| links.stet, rival.stet | How a link names a hall and holds a walk, and what makes that a rival. challenge_proofs.stet joins them up |
| nights.stet | Today's date, and the nights' halls, which the calendar makes in a worker |
| address_bar.stet | Keeps the hall that's open and the address in step |
| game.stet | The state of play. The files beside it are mostly views |

The page uses Stet's look, icons, dialog, toasts, tooltips, shortcuts and extra/undo. It leaves widgets/tabs for the row of halls, since there an arrow key selects as it passes, which would empty Undo and Redo. It leaves extra/zoomable, since a drag on the plan has to draw and not pan. The calendar is its own, since extra/date_picker isn't in this copy of Stet, and widgets/list_keys moves within one list, while these keys cross from month to month.
