# Carry the Candle Through

This is a puzzle about finding a short walk, and it's played on a web page. The gold tiles on the walls of a dark hall are set at slight angles, so each patch flashes toward a seated visitor only from its own wedge of floor. You draw a candle bearer's walk that makes every patch glint before the wax runs out. Each glint lights one piece of a mosaic, and shorter walks earn more flames. There are eight halls, and a new one for each night.

## Run it, and play a first hall

The page is written in Stet, whose pages are experimental, and it has been tried only in Chromium. Run this in the project's folder:

    stet run --watch

1. Open <http://127.0.0.1:8080/?hall=1>. This is the Porch, with 0 of 4 glints and 22.00 m of wax.
2. Press **Known walk**, and click its three dots in order, starting from the candle.
3. Once the bearer has arrived, you have 4 of 4 glints, with 13.51 m walked and 8.49 m of wax left. The line under the plan says "Complete, and as short as the known walk.", and the Porch has three flames.
4. Open a friend's challenge, <http://127.0.0.1:8080/?hall=1&walk=0-541-384-794-260-1400-660>. It shows "To beat: 13.52 m", and the line says "Complete, and 0.01 m shorter than the rival's walk!"

To find a walk of your own, click the floor or drag across it. The **?** button explains the other gestures, and lists the keys.

## What's proved, and what's only tested

**The proofs cover the rules, and not the page that uses them.** The rules use whole centimeters, so the proofs are about the very arithmetic that runs, though they say nothing about a call that panics. Saving is only tested, so no proof says that your work can't be lost.

Here a *leg* is a straight part of a walk, and a *footfall* is a place where the candle is tried against the patches. These things are proved, the first five for the full candle:

- **Glints.** A patch glints exactly when the candle and the visitor are both in front of it, the candle is within its spread of the mirrored line of sight, and neither line has a point inside a column. The candle and the visitor could change places.
- **Counting.** A patch is counted once, at the first footfall where it glints. The picture is complete exactly when all are counted.
- **Wax.** Each leg costs its true length, rounded up to a millimeter. Footfalls follow the route to the nearest centimeter, at most 2 cm of walking apart, and include every corner that's reached. No more wax is burned than there is, and no glint comes after the end.
- **Endings.** A walk stops before the first leg that comes too near a wall, a column or a seat, though rounding may put a footfall a little nearer. An incomplete walk is burnt out exactly when it has used all the wax. Otherwise it's blocked if it has such a leg, and unfinished if it hasn't.
- **The bearer.** The bearer stands at the last footfall reached, and just the patches that have glinted by then are lit. Their count never falls, and is full only at the end of a complete walk.
- **The short candle.** It has the length that's given below, and only cuts the full candle's walk off. So a complete walk is just as long with either candle, and can be a best with either. Switching between gestures leaves the seat, the corners, Undo and Redo alone.
- **Your corners.** Whatever you do, the walk is the one that the rules give for your seat, corners and candle. Its route turns at each of your corners, and nowhere else if nothing is in the way. A press that only slips leaves what a still one does, and one that has gone further stays a drag.
- **Dots.** A press finds a dot exactly when one is in reach, and picks it as described below. If you've followed the dots so far and can go on, a click in reach of the next adds exactly that dot, unless the click is inside a seat's circle or the dot is where the last one was. The ringed seat and all the dots complete the picture at the known walk's length, in any hall and with either candle.
- **Flames and bests.** Flames follow their limits to the centimeter, and a shorter walk never earns fewer. A hall has a best exactly when its saved walk completes the picture, and its length is what that walk burns. Once a complete walk is offered, the best is at least that short. Only a shorter walk replaces a best, and other halls' are left alone.
- **What's kept.** A hall that's given a kept walk starts with its seat and corners, or afresh if that seat isn't there, with nothing to undo or redo. The walks, the rivals, the bests, the candle and Mute all have different storage keys, given that no two halls share a title. Saving a rival or the candle writes only to its own key.
- **Links.** A hall, or a night from 2026-01-01 to the reader's tomorrow, is read back as itself from a link's parameters. Any other night is refused, unless it's the device's own tonight, and so is a link with both a hall and a night. A walk can be sent exactly when it has at most 500 corners, and is read back unchanged. It's accepted as a rival exactly when its seat is there and it completes the picture, so a best always is, at the same length.

Two more rules are checked on every call, and the proof is that the check can't be skipped. A hall is only made once its known route has completed the picture within its wax, with nothing in the way. A straightened stroke is only used if it keeps every glint and burns no more wax.

Everything else is only tested:

- **The page.** Tests check that it gives the rules the right hall and dots, measures reach and slips, offers every complete walk as a best, and shows the answers. They also cover what takes a press, the keys, the calendar, the drawing, writing a link's parameters into an address, and that a rival never becomes your walk or your best.
- **Saving.** Tests try reloads, damage, two tabs, full storage, and Back and Forward with and without the browser's cache.
- **The halls.** Tests check that rooms are convex, that the glint rule agrees with trigonometry, and that wedges are drawn to within 4 cm, apart from the hairlines under Known limits. They check that a way around the columns is found and keeps your corners in order, that good routes are accepted, and that strokes do get straightened.
- **The nights.** On a sample of dates, a hall is found, its dots can be followed, and it needs no more than four fifths of its wax. Making it uses floating point, which Stet's docs say is the same on every machine.
- **The layouts.** Tests try every hall at nine sizes and the Porch at over a hundred. With a rival, they try every hall at eight and the Porch at 69 more. They try larger text at 390 × 800 alone, and high contrast in Chromium's emulation. No real phone has been tried.
- **The sounds.** A test checks which bells ring and when, but nothing checks what they sound like.

## The rules

### What must always hold

1. A patch glints just when the reflection angle fits, and no column blocks either the candle or the visitor's view.
2. Each patch counts once, and the picture is complete when all of them have glinted.
3. The candle burns by the distance walked, and nothing glints after it has burned down.
4. Every hall allows enough wax for a known route, with either candle.

### Walking

- The walk starts at the door, and ends at the last glint. A glint on the very last of the wax counts.
- The candle is tried against the patches every 2 cm and at each corner, so a walk can step over a thinner sliver of wedge.
- The bearer goes around things, and keeps 50 cm from the walls and 18 cm from columns and seats. Only columns block light.

### Drawing

- A click on the floor walks there. A drag draws by hand, and a wobbly stroke is straightened. With the focus on the plan, the arrow keys aim, and Enter acts on what the aiming ring shows.
- A press reaches 13 pixels with a mouse, 22 with a finger and 15 cm after an arrow key. Enter has the mouse's reach while the mouse is aiming.
- A press that never strays more than 3 pixels is a click. Once it has gone further it's a drag, even if it comes back, so a corner can be nudged.
- Dragging a corner moves it. Dropping it within 16 cm of a neighbor removes it, or by a finger within 10 pixels if that's more. Once the walk has ended, dragging its line adds a corner.
- A click on an empty seat moves the visitor, which swings every wedge. A click inside a seat's circle is always that seat's. It may miss the circle by half its reach, unless a corner or a dot is in reach, or it's nearer to the candle or to the line of a walk that has ended.
- Leaving the hall, switching the candle and Watch theirs each put down a gesture first. Reloading or leaving the page drops it. A corner that Enter has picked up is also put down where it is if the plan is clicked or loses the focus.

### The known walk

- Taking its ringed seat, if there is one, and clicking its dots in order is sure to work. Tracing it by hand may just miss a wedge. It isn't always the shortest walk.
- While it's shown, a click, a tap or Enter that would add to the walk goes to exactly the dot that's in reach, but a drag doesn't. Of several dots, it takes the earliest that the walk doesn't turn at yet, or else the nearest.
- Enter on an earlier corner picks it up, even beside a dot. A second Enter, without moving, goes to the dot.
- Until something is drawn, the line says to click the ringed seat if the visitor isn't on it, and then the dots.

### Flames and bests

- A complete walk earns one flame, one within 10% of the known walk earns two, and one within 2% earns three. Neither the candle nor a rival changes those limits.
- Each hall has one best. The player's own complete walk counts as soon as it's shown and put down, with either candle, and however its hall was opened. A rival never counts.

### The short candle

- Short candle, or the S key, takes a fifth off the wax, except where that would break rule 4. In the Rotunda, the Cistern and the Throne Room, it's as long as the known walk is shown to be: 14.91, 23.79 and 20.10 m.
- A walk with it is the full candle's walk, cut off where the short one ends, with no extra try at the cut. So it's complete just when its length is within the short candle. Wax left counts down from it, and the line says when it's the short candle that's out.
- It's off at first, and stays as it's set from hall to hall. Links don't carry it.
- Switching works the walk out again. It isn't a step to undo, never moves a corner that has been put down, and never loses or worsens a best or a flame. A walk that switching off completes counts at once, or when its hall is next opened.
- A best that's too long for the short candle can still be sent, and burns out when it's brought back.

### Challenges

- Challenge a friend copies a link to the best, or shows the link if copying is refused. It gives the friend the same hall and the same length. Its `walk` is the seat, from 0, and then each corner that the player placed. A best with over 500 corners can't be sent.
- The sent walk is worked out with the full candle, and if it completes the picture, it's the hall's rival. A hall keeps its latest rival until Dismiss, which also takes it out of the address.
- With a rival, the line under a complete walk compares the two, by their lengths as shown.
- Watch theirs plays the rival from the door with the full candle, and only then do its route and seat show. Until Back to mine, Escape, Dismiss or leaving the hall, nothing edits a walk, the switch does nothing, and the known walk and its button are hidden.
- Opening, watching or dismissing a rival never changes the player's walks.

### Addresses

- Choosing a hall puts it in the address, as `?hall=1` to `?hall=8` or `?night=2027-02-14`, so a reload stays there. Other parameters are ignored. A bare address opens the first hall that has no best, or the Porch if they all have one.
- Once a hall is chosen, the address that's left behind names just the hall that it showed. So Back returns there, and doesn't bring back a dismissed rival.
- Back and Forward change halls as the buttons do. They show the latest walk, rival and candle, even from one page of the tab to another, and don't open a link again.
- A link that names no hall on offer, or both a hall and a night, opens as a bare address does. A walk that can't be read, has over 500 corners, names a missing seat or doesn't complete the picture leaves any earlier rival.
- The line says what was wrong with a link until the player goes on, by changing the walk, the hall or the candle, or by pressing Known walk or Watch theirs.

### Nights

- Tonight's hall goes by the device's own date, and a night's walk belongs to that date alone. The moon button shows tonight's flames without being opened. At midnight the moon moves on, and a hall that's open stays open but is no longer called tonight's.
- Nights opens a calendar of each night from 2026-01-01 to tonight, with the flames of its best. It opens at the night that's being played, or else at tonight. An address may also name tomorrow.
- In the calendar, the arrow keys move by a day or a week, Page Up and Page Down by a month, and Home and End to the month's ends. Weeks start on Monday.
- A month button keeps the focus while it's enabled. At the calendar's ends it passes the focus to the month's name, so pressing on never opens a night.
- Even a fully played month opens, and answers a press, within half a second. Its flames may follow.

### Saving

- **What's saved.** The browser saves the candle and Mute, and each hall's best, rival and walk. The walk is kept however it ends, after each finished gesture, Undo, Redo, Start over or Bring it back. Keeping it never loses or worsens a best. On return, Undo and Redo start empty.
- **Damage.** Every saved walk is walked again before it's believed, whatever length was saved with it. A best or a rival that can't be read or doesn't complete the picture is left out. A kept walk that can't be read or names a missing seat gives a fresh start, and a candle that can't be read is the full one. Damage costs nothing else, except that no hall has a best if the text of the bests isn't JSON at all.
- **Full storage.** Rivals give up their room to a new best, then kept walks do, and then the candle, but only if the best then gets saved. Otherwise the page warns, and they all stay. A walk, a rival or a candle that the browser won't save lasts until a reload, with no warning.
- **Two tabs.** They share their bests. Of two changes to a walk, a rival or the candle, the later is kept. The other tab goes on with its own until it leaves its hall, and Dismiss there doesn't forget a later rival.

### Layout

- A phone shows the whole plan, the line, the four buttons, the figures and the button that leads on, without scrolling, in a window as small as 320 × 450 upright or 568 × 260 on its side. The plan is at least 240 pixels long, and at 844 × 390, 667 × 375 and 390 × 700 at least 360.
- On a phone, the flame limits, the best, Challenge a friend and the switch are below the window, and using the switch scrolls back to the plan. On a small one, Watch theirs and Dismiss are an eye and a cross beside To beat. The hall's lesson is left out of an upright window that's 512 pixels tall or less, and of any that's 304 or less.
- A roomy window also shows the buttons' words, the flame limits, the best and the switch. That's an upright one from 737 pixels wide, or any from 993 × 481. At 768 × 1024 and 1366 × 600, the plan is at least 700 pixels long.
- With text at 150%, at 390 × 800, nothing overlaps, spills or runs off the side. The figures and each set of buttons get a row of their own, and the plan is at least 240 pixels long.
- All of that also fits with a rival, and so do the calendar, To beat and Back to mine.
- In high contrast, dark or light, a hall or a night shows just the flames that it has earned. A limit's flames are solid if it's met and hollow if it isn't, and the candle has its wax and its flame.

## Known limits

- After the browser's graphics restart, the floor and the picture are missing until a reload.
- On a few nights, a patch glints along a hairline that isn't drawn.
- Reopening an old link, or reloading it, makes its walk the latest rival again.
- The line under the plan reports a hidden patch ahead of a candle that's out.
- A double click on a night also clicks its plan.
- In Chromium's emulated high contrast, Undo and Start over can keep their disabled color once they're enabled.
- After a best fails to save and another page saves one, the first page can't save a best until a reload. It does warn.

## The code

    stet prove --thorough            # proves the claims
    stet test --thorough --scripts   # runs the tests, and needs Chromium and Python
    stet release                     # writes the site to site/dist

The code uses the player's word for a thing, such as *best* and *known walk*. Only storage still calls the bests `records`. These words are close, but differ:

- A *room* is a floor plan, with its walls, columns, seats and patches. A *hall* is a room with a known route and enough wax for it. A *level* is a hall with its title, lesson and picture, and is what the player calls a hall.
- A *mark* is a place that the player chose, which the page calls a corner. In the code, a *corner* is any turn of a route, so it's either a mark or a turn that the bearer takes to get around something.
- A *draft* is a seat and marks, and is what's saved and sent. A *route* is a seat and corners. A *walk* is what comes of following a route: its glints, its length and its ending. The known walk's length is `par`.

| In site/src | |
|-|-|
| rules/ | Geometry, glints, walks, halls and flames, with their claims. Anywhere, a file that ends in _proofs has only proofs |
| planning/ | What gestures do to a draft, which dot a click is for, detours around columns, and the search for short routes |
| halls/ | The eight halls, the nightly one, and the outlines of wedges |
| mosaic/ | The pictures, and how they're laid in tiles |
| paint/ | Canvas drawing, which knows nothing of the page's state |
| play/ | The state of play, in parts: the open hall, its rival, the known walk, the player's drawing, the bearer and a bad link |
| saving/ | The storage keys, the saved bests, what each hall keeps, and what's done when storage is full |
| bests.stet | Which walk is a hall's best |
| links.stet, rival.stet | How a link names a hall and holds a walk, and what makes that a rival |
| nights.stet | Today's date, and the nights' halls, which the calendar makes in a worker |
| address_bar.stet | Keeps the hall that's open and the address in step, however the page arrived |
| game.stet | The moves that change several parts of play/ at once. The files beside it are mostly views |

The top of site/style.css says which layout a window gets. The page tests share their gestures in player.tests, and their walks and links in samples.tests. The scripts in test/ drive the built site in Chromium, for what a page test can't do.

The page uses Stet's look, icons, dialog, toasts, tooltips, shortcuts and extra/undo. It leaves widgets/tabs for the row of halls, since there an arrow key selects as it passes, which would empty Undo and Redo. It leaves extra/zoomable, since a drag on the plan has to draw and not pan. The calendar is its own, since extra/date_picker isn't in this copy of Stet, and widgets/list_keys moves within one list, while these keys cross from month to month.
