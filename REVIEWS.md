# Reviews

These say what was found at the time. Bugs 1, 2, 3, 5 and 6 have since been fixed. The owner has accepted bugs 4 and 7, and all that was left to decide, as README.md has them.

## 2027-01-09, at c03404d

Three bugs, each seen in the built site in Chromium. Places are in the plan's centimeters. Each case starts at `?hall=1` with nothing saved, at 1280 × 800 with a mouse. The *long way* is clicks on (760, 520), (760, 220), (760, 620) and (1400, 620). The *link* is `?hall=1&walk=0-541-384-794-260-1400-660`, and it's opened in the same tab, as when it's pasted into the address bar.

### 1. Back from a friend's link shows an old walk and an old candle, and the next click saves over the newer walk

- **Input:** Click (300, 500). Open the link, and click (760, 520), (760, 220) and (760, 620), which makes 13.22 m. Press the browser's Back. Click (300, 800), and reload.
- **Right:** After Back, the Porch has the 13.22 m walk and "To beat: 13.52 m". README.md says that each hall keeps its last walk and its latest rival, and that Back changes halls as the buttons do. It excuses a second tab, but there's only one.
- **Seen:** After Back, it has the earlier 1.62 m walk, and no rival. After the click and the reload it has 4.62 m, and the 13.22 m walk is gone.
- **The switch too:** Open `?hall=4&walk=1-114-272-354-917-563-876-1064-690-1437-619`, switch Short candle on, and press Back. The ticket says that it "stays as I set it from hall to hall", but the Porch has it off, with 22.00 m. Choose the Crypt, and it's on again.

Bests weren't affected. To repeat this, use a real browser, with its back/forward cache on, as it is by default.

### 2. A complete walk never counts if a challenge opens its hall, and the player starts over

- **Input:** Switch Short candle on, and click the long way. Choose the Crypt, and switch it off. Open the link. The Porch says "Complete", with 4 of 4 at 18.92 m. Press Start over, choose the Crypt, and come back.
- **Right:** The best is 18.92 m, with one flame. The ticket says "A complete walk counts with either candle, even when it's switching off that completes it". README.md lets it wait, but not be dropped.
- **Seen:** "No complete walk yet", and the walk is gone. Dismissing the rival first makes no difference.
- **Other ways to lose it:** The R key. Enter on the plan, 15 left arrows and Enter, though dragging that corner by mouse does count the walk. Bring it back, with an earlier best of 20.92 m (the long way, with (760, 120) for its second click), which stays the best.
- **Leaving doesn't always count it either,** though README.md says so. In place of Start over, press Watch theirs, choose the Crypt, press S, and come back. There's no best.

### 3. In full storage, a first best costs the kept walk and the rival, and still isn't saved

- **Input:** Open the link, switch Short candle on, click the long way, and open `?hall=1`. Fill the rest of localStorage, to the last character, under another key. Press S, and reload.
- **Right:** The best is 18.92 m. It takes about 150 characters, the walk, the rival and the setting hold 208, and README.md says that they give up their room to a best. If it can't be saved, they should at least still be there: switching "never loses or worsens a best, a flame or a rival".
- **Seen:** "Your changes couldn't be saved on this device." After the reload there's no best, no walk and no rival. Storage has just the filler and a new key that begins `stet:newest build`.
- It happens without the switch too, if storage is filled before the long way's last click. With an earlier best in the Baptistery, the new best was saved.

### For the owner to decide

README.md names each of these, and each does as it says.

- **In three halls, the short candle isn't a fifth shorter,** as the ticket asks, since the spec wants enough wax for the known walk. The Rotunda has 14.91 m for 14.40, the Cistern 23.79 for 22.80, and the Throne Room 20.10 for 18.80. The known walk then has no wax to spare.
- **In full storage, switching can lose a rival,** with no warning. In bug 3 with the earlier best, the new best took the room of the Porch's rival and walk, and a reload had neither. README.md says both that rivals give up their room and that switching never loses one. The ticket says only the second.
- **In full storage, an unfinished walk goes unsaved with no warning.** One of 9.22 m came back as 1.62 m.
- **A second tab's click saves over the first tab's walk.** One of 13.20 m became 1.62 m.
- **If the saved bests lose even their last character, every hall loses its best.**

### Also tried, with no bug found

- 240 walks in the eight halls and two nights, with both candles. The page's glints, length and wax matched a separate model that uses trigonometry.
- Clicking the known walk's dots on 1,100 nights from 2026-01-01, with the short candle and four reaches.
- In each hall: a press at every second centimeter, 200,000 ways around the columns, and 3,750 random gestures, switches and undos. No walk was blocked, and Undo and Redo were exact.
- S with Caps Lock, on the switch, in the help and in mid-drag; letting go off the plan; the calendar's keys; and a change of time zone.
- 21 odd links, two of them with about 500 corners, and nine kinds of damaged storage.
- 93 window sizes, with and without touch, with a rival, a best, a bad link and the short candle out. All fit. At 568 × 260 with a desktop's scroll bar, which no phone has, the plan is 228 pixels long and not 240.

Not tried: other browsers, real phones and the sounds.

## 2027-01-09, a second review, at bd8eaff

Four more bugs, each seen in the built site in Chromium. None loses a walk or a best. The code hasn't changed since the review above, so its three weren't tried again. Each case starts with nothing saved, on 2027-01-09, at 1280 × 800 with a mouse. The *long way* and the *link* are as above.

### 4. After the browser's graphics restart, the floor and the mosaic are gone

- **Input:** With canvases drawn by the GPU, open `?hall=3`, and click (355, 303) and (568, 142). Restart the GPU process, as a driver's reset does. This used DevTools' `Browser.crashGpuProcess`, with SwiftShader as the GPU. Wait for both canvases' `contextrestored`, and click (1202, 273).
- **Right:** The Crypt as it was, with four of the owl's six pieces lit. SPEC.md has the player see a floor plan, and glints accumulate into a picture.
- **Seen:** There's no floor, wall, door, candlelight or shadow. The wedges, columns and walk float on black. The picture is an empty ring with a few twinkles, beside "4 of 6". Waiting and walking on brought neither back. Widening the window by a pixel brought back the floor, but not the picture.

### 5. In high contrast, halls and nights that were never played show three flames

- **Input:** Turn on forced colors, as Windows' contrast themes do. This used DevTools' `forced-colors: active`, in the dark scheme. Open `?hall=1`, click the long way, and open Nights.
- **Right:** One flame for the Porch, and none for any other hall or night. The three limits have one, two and three flames, and only the first is met.
- **Seen:** Halls 2 to 8 and January 1 to 9 each have three solid white flames. So does each limit, even "Complete the picture", and nothing shows which are met. Only the open hall's button is right, so the one hall that was played looks the worst. The drawn candle has no wax or flame either.

### 6. By keyboard, a second press of Previous month opens a night

- **Input:** Open `?hall=1`, and click (760, 520), (760, 220) and (760, 620). Open Nights, and press Shift+Tab twice, to reach Previous month. Press Enter twice.
- **Right:** The calendar shows November 2026, as after two clicks, and the Porch is still open. A button that stays enabled should keep the focus.
- **Seen:** The first Enter shows December, with the focus on December 9. The second closes the calendar and opens `?night=2026-12-09`. Back returns to the Porch's walk, but with nothing to undo. Next month and Space do the same: from `?night=2026-03-10`, two presses open April 10.

### 7. On a few nights, a patch glints from floor where its wedge isn't drawn

- **Input:** Open `?night=2026-01-24`, and click (1278, 520) and (1278, 648).
- **Right:** The gold shows where a patch glints. README.md says that wedges are drawn where the rule says, to within 4 cm.
- **Seen:** "6 of 9", where (1278, 647) gives 5. The lower patch on the left wall glints 86 cm from its drawn wedge, on a hairline over 4 m long that isn't drawn.
- It's rare: 3 of the 740 nights from 2026-01-01, on a 9 cm grid. The other two, found by calling the code, are 2027-08-11 and 2027-04-15, whose known walk takes a glint 65 cm from the drawn wedge.

### For the owner to decide

- **A walk can cross a drawn wedge and get no glint.** README.md names this gap. On `?night=2026-02-11`, a thin gold ray crosses the hall. A click on (893, 336) crosses it for 3 of 8, but (886, 333) and (897, 338) cross it for 2 of 8, and the line says "Walk into a gold wedge". Of 33 such clicks, worked out by the rules, 28 missed. The Nave and about 23 of the nights so far have such a ray.
- **Reloading an old link replaces a later rival.** Open the link, open `?hall=1&walk=0-760-520-760-220-760-620-1400-620` in a second tab, and reload the first. The kept rival is 13.52 m again, and the 18.92 m one is gone. Opening the link, then `?hall=1`, Dismiss and Back also shows the dismissed rival.
- **The line doesn't always say that the short candle is out,** as the ticket asks. In the Apse, from the first seat, switch it on and click (1000, 520), (200, 520) and (1000, 520). With 0.00 m left, the line only says that the visitor can't see 2 patches.
- **A double click on a night also draws in it.** On January 5, it left a kept walk of 7.57 m. Undo is there for it, until the hall is left.

### Also tried, with no bug found

- All 374 nights so far, in the browser. Each opened within a quarter of a second, with the same wax and three-flame limit as native code gives. With their known walks saved, the calendar gave each three flames.
- 2,600 random actions by mouse, touch and keys, with drags cut short by a key, a resize, Back, a second finger or a cancelled touch. Nothing panicked, no best got worse, every complete walk counted, and 233 reloads each gave back what was shown.
- At 32 window sizes, with and without touch, no control was covered, and the plan didn't move as a walk burned out, completed or changed.
- Which notes are played, and when: glints, both endings, switching, watching, returning and Mute. Nobody listened to them.
- Storage refused altogether, plain http, a missing worker script, midnight with the calendar open, Back with no back/forward cache, keys inside dialogs, and links of about 500 corners inside columns or walls.

Not tried: other browsers, real phones and screen readers.
