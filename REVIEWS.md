# Reviews

## 2027-01-09, at c03404d

Three bugs, each seen in the built site in Chromium. Places are in the plan's centimeters. Each case starts at `?hall=1` with nothing saved, at 1280 × 800 with a mouse. The *long way* is clicks on (760, 520), (760, 220), (760, 620) and (1400, 620). The *link* is `?hall=1&walk=0-541-384-794-260-1400-660`, and it's opened in the same tab, as when it's pasted into the address bar.

### 1. Back from a friend's link shows an old walk and an old candle, and the next click saves over the newer walk

- **Input:** Click (300, 500). Open the link, and click (760, 520), (760, 220) and (760, 620), which makes 13.22 m. Press the browser's Back. Click (300, 800), and reload.
- **Right:** After Back, the Porch has the 13.22 m walk and "To beat: 13.52 m". README.md says that each hall keeps its last walk and its latest rival, and that Back changes halls as the buttons do. It excuses a second tab, but there's only one.
- **Seen:** After Back, it has the earlier 1.62 m walk, and no rival. After the click and the reload it has 4.62 m, and the 13.22 m walk is gone.
- **The switch too:** Open `?hall=4&walk=1-114-272-354-917-563-876-1064-690-1437-619`, switch Short candle on, and press Back. The ticket says that it "stays as I set it from hall to hall", but the Porch has it off, with 22.00 m. Choose the Crypt, and it's on again.

Bests weren't affected. To repeat this, use a real browser, with its back/forward cache on, as it is by default.

### 2. A complete walk never counts if a challenge opens its hall, and the player starts over

- **Input:** Switch Short candle on, and click the long way. Choose the Crypt, and switch it off. Open the link. The Porch says "Complete", with 4 of 4 at 18.92 m. Press Start over, choose the Crypt, and come back.
- **Right:** The best is 18.92 m, with one flame. The ticket says "A complete walk counts with either candle, even when it's switching off that completes it". README.md lets it wait, but not be dropped.
- **Seen:** "No complete walk yet", and the walk is gone. Dismissing the rival first makes no difference.
- **Other ways to lose it:** The R key. Enter on the plan, 15 left arrows and Enter, though dragging that corner by mouse does count the walk. Bring it back, with an earlier best of 20.92 m (the long way, with (760, 120) for its second click), which stays the best.
- **Leaving doesn't always count it either,** though README.md says so. In place of Start over, press Watch theirs, choose the Crypt, press S, and come back. There's no best.

### 3. In full storage, a first best costs the kept walk and the rival, and still isn't saved

- **Input:** Open the link, switch Short candle on, click the long way, and open `?hall=1`. Fill the rest of localStorage, to the last character, under another key. Press S, and reload.
- **Right:** The best is 18.92 m. It takes about 150 characters, the walk, the rival and the setting hold 208, and README.md says that they give up their room to a best. If it can't be saved, they should at least still be there: switching "never loses or worsens a best, a flame or a rival".
- **Seen:** "Your changes couldn't be saved on this device." After the reload there's no best, no walk and no rival. Storage has just the filler and a new key that begins `stet:newest build`.
- It happens without the switch too, if storage is filled before the long way's last click. With an earlier best in the Baptistery, the new best was saved.

### For the owner to decide

README.md names each of these, and each does as it says.

- **In three halls, the short candle isn't a fifth shorter,** as the ticket asks, since the spec wants enough wax for the known walk. The Rotunda has 14.91 m for 14.40, the Cistern 23.79 for 22.80, and the Throne Room 20.10 for 18.80. The known walk then has no wax to spare.
- **In full storage, switching can lose a rival,** with no warning. In bug 3 with the earlier best, the new best took the room of the Porch's rival and walk, and a reload had neither. README.md says both that rivals give up their room and that switching never loses one. The ticket says only the second.
- **In full storage, an unfinished walk goes unsaved with no warning.** One of 9.22 m came back as 1.62 m.
- **A second tab's click saves over the first tab's walk.** One of 13.20 m became 1.62 m.
- **If the saved bests lose even their last character, every hall loses its best.**

### Also tried, with no bug found

- 240 walks in the eight halls and two nights, with both candles. The page's glints, length and wax matched a separate model that uses trigonometry.
- Clicking the known walk's dots on 1,100 nights from 2026-01-01, with the short candle and four reaches.
- In each hall: a press at every second centimeter, 200,000 ways around the columns, and 3,750 random gestures, switches and undos. No walk was blocked, and Undo and Redo were exact.
- S with Caps Lock, on the switch, in the help and in mid-drag; letting go off the plan; the calendar's keys; and a change of time zone.
- 21 odd links, two of them with about 500 corners, and nine kinds of damaged storage.
- 93 window sizes, with and without touch, with a rival, a best, a bad link and the short candle out. All fit. At 568 × 260 with a desktop's scroll bar, which no phone has, the plan is 228 pixels long and not 240.

Not tried: other browsers, real phones and the sounds.
