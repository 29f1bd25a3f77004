# Reviews

## 2027-01-08, of 47ce6ff

"Lay 4" is as in TICKET.md, and each case starts with nothing saved. Each bug was seen in Chromium.

### Bugs

**1. A reload during taking back loses the stop at the first hole.**

- Input: turn the switch on. Flower: hold at the pause, lay 85, 103, 95, 16 and 20, and let go. At the stop, press Done and let go. Once Laid has passed 3,000, press Z, and reload half a second later, while the panel says "Taking back…".
- Right answer: held and traced at Laid 333, Choices 4, Holes 1, as it is without the reload. Taking back "counts as finished", and this leaves no hole, so the next one is the first. The floor with four choices never had it.
- What it did: it never stopped, and ended at Laid 28,657, Choices 4, Holes 47.

**2. With a second tab open, a reload just after turning the switch on loses the stop.**

- Input: open the page in two tabs, and leave the first alone. In the second, pick Hidden flaw, turn the switch on, and reload half a second later, at Laid 50, Holes 0.
- Right answer: held and traced at Laid 55, Holes 1, as it is with one tab. README.md says "If the switch was on and it had none yet, it still stops at its first." Its limit on two tabs is about play in the other one, and there was none.
- What it did: it never stopped. After 15 seconds it had Laid 3,335, Holes 14, with the switch on.

**3. Turning the switch on after a reload doesn't stop a floor that has never had a hole.**

- Input: leave the switch off. One tile: lay 1, 9, 8, 52, 53 and 22, and reload at once, at Laid 166, Holes 0. A second later, at Laid 197, Holes 0, turn the switch on.
- Right answer: held and traced at Laid 422, Holes 1, as it is without the reload. The ticket excuses only a floor that "has a hole already", and README.md only a reload's "hole that it had".
- What it did: it never stopped, and ended at Laid 28,657, Holes 79.

**4. On a small phone, the hole that growth stops for can be behind the panel.**

- Input: a window of 320 by 568, with the switch on. Flower: hold at the pause, lay 28, 98, 87, 76 and 3, and let go. Don't move the view.
- Right answer: the hole can be seen, since that's what the stop is for.
- What it did: it stopped at Laid 335 and said "No tile fits here.", with the hole and the dots of choices 3 and 4 behind those words. See all was disabled, so the floor has to be dragged. At 568 by 320, the panel covers the whole picture and every pin during a trace.

### Gaps for the owner to decide

README.md names each of these, so none is counted as a bug.

- **Earlier floors doesn't stop a floor that has never had a hole.** With the switch on, lay the six tiles of bug 3, press Start over at Laid 166, and pick the floor from the list. It races to Laid 28,657, Holes 79. README.md's open question is about links, which would have to change. The list is only in this browser.
- **A tab can replace another's saved floor without being touched.** With the switch on, pick Hidden flaw and hide the tab at once. In a second tab, lay 1, 2 and 3 on Sun, and close it. Show the first: it stops at its hole and saves that, and the Sun floor is neither saved nor listed. The limit that the owner accepted is for ordinary play.
- **The search for the fatal choice can take 100 seconds,** counted in frames at 60 a second, outside the browser. Flower: lay 78, 69, 116, 86, 233, 57, 39 and 248, which would use up the stock with no hole. Hold at once, lay by hand the next 30 tiles that growth would have laid, then 20 at random, and let go. There's no Undo button meanwhile. With 40 random tiles by hand, five floors took 4 to 12 seconds.
- **A hole "appears" when it's gilded, which can be well after nothing fits there.** In the ticket's cases 1, 2 and 3, the edge has no fit from Laid 52, 388 and 305, and growth stops at 55, 422 and 316. In case 3 that's while growth is still held, so there's no gold or trace until it's let go. The ticket's own numbers agree with the program.

### Tried, with nothing found

- In Chromium: 13 forged or garbled links, with holds and choices out of range, overlapping or far away. Each was refused, and left the floor, Redo and what's saved as they were.
- In Chromium: five random games of 80 steps with the switch on, mixing picks, holds, taking back, Redo, traces and reloads. The tiles and stock added up, and a reload and a link in another browser gave the same counts.
- In Chromium: 150 random picks with a trace and a reload, then 150 random actions; the shortcuts with modifiers, in How it works and in Earlier floors; and windows from 320 to 1,100 pixels wide.
- Outside the browser: Undo on 25 floors, 24 of which then ran out of a shape. No hole came, though README.md allows one. Tiles with coordinates up to 14,000 still cover their own middles.

The page wasn't tried on a real GPU or phone.

## 2027-01-08, second review, of ef9cdba

The code is as it was for the review above, so its four bugs stand. This one used the built site in plain Chromium, in real time, with drawing off but for screenshots. It looked at the mouse, touch screens, the browser's history and the tiles that reach the GPU. "Lay 4" is as in TICKET.md, and each case starts with nothing saved.

### Bugs

**5. In a laptop's window, a second click on Take back starts over, and a choice is lost.**

- Input: a window of 1,366 by 657, with the switch on. Flower: hold at the pause, lay 85, 103, 95, 16 and 20, and let go. At the stop, click the middle of Take back twice without moving the mouse. It's the same 0.4 or 2 seconds apart.
- Right answer: held at Laid 303, Choices 3, with both choices there to redo, as it is at 1,366 by 768. Clicking twice is how two choices are taken back.
- What it did: after the first click the buttons moved up, and the second click was on Start over. A new Flower grew, with Choices 0 and Redo disabled. Earlier floors had "Flower, 4 choices", so choice 5 can't be brought back.
- Start over comes under that spot at heights of 630 to 660, and of 710 to 740 on a touch screen 1,024 wide.
- At 1,280 by 600, from the same stop, a double click on Done also lets growth go, so the floor races on past its first hole. A second click on "Undo from choice 2", 0.7 seconds after the first, is on Random pick. It lays a tile, and the four undone choices can no longer be redone.

**6. Bug 4 happens on ordinary phones too, if they have a touch screen.**

- Input: bug 4's floor, in a window of 390 by 664 with a touch screen, where the panel is taller than with a mouse.
- Right answer: the hole that growth stopped for can be seen. The ticket says that the switch "fits a phone".
- What it did: the panel began 395 pixels down, with the hole and the dots of choices 3 and 4 behind "No tile fits here." Those dots were behind it at 360 by 640 and 375 by 553 too. They were clear at 390 by 750, and at 390 by 664 with a mouse.

**7. With two tabs, Earlier floors takes the older floor for the newer.**

- Input: Sun: lay 1, 2 and 3. Open a second tab, hold growth there, pick the glaze Hidden lines, and close it. In the first tab, press Start over, and pick "Sun, 3 choices" from Earlier floors.
- Right answer: held, in Hidden lines. README.md says that such floors are listed once, "with the newer hold and glaze".
- What it did: it opened in By choice and not held. The newer hold and glaze were gone.
- The order is wrong too. Flower: hold at the pause and lay 1. Open a link to a Sun floor in a background tab, lay two more tiles in the first, and then show the second. The list, which is "newest first", has "Flower, 1 choice" above "Flower, 3 choices".

**8. After a reload, holding and letting go makes a floor stop again at a hole that it had.**

- Input: turn the switch on, and pick Hidden flaw. At the stop, press Done and let go. Once Laid has passed 500, reload, press H at Laid 50, and press H again.
- Right answer: it grows on, as it does if H isn't pressed. README.md says "A reload doesn't stop a floor again at a hole that it had", and nothing was taken back.
- What it did: it was held and traced at Laid 55, Holes 1. Nothing is lost.

### Gaps for the owner to decide

- **More keys change the seed than README.md's limit names.** While the Seed list has the focus, so do Home, End and Shift+R, where R alone lays a tile. The floor is set aside, but what could be redone is lost.
- **A letter's shortcut needs a Latin layout.** The R key, sent as a Russian layout sends it, laid nothing. No button aims at a glowing tile, as N and P do.

### Tried, with nothing found

- The tiles that were sent to the GPU for two full floors, Hidden flaw and a Ribbon of random picks, checked by separate floating-point geometry. None overlapped, the marks matched on all 111,211 shared edges, and the counts of each shape agreed with the panel's stock.
- Leaving the site and coming Back, with and without the browser's page cache, and after another tab had changed the seed, glaze and switch. Back and Forward while a link opened. Quitting the browser and starting it again at a stop. No floor was lost.
- The right and middle buttons, a drag that ends on the panel, and Caps Lock.
- Six traces of tiles on full floors, each done within two seconds, and five traces on a phone's floor with 120 random choices and 38 holes.

The page still hasn't been tried on a real GPU or phone, or in another browser.
