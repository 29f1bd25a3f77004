# Reviews

## 2027-01-08, of 47ce6ff

"Lay 4" is as in TICKET.md, and each case starts with nothing saved. Each bug was seen in Chromium.

### Bugs

**1. A reload during taking back loses the stop at the first hole.**

- Input: turn the switch on. Flower: hold at the pause, lay 85, 103, 95, 16 and 20, and let go. At the stop, press Done and let go. Once Laid has passed 3,000, press Z, and reload half a second later, while the panel says "Taking back…".
- Right answer: held and traced at Laid 333, Choices 4, Holes 1, as it is without the reload. Taking back "counts as finished", and this leaves no hole, so the next one is the first. The floor with four choices never had it.
- What it did: it never stopped, and ended at Laid 28,657, Choices 4, Holes 47.

**2. With a second tab open, a reload just after turning the switch on loses the stop.**

- Input: open the page in two tabs, and leave the first alone. In the second, pick Hidden flaw, turn the switch on, and reload half a second later, at Laid 50, Holes 0.
- Right answer: held and traced at Laid 55, Holes 1, as it is with one tab. README.md says "If the switch was on and it had none yet, it still stops at its first." Its limit on two tabs is about play in the other one, and there was none.
- What it did: it never stopped. After 15 seconds it had Laid 3,335, Holes 14, with the switch on.

**3. Turning the switch on after a reload doesn't stop a floor that has never had a hole.**

- Input: leave the switch off. One tile: lay 1, 9, 8, 52, 53 and 22, and reload at once, at Laid 166, Holes 0. A second later, at Laid 197, Holes 0, turn the switch on.
- Right answer: held and traced at Laid 422, Holes 1, as it is without the reload. The ticket excuses only a floor that "has a hole already", and README.md only a reload's "hole that it had".
- What it did: it never stopped, and ended at Laid 28,657, Holes 79.

**4. On a small phone, the hole that growth stops for can be behind the panel.**

- Input: a window of 320 by 568, with the switch on. Flower: hold at the pause, lay 28, 98, 87, 76 and 3, and let go. Don't move the view.
- Right answer: the hole can be seen, since that's what the stop is for.
- What it did: it stopped at Laid 335 and said "No tile fits here.", with the hole and the dots of choices 3 and 4 behind those words. See all was disabled, so the floor has to be dragged. At 568 by 320, the panel covers the whole picture and every pin during a trace.

### Gaps for the owner to decide

README.md names each of these, so none is counted as a bug.

- **Earlier floors doesn't stop a floor that has never had a hole.** With the switch on, lay the six tiles of bug 3, press Start over at Laid 166, and pick the floor from the list. It races to Laid 28,657, Holes 79. README.md's open question is about links, which would have to change. The list is only in this browser.
- **A tab can replace another's saved floor without being touched.** With the switch on, pick Hidden flaw and hide the tab at once. In a second tab, lay 1, 2 and 3 on Sun, and close it. Show the first: it stops at its hole and saves that, and the Sun floor is neither saved nor listed. The limit that the owner accepted is for ordinary play.
- **The search for the fatal choice can take 100 seconds,** counted in frames at 60 a second, outside the browser. Flower: lay 78, 69, 116, 86, 233, 57, 39 and 248, which would use up the stock with no hole. Hold at once, lay by hand the next 30 tiles that growth would have laid, then 20 at random, and let go. There's no Undo button meanwhile. With 40 random tiles by hand, five floors took 4 to 12 seconds.
- **A hole "appears" when it's gilded, which can be well after nothing fits there.** In the ticket's cases 1, 2 and 3, the edge has no fit from Laid 52, 388 and 305, and growth stops at 55, 422 and 316. In case 3 that's while growth is still held, so there's no gold or trace until it's let go. The ticket's own numbers agree with the program.

### Tried, with nothing found

- In Chromium: 13 forged or garbled links, with holds and choices out of range, overlapping or far away. Each was refused, and left the floor, Redo and what's saved as they were.
- In Chromium: five random games of 80 steps with the switch on, mixing picks, holds, taking back, Redo, traces and reloads. The tiles and stock added up, and a reload and a link in another browser gave the same counts.
- In Chromium: 150 random picks with a trace and a reload, then 150 random actions; the shortcuts with modifiers, in How it works and in Earlier floors; and windows from 320 to 1,100 pixels wide.
- Outside the browser: Undo on 25 floors, 24 of which then ran out of a shape. No hole came, though README.md allows one. Tiles with coordinates up to 14,000 still cover their own middles.

The page wasn't tried on a real GPU or phone.
