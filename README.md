# Tiles That Never Repeat

This is a web page for growing a Penrose tiling, in which two diamonds cover a floor with a pattern that never repeats. Wherever the corner rules leave just one tile for an edge, that tile flies in. When none is forced, the open choices glow, and the one that you pick may set off thousands more. A choice can fit and still be wrong. The holes that it leads to are filled with gold, and you can trace them back to it.

It's written in Stet, and drawn by WebGPU.

## Grow a floor

    stet run

1. Open http://127.0.0.1:8080 in a browser that has WebGPU. On a first visit, the seed Flower grows, and pauses at Laid 300.
2. Pick Sun from the Seed list. It pauses at Laid 10, with glowing tiles around it.
3. Keep the pointer off the picture. Press N to aim at the first glowing tile, and L to lay it.

The panel then says "Your choice forced 39 tiles.", and shows these numbers:

| Laid | Choices | Holes | Thick left | Thin left |
|-|-|-|-|-|
| 50 | 1 | 0 | 17,679 | 10,928 |

You can also click a glowing tile to lay it. Drag to move the floor, scroll or pinch to zoom, and press `?` for the keys. Most single choices are safe, so the quick way to a hole is to press Hold growth and lay several tiles by hand. The seed Hidden flaw has a hole ready, and One tile lets you build a seed of your own. The Glaze list changes the colors. By choice shows what came after each choice, and Hidden lines shows Ammann's straight lines.

## What's proved, and what's only tested

It's proved that no two tiles overlap, that every shared edge has matching marks, that each tile comes from the stock, and that a tile is laid by itself only when no other fits. Most of the rules for choosing, taking back, stopping at a hole and finding the fatal choice are proved too. The proofs don't rule out a crash, or work that never ends.

It's only tested that the whole-number geometry agrees with the real thing, that a floor which is reopened grows the same again, and that the page saves, draws and says what it should. The page hasn't been tried on a real GPU.

    stet prove    # proves the claims
    stet test     # runs the tests, some of them in Chromium

[The rules](#the-rules) below say which is which, one by one.

## What must always hold

These rules outrank the others. Two floors are *the same* if they have the same tiles in the same order, with the same causes, choice numbers, holes and stock.

1. A floor that's reopened, shared or redone is the same floor.
2. No link or saved floor, however damaged or forged, lays a tile that wasn't in the seed, forced, or open to choose.
3. While the browser can save, Start over, a change of seed and a link never lose a floor that has a choice, until ten newer ones push it out.
4. After Undo from choice N, the floor grows to a pause with no hole.
5. Undo never takes back more than it must: with choice N kept, a hole would have come.
6. When growth stops for a hole, not one tile has been laid since that hole appeared, at any frame rate.
7. A floor with no hole is never stopped.
8. A reload never changes whether, or where, a floor stops for its first hole.
9. When growth stops for a hole and you haven't moved the view, you can see that hole.
10. A second click, with the pointer unmoved, never lands on a different control. The exception is a click in the Seed or Glaze list, since those are the browser's own.
11. One press of a key makes, redoes or takes back one choice at most.

Rules 2, 6 and 7 are proved, and rules 1, 8, 9 and 10 are only tested. The rest are proved in part, as the sections on keeping, the fatal choice and the keys say.

## The rules

### The floor

A corner is four whole numbers, which count steps in four directions. A tile *fits* if it overlaps no other, touches only those that it shares a corner with, and leaves each of its corners as part of one of the eight ways that Penrose tiles meet.

These are proved:

- Each side of a tile is exactly one step long, and the four close up.
- No two tiles overlap: a line in one of the five directions passes between them. Two tiles touch only if they have a corner in common.
- The tiles that meet at any point are part of one of the eight ways. So every shared edge has matching marks, since the table of those ways is checked for that when the page is built.
- The tiles on the floor and in the stock always add up to 17,711 thick and 10,946 thin. The floor accepts a tile just if it fits and is in stock.

These are only tested:

- Whole-number geometry agrees with the real thing. The proofs compare heights in which two Fibonacci numbers stand for the golden ratio, and a test covers every difference that coordinates can have.
- The eight ways are the right eight. They're compared with a tiling that's made by de Bruijn's pentagrid.

The page checks as it runs that a seed's tiles fit together, that no coordinate is beyond 100,000, and that a floor's numbers fit in a link's code.

### Growth

An edge is *open* if it has a tile on just one side. An open edge *forces* a tile if no other fits on it, of either shape or in any position, and a shape that has run out still counts as a rival. It's *dead* if none fits. Growth *gilds* a dead edge when it gets to it, which may be dozens of tiles after it died. That's when a hole appears.

These are proved:

- A step looks at the edge that has waited longest. It lays a tile just if that edge forces one that's in stock, and records that edge as its cause. It gilds the edge just if it's dead. A step that lays nothing leaves fewer edges waiting.
- When growth pauses, no edge forces a tile that's in stock, and the gilded edges are just the dead ones. That holds on any floor, even after taking back.
- The seed comes first. Each later tile is either a choice, or was forced on its recorded edge by the tiles before it. The choices are numbered in order.
- Time alone makes no new choice. It lays nothing while growth is held, unless a choice is being redone or a floor is opening.

These are only tested:

- Growth keeps the same pace, however long the floor has been open.
- Each dead edge is gilded only once, and those that meet are counted as one hole.

### Choosing, taking back and Redo

These are proved:

- The glowing tiles are just those that fit on an open edge, or none once either shape has run out. No other tile is ever laid as a choice, even from a link or a saved floor.
- They glow only when growth has paused or is held, and nothing is being taken back, redone or opened. Then they always glow by the next frame, and at once if you hold growth or lay a tile while it's held.
- Before they glow, growth goes on looking at edges until the next one would lay a tile, and may gild one.
- Picking a glowing tile lays it, and nothing else, as the next choice, and leaves nothing to redo. No other tile can be picked.
- Take back heads for the floor just before the latest choice. Lifting tiles returns them to the stock, and leaves the floor just as it was before the first of them was laid, down to the order of the edges that are waiting.
- Redo heads for the floor just after the earliest choice that's been taken back. It lifts tiles or lays forced ones to get there, even while growth is held.
- Take back and Redo each allow for earlier presses that haven't finished. They end any trace, and leave the hold as it was. But with Stop at first hole on, a first hole that follows a redone choice holds growth and starts a trace. For one that comes in the very frame that the redo ends in, that's only tested.
- On the way, a frame either lifts some of the newest tiles, or lays only forced tiles and the choices that are coming back, each at the count that it was made at. This ends only when the floor has the right number of tiles and choices, or is refused as one that couldn't have been made.
- No click on the picture, pick, aim or trace starts or ends taking back, redoing or opening, or holds growth or lets it go.

The compiler checks that only a handler of the picture, the panel or the keys can make a new choice, and only by a click, by picking what's aimed at or by a random pick. Only the panel and the keys can redo one.

These are only tested:

- Taking back, redoing and opening do end, and never refuse a real floor.
- Taking back and stopping leave no mark: the same seed and choices, each made at the same count of tiles, grow the same floor. Random games are compared with floors that were grown from their choices alone.
- Another floor leaves nothing to redo.

### Traces and the fatal choice

A trace of a hole or a tile keeps lit the tiles that led to it, and runs a thread back to each choice behind it. The *fatal choice* is the first after which the floor, left to grow with no further choices, has a hole or comes to one. It belongs to the floor, so it's the same whichever hole is traced, and it may not be among the choices that the trace names.

These are proved:

- A trace blames a tile only for what came after it, and lists just the choices that it has reached.
- Nothing can be traced during taking back, redoing or opening. Tracing by a key never changes the floor.
- If you keep the choice that Undo names, and no later one, forced tiles alone lead to a hole when they're laid in some order.
- If you undo that choice or an earlier one, forced tiles lead to no hole in any order. The exception is a floor that can run out of a shape without a hole, where only that one order is known to be safe.
- The search blames the seed only if forced tiles lead from it to a hole.
- The search changes no tile, hole or stock on the floor, and its answer is dropped when anything is taken back.

These are only tested:

- The tiles that a hole is traced to are enough to force that hole again on an empty floor. They may include choices that were harmless in themselves.
- The search comes to an end. Until both it and the trace have finished, the panel says that it's still looking.
- The trace of a hole then names the fatal choice, gives it a red pin on top of the others, and offers to undo it and all that came after it. Undo leaves the hold as it was. If the seed alone leads to a hole, the panel says so and offers no Undo.

### Stop at first hole

A floor *runs into* its first hole when that appears, even while growth is held or as you hold it. That leaves out a hole that comes back during taking back, redoing or opening, one within the count of tiles that a reloaded floor is told it had reached, and any hole before a floor from a link or Earlier floors has glowed.

These are proved:

- With the switch on, running into a first hole holds growth at that very tile, and traces that hole in place of any other trace.
- Growth never lets go by itself. It holds itself, or starts or ends a trace by itself, only for a first hole that has just appeared, with the switch on. So later holes don't stop the floor, until taking back has left it with none.
- A hole within a reloaded floor's count never holds growth or starts a trace as time passes. Time never changes that count, and making, taking back or redoing a choice clears it.
- Flipping the switch changes nothing else about the floor, so turning it on doesn't stop one that has a hole already.

These are only tested:

- The switch is off at first. This browser remembers it, its tabs share it, and a link doesn't hold it.
- The hold is an ordinary one, and the floor goes on from it to the same end.
- After a reload or on a later visit, a floor that had yet to meet a hole stops at its first, if the switch is on by then. One that had met a hole, and hasn't had it taken back, isn't stopped again, even if you hold it on the way. A tile that you lay before that hole is back makes a new floor, which is stopped. All this rests on working out the count, comparing a hole with it, storing it and passing it on, and none of those is proved.
- If two tabs have the same floor, a reload goes by how far that tab had grown it.
- A floor from a link or Earlier floors can be stopped once its tiles have glowed, or a choice has been taken back.

### Keeping

Start over, a change of seed and opening another floor each set aside the present floor, and any that another tab saved last. Earlier floors lists those.

These are proved:

- While a floor opens, no choice can be made, taken back or redone, and no tile is lifted. What would be saved stays as it was from frame to frame, unless the floor is refused.
- Earlier floors has ten at most, each with a choice, and none twice. A listed floor is dropped only when ten newer ones are listed.
- Moving on to another floor keeps both the one that's left and the one that was saved last, if they have a choice. The one that was saved last is listed first, with its hold and glaze, and the other comes next unless it's the same floor.

These are only tested:

- Each change is saved as it's made. The list tells one floor from another, is given the right floors, and is stored.
- A reload or a later visit brings back the floor, hold and glaze that were changed last, in any tab. One tab never changes the floor in another.
- A held floor comes back with just the tiles that it had. Any other grows on to the same pause, unless it has yet to be stopped at its first hole. Taking back and redoing count as finished. The view, traces and Redo aren't kept.
- While a floor opens, the panel says so. It reaches its last choice within five seconds, and a reload meanwhile loses nothing.
- The list has the floor that was set aside last at its top. Picking one opens it, with its hold and glaze, and takes it off the list. Opening the floor that's already open sets nothing aside.
- If the browser won't save, or what it saved can't be read, the panel says so and play goes on. A floor that can't be read gives way to a new Flower.

### Links

Copy link copies an address that holds a code for the floor, hold and glaze after its `#`, so no server sees them.

These are proved:

- A code reads back as the same seed, choices, hold and glaze, if its counts of tiles are in the range that the page accepts.
- A code has at most 15 characters for each choice, and 15 more. So a link for 100 choices keeps within 2,000 characters, with nearly 500 for the page's address.

These are only tested:

- That range takes in every real floor.
- If copying is refused, the page shows the address.
- A link opens once, so a reload brings back what has been played since. It stays in the address until its floor has opened. If that floor is left sooner, it's set aside too.
- A link that's cut short or garbled, or has a choice that couldn't have been made, is refused whole, and leaves the floor and the list as they were.

### Clicks

A tile is *large* while its side is drawn 20 pixels long or more. A tap counts as a click.

These are proved:

- A click on a large laid tile traces a tile that covers the spot, and never changes the floor, whether or not growth is held. Failing that, a click inside a large glowing tile lays one that covers the spot. Failing both, at that size, a click on gold traces a hole and lays nothing.
- At any zoom, a click lays a glowing tile or none. It lays the one that the pointer previews there, and none if there's no preview.
- A tile covers the spots that are among its corners, as those are placed in the picture, and no others. That leaves out a border of 0.002 of a side each way, tiles with a coordinate beyond 500, and spots more than 100,000 sides out.

These are only tested, most of them against a plain model:

- The page finds the right spot under a pixel, and knows where there's gold.
- Where several glowing tiles cover the spot, a click lays the one of those whose dot is nearest. Gold that two holes share belongs to the nearer.
- On bare ground, a near miss counts: first of a glowing tile's dot, and then of a hole.
- Below 20 pixels, a click goes to a dot that's near, or else to a hole that's near, and only then to the tile that it's on. A loupe shows the choice.

### Keys

It's proved that a shortcut's press makes one choice, starts one taking back or one redo, or flips the hold, at most, and that its repeats do none of those. That covers R, L, Z, Y and H.

These are only tested:

- Each button and key does its own job, and the shortcuts work whichever kind of control has the focus.
- Enter on a button of the panel does all that a click there does, once, however long it's held. That goes for Undo from choice N and Start over too.
- N, P, the arrows, `+` and `-` repeat. Separate presses of any key each count, however quick, though R and L lay nothing while no tile glows.
- At any zoom, the keys reach and lay every choice. They bring the one that they aim at into view, and keep to it however the view moves.
- Once Tab has reached the picture, the arrows move the floor, `+` and `-` zoom, and Enter traces what's under the crosshair. So keys alone can trace what a click can.

### The panel and the picture

All of these are only tested. The layout is tried in eleven windows from 320 by 568 up, with touch and with a mouse.

- The panel is above and below the floor in an upright window under 640 pixels wide, and otherwise at its left. Its size never depends on what it says. Words that don't fit scroll, and in a short window so does the whole panel.
- In any window, each control keeps its place until you scroll or resize. None takes the place of another, even one that has gone.
- Earlier floors and the dialogs lie over other controls. When one opens or closes under the pointer, further clicks there do nothing until you move the mouse, scroll or press a key. For a finger, that lasts a second.
- While the view follows the floor, a traced hole, its pins and their dots are clear of the panel within three seconds, in any window from 320 by 568 up, upright or sideways. No pin covers the hole, and nor does the loupe. A view that you've moved stays put, and See all brings them clear.
- With ten pins or fewer, no pin covers another or its dot, and none in the window is under the panel. That's tried at 1,100 by 700 and 390 by 750.
- The panel says that choices forced some tiles only if the first of them was made at a pause. Otherwise it says that the tiles came after them.
- The picture shows the tiles, marks, choices, gold, threads and loupe. It's drawn afresh for a new floor or trace, even one that has as many tiles as the last. The tests draw it on a software GPU.

## Limits

- With two tabs open, ordinary play in one replaces the floor that the other saved, which is lost if that tab is then closed or reloaded. Start over, a change of seed, a link and Earlier floors do set it aside. A stop at the first hole counts as play.
- A link doesn't say whether its floor had met a hole, and nor does Earlier floors. So a floor from either grows on to the same pause, even with Stop at first hole on.
- Earlier floors lists floors with the same seed and choices once, with the newer hold and glaze.
- While the Seed list has the focus, an arrow key, Home, End, S, O or a capital letter can change the seed.
- The letters' shortcuts need a Latin keyboard layout.
- The page doesn't hear a click in the Seed or Glaze list, so a second click there may land on what the list was covering.
- In a narrow, upright window, the loupe can be partly behind the counts. That's been seen at 320 by 568 and 390 by 664, after aiming by keys.
- Up to twelve of a trace's pins move apart, and a line joins each to its tile. Any more move only to clear the panel or the hole, and may hide each other.
- A full floor opens in two or three seconds, in Chromium with drawing switched off. A frame lays 1,000 tiles at most, so below six frames a second it takes more than five.
- Growth that runs out of a shape without a hole counts as having none. Which tiles come last then depends on their order, and the search tries one order. So if the floor runs out of a shape after Undo, a hole may still come among its last tiles.
- The search takes a second or two on a full floor. It takes longer if several choices each lead to the end of the stock, and can take minutes after dozens of tiles laid by hand on a large floor.

## The code

It's in site/src. Start with rules/floor.stet and rules/growth.stet, and then read play/world.stet.

| Where | What's there |
|-|-|
| rules/ | This has the tiling, in whole numbers. ancestry.stet finds what led to a tile, and search.stet finds the fatal choice. |
| play/world.stet | A `World` is a floor with time, a camera and a pointer. This file has its state and one frame. |
| play/world/ | Each of the world's jobs has a file: aiming, choosing, errands, first_hole, pacing and tracing. The `Offer` is the glowing tiles, and an `Errand` is a taking back, a redo or an opening. |
| The rest of play/ | These have the camera, the trace, its pins and the report that the panel gives. |
| keep/ | A `Keepsake` is a floor with its hold and glaze, and has a link's code. The `Shelf` has the latest floor and Earlier floors. stored.stet has all that a browser stores, and keeping.stet, beside the folder, reads and writes it. |
| paint/ | This has the glazes, the loupe and the shaders. |
| session.stet, session/ | These have the floor that a tab shows, with a file each for input, frames, saving and links. |
| app.stet | This is the page, along with panel.stet, commands.stet, copying.stet and second_click.stet. |

rules/ and play/ keep their lemmas in proofs/. The page's tests share the helpers in playing.tests, reading.tests and looking.tests, which play, read the panel and look at the picture. Other tests share play/helpers.tests and rules/growing.tests.

The page uses Stet's look, icons, dialog, menus, shortcuts and gestures, and the browser's own switch. It leaves out extra/zoomable, which is for a picture that has edges, and tooltips, since the buttons show their names wherever there's room. It also leaves out extra/undo, which keeps a whole copy for each step, toasts, since notices belong in the panel, and widgets/floating, which doesn't keep several labels apart.
