# Tiles That Never Repeat

A Penrose tiling that grows in the browser, written in Stet and drawn by WebGPU. Wherever the corner rules leave just one tile for an edge, that tile flies in. When none is forced, the open choices glow, and the one that you pick may set off thousands more. A choice can fit and still be wrong. The holes that it leads to are filled with gold.

- **Click a glowing tile** to lay it. Drag to move the floor, and scroll or pinch to zoom.
- **Hold growth** to lay several tiles by hand, or to build a seed of your own from One tile. Most single choices are safe, so this is the quick way to a contradiction. The seed Hidden flaw has one ready.
- **Stop at first hole** holds growth as soon as a hole appears, and traces it.
- **Click a hole, or any tile.** The tiles that led to it stay lit, and a thread runs back to each decision behind it.
- **Undo from the choice** that first made a hole certain, which the trace of any hole offers.
- **Take back** a choice, and all that came after it returns to the stock. **Redo** brings it back.
- **Come back later,** or **copy a link** to show someone. The ten floors before this one are under Earlier floors.
- **Change the glaze** to see what came after each choice, or Ammann's straight lines through the tiles.

Press `?` for the keys. Once Tab has reached the picture, the arrows move the floor, `+` and `-` zoom, and Enter traces what's under the crosshair.

    stet run      # serves it at http://127.0.0.1:8080
    stet prove    # proves the claims
    stet test     # runs the tests, some of them in Chromium

## The same floor

Two floors are *the same* if they have the same tiles in the same order, with the same causes, choice numbers, holes and stock. Taking back leaves no mark: the same seed and choices, each made at the same count of tiles, grow the same floor. So when growth is held, it goes on looking at edges until the next one would lay a tile, and may gild one.

These must always hold:

- A floor that's reopened, shared or redone is the same floor.
- No link or saved floor, however damaged or forged, lays a tile that wasn't in the seed, forced, or open to choose.
- While the browser can save, Start over, a change of seed and a link never lose a floor that has a choice, until ten newer ones push it out.

## Keeping

- A reload or a later visit brings back the floor, hold and glaze that were changed last, in any tab. One tab never changes the floor in another. A held floor has just the tiles that it had, and any other grows on to the same pause, unless it has yet to be stopped at its first hole. Taking back and redoing count as finished. The view, traces and Redo aren't kept.
- While a floor opens, the panel says so, and no choice can be made or taken back. It reaches its last choice within five seconds, and a reload meanwhile loses nothing.
- Start over, a change of seed and opening another floor each set the present one aside, if it has a choice. Earlier floors lists the last ten, newest first and none twice. Picking one opens it, with its hold and glaze, and takes it off the list.
- Each of those also sets aside a floor that another tab saved last. Of two floors that are set aside together, the one that was changed last is the newer. Otherwise it's the one that was set aside last. Opening the floor that's already open sets nothing aside.
- If the browser won't save, or what it saved can't be read, the panel says so and play goes on. A floor that can't be read gives way to a new Flower.

## Links

- Copy link copies an address that holds the floor, hold and glaze after its `#`, so no server sees them. If copying is refused, the page shows the address. For 100 choices it has 2,000 characters at most.
- A link opens once, so a reload brings back what has been played since. It stays in the address until its floor has opened. If that floor is left sooner, it's set aside too.
- A link that's cut short or garbled, or has a choice that couldn't have been made, is refused whole, and leaves the floor and the list as they were.

## Redo

Redo, or Y, brings back the earliest choice that's been taken back. First it lifts or lays forced tiles, even while growth is held, until the floor is as it was just before that choice. It ends any trace, and leaves the hold as it was. But with Stop at first hole on, a first hole that follows the redone choice holds growth and starts a trace. A new choice, or another floor, leaves nothing to redo.

## Undo from a choice

The *fatal choice* is the first after which the floor, left to grow with no further choices, has a hole or comes to one. It belongs to the floor, so it's the same whichever hole is traced, and it may not be among the choices that the trace names.

The trace of a hole names it, gives it a red pin on top of the others, and offers to undo it and all that came after it. That leaves the hold as it was. If the seed alone leads to a hole, the panel says so and offers no Undo. Until both the trace and the search have finished, the panel says that it's still looking.

These must always hold:

- After Undo from choice N, the floor grows to a pause with no hole.
- Undo never takes back more than it must: with choice N kept, a hole would have come.

## Stop at first hole

The switch is off at first. This browser remembers it, its tabs share it, and a link doesn't hold it. While it's on:

- Running into a floor's first hole holds growth, as Hold growth would at that very tile, and traces that hole in place of any other trace. If growth is held already, or it's holding growth that gilds the edge, the hole is traced all the same.
- The hold is an ordinary one. Later holes don't stop the floor, until taking back has left it with none.
- A hole that comes back on the way to a choice, as that's redone or a floor opens, isn't run into, so it holds and traces nothing. One that follows a redone choice is.
- After a reload or on a later visit, a floor that had yet to meet a hole stops at its first, if the switch is on by then. One that had met a hole, and hasn't had it taken back, isn't stopped again, even if you hold it on the way. A tile that you lay before that hole is back makes a new floor, which is.
- If two tabs have the same floor, a reload goes by how far that tab had grown it.
- A floor from a link or from Earlier floors isn't stopped until its tiles have glowed, or a choice has been taken back.

Flipping the switch never holds growth or lets it go, and starts or ends no trace. Turning it on doesn't stop a floor that has a hole already.

These must always hold:

- When growth stops for a hole, not one tile has been laid since that hole appeared, at any frame rate.
- A floor with no hole is never stopped.
- A reload never changes whether, or where, a floor stops for its first hole.

## The panel

In any window, each control keeps its place whatever the panel says, until you scroll or resize. None takes the place of another, even one that has gone. Words that don't fit scroll, and in a short window so does the whole panel.

Earlier floors and the dialogs lie over other controls. When one opens or closes under the pointer, further clicks there do nothing until you move the mouse, scroll or press a key. For a finger, that lasts a second.

The panel is above and below the floor in an upright window under 640 pixels wide, and otherwise at its left. Its size never depends on what it says.

While the view follows the floor, a traced hole, its pins and their dots are clear of the panel within three seconds. That goes for any window from 320 by 568 up, upright or sideways, with touch or a mouse. No pin covers the hole, and nor does the loupe. A view that you've moved stays put, and See all brings them clear.

These must always hold:

- A second click, with the pointer unmoved, never lands on a different control. The exception is a click in the Seed or Glaze list, since those are the browser's own.
- When growth stops for a hole and you haven't moved the view, you can see that hole.

## Held keys

Z, Y, R, L and H act once for each press, however long they're held, and so does Enter on a button of the panel. N, P, the arrows, `+` and `-` repeat. Separate presses each count, however quick, though R and L lay nothing while no tile glows.

One press of a key must make, redo or take back one choice at most. Enter on Undo from choice N or on Start over does all that a click there does, once.

## Limits

- With two tabs open, ordinary play in one replaces the floor that the other saved, which is lost if that tab is then closed or reloaded. Start over, a change of seed, a link and Earlier floors do set it aside. A stop at the first hole counts as play.
- A link doesn't say whether its floor had met a hole, and nor does Earlier floors. So a floor from either grows on to the same pause, even with Stop at first hole on.
- Earlier floors lists floors with the same seed and choices once, with the newer hold and glaze.
- While the Seed list has the focus, an arrow key, Home, End, S, O or a capital letter can change the seed.
- The letters' shortcuts need a Latin keyboard layout.
- The Seed and Glaze lists are the browser's own, and the page doesn't hear a click in one. So a second click there may land on what the list was covering.
- In a narrow, upright window, the loupe can be partly behind the counts. That's been seen at 320 by 568 and 390 by 664, after aiming by keys.
- Up to twelve of a trace's pins move apart, and a line joins each to its tile. Any more move only to clear the panel or the hole, and may hide each other.
- A full floor opens in two or three seconds, in Chromium with drawing switched off. A frame lays 1,000 tiles at most, so below six frames a second it takes more than five.
- Growth that runs out of a shape without a hole counts as having none. Which tiles come last then depends on their order, and the search tries one order. So if the floor runs out of a shape after Undo, a hole may still come among its last tiles.
- The search takes a second or two on a full floor. It takes longer if several choices each lead to the end of the stock, and can take minutes after dozens of tiles laid by hand on a large floor.

## Clicks

While a tile's side is drawn 20 pixels long or more, a click or tap acts on what it's on:

- On a laid tile, it traces that tile and lays nothing, whether or not growth is held.
- Inside a glowing tile, it lays that tile. Where several cover the spot, it lays the one of those whose dot is nearest.
- On gold that no glowing tile covers, it traces that hole and lays nothing. Gold that two holes share belongs to the nearer.
- On bare ground, a near miss counts: first of a glowing tile's dot, and then of a hole.

Smaller tiles are hard to hit. So below 20 pixels, a click goes to a dot that's near, or else to a hole that's near, and only then to the tile that it's on. A loupe shows the choice.

At any zoom, the pointer previews a tile just when a click there would lay it, and the keys reach and lay every choice. They bring the one that they aim at into view, and keep to it however the view moves. Nothing can be traced while a choice is being taken back or redone, or a floor is opening.

## The rules

A corner is four whole numbers, which count steps in four directions. A tile *fits* if it overlaps no other, touches only those that it shares a corner with, and leaves each of its corners as part of one of the eight ways that Penrose tiles meet.

An edge is *open* if it has a tile on just one side. An open edge *forces* a tile if no other fits on it, of either shape or in any position, and a shape that has run out still counts as a rival. It's *dead* if none fits. Growth looks at the open edges in turn, and *gilds* a dead one when it gets to it, which may be dozens of tiles after it died. That's when a hole appears.

The rules under the next seven headings are proved, except where they say otherwise. The proofs don't rule out a crash, or work that never ends.

**The floor**

- Each side of a tile is exactly one step long, and the four close up.
- No two tiles overlap: a line in one of the five directions passes between them. Two tiles touch only if they have a corner in common.
- The tiles that meet at any point are part of one of the eight ways.
- Every shared edge has matching marks. This follows from the corner rules, whose table is checked for matching marks when the page is built.
- The tiles on the floor and in the stock always add up to 17,711 thick and 10,946 thin. The floor accepts a tile just if it fits and is in stock.

**Growth**

- A step looks at the edge that has waited longest. It lays a tile just if that edge forces one that's in stock, and records that edge as its cause. It gilds the edge just if it's dead. A step that lays nothing leaves fewer edges waiting.
- When growth pauses, no edge forces a tile that's in stock, and the gilded edges are just the dead ones. That holds on any floor, even after taking back.
- The seed comes first. Each later tile is either a choice, or was forced on its recorded edge by the tiles before it. The decisions are just the chosen tiles, numbered in order.
- Time alone makes no new choice. It lays nothing while growth is held, unless a choice is being redone or a floor is opening.

**Choosing, taking back and tracing**

- The glowing tiles are just those that fit on an open edge, or none once either shape has run out.
- They glow only when growth has paused or is held, and nothing is being taken back, redone or opened. Then they always glow by the next frame, and at once if you hold growth or lay a tile while it's held.
- Picking a glowing tile lays it, and nothing else, as the next choice, and leaves nothing to redo. No other tile can be picked.
- Take back heads for the floor just before the latest choice. Redo ends any trace, and heads for the floor just after the earliest choice that's been taken back. Each allows for earlier presses that haven't finished, and neither changes the hold.
- On the way, a frame either lifts some of the newest tiles, or lays only forced tiles and the choices that are coming back, each at the count that it was made at. This ends only when the floor has the right number of tiles and choices, or is refused as one that couldn't have been made. That it does end, and never refuses a real floor, is only tested.
- Lifting tiles leaves the floor just as it was before the first of them was laid: its tiles, causes, decisions, holes and stock, and the order of the edges that are waiting.
- Whenever tiles glow, growth has gone as far as it can without laying another tile.
- No click on the picture, pick, aim or trace starts or stops taking back, redoing or opening, or holds growth or lets it go. Tracing by a key never changes the floor.
- A trace blames a tile only for what came after it, and lists just the choices that it has reached.
- A shortcut's press makes one choice, starts one taking back or one redo, or flips the hold, at most. Its repeats do none of those.

**Stopping at the first hole**

- With the switch on, when a floor's first hole appears, growth is held and that hole is traced before another tile is laid, at any frame rate. This leaves out a hole that comes during taking back, redoing or opening, one within the count of tiles that a reloaded floor is told it had reached, and any hole before a floor from a link or Earlier floors has glowed.
- Growth never lets go by itself. It holds itself only for a first hole that has just appeared, with the switch on, and never during taking back, redoing or opening.
- No trace starts or ends by itself, except that with the switch on, a first hole that has just appeared is traced in place of any other trace.
- A hole within that count never holds growth or starts a trace as time passes. Time never changes the count, and making, taking back or redoing a choice clears it.
- Setting the switch changes nothing else about the floor.

That a reload never changes a stop is only tested. It rests on working out that count, comparing a hole with it, storing it and the switch, and passing them on to each floor. It's also only tested that a link's floor can be stopped once it has glowed.

**Keeping and links**

- A choice is laid just if it fits on an open edge and neither shape has run out, wherever it came from. Every other tile that an opening floor lays is forced.
- While a floor opens, no choice can be made, taken back or redone, and no tile is lifted. What would be saved stays as it was from frame to frame, unless the floor is refused.
- A link's code reads back as the same seed, choices, hold and glaze, if its counts of tiles are in the range that the page accepts. That this range takes in every real floor is only tested.
- A code has at most 15 characters for each choice, and 15 more.
- Earlier floors has ten at most, each with a choice, and none twice.
- Moving on to another floor keeps both the one that's left and the one that was saved last, if they have a choice. The one that was saved last is listed first, with its hold and glaze, and the other comes next unless it's the same floor. A listed floor is dropped only when ten newer ones are listed. Saving each change as it's made, telling one floor from another, giving the list the right floors and storing it are only tested.

**The fatal choice**

- If you keep the choice that Undo names, and no later one, forced tiles alone lead to a hole when they're laid in some order.
- If you undo that choice or an earlier one, forced tiles lead to no hole in any order. The exception is a floor that can run out of a shape without a hole, where only that one order is known to be safe.
- The search blames the seed only if forced tiles lead from it to a hole.
- Looking changes no tile, hole or stock on the floor, and an answer is dropped when anything is taken back.

**Clicks**

- At 20 pixels or more, a click on a laid tile never changes the floor, and traces a tile that covers the spot. Failing that, a click inside a glowing tile lays one that covers the spot. Failing both, a click on gold lays nothing and traces a hole. Nothing is traced during taking back, redoing or opening.
- At any zoom, a click lays a glowing tile or none. It lays the one that the pointer previews there, and none if there's no preview.
- A tile covers the spots that are among its corners, as those are placed in the picture, and no others. That leaves out a border of 0.002 of a side each way, tiles with a coordinate beyond 500, and spots more than 100,000 sides out.

The compiler checks that only a handler of the picture, the panel or the keys can make a new choice, and only by a click, by picking what's aimed at or by a random pick. Only the panel and the keys can redo one.

These are checked as the page runs: that a seed's tiles fit together, that no coordinate is beyond 100,000, and that a floor's numbers fit in its code.

These are only tested:

- Whole-number geometry agrees with the real thing. The proofs above compare heights in which two Fibonacci numbers stand for the golden ratio, and a test covers every difference that coordinates can have.
- The eight ways are the right eight. They're compared with a tiling that's made by de Bruijn's pentagrid.
- A floor that's reopened, shared or redone grows into the same floor, and a real one is never refused. Random games are compared with floors that were grown from their choices alone.
- A code that's cut short or garbled is refused. When the page saves, what it does with a link, its tabs and its notices are tested in Chromium.
- A floor that's stopped at its first hole is the one that its choices grow, and goes on to the same end. Random games are compared with plain growth, and with themselves after a reload at any moment. Which reloads and links stop, the switch's keys and its place on a phone are tested in Chromium.
- With ten pins or fewer, no pin covers another or its dot, and none in the window is under the panel. That's tried at 1,100 by 700 and 390 by 750.
- Each control keeps a place of its own, in eleven windows from 320 by 568 up, with touch and with a mouse. A second click does nothing after Undo, Done, a pick from Earlier floors or a dialog.
- A traced hole, its pins and their dots come into the part of the window that the camera counts on, for random floors and windows. Chromium shows that the panel keeps out of that part, in those eleven windows.
- Steps of growth are taken as time passes, at the same pace however long the floor has been open.
- Each dead edge is gilded only once, and those that meet are counted as one hole. That's tried on floors that pause with holes, and on full ones.
- The tiles that a hole is traced to are enough to force that hole again on an empty floor. They may include choices that were harmless in themselves.
- The search for the fatal choice comes to an end, and the panel's words, button and pin follow its answer. It's compared with floors that were left to grow after each choice.
- The rest of the rules for clicks: which spot is under a pixel, where there's gold, which dot or hole is nearest, and what counts as a near miss. All but the first are compared with a plain model.
- Each button and key does its own job, and the shortcuts work whichever kind of control has the focus. Enter acts once on a button, and the keys that should repeat do. Keys alone can trace what a click can.
- The panel says that choices forced some tiles only if the first of them was made at a pause. Otherwise it says that the tiles came after them.
- All that's drawn and said. Page tests look in the picture for tiles, marks, choices, gold, threads and the loupe, and read the panel. They see that it's drawn afresh when a new floor or trace has as many tiles as the last. They use a software GPU, and the page hasn't been tried on a real one.

## The code

It's in site/src. Start with rules/floor.stet and rules/growth.stet.

- rules/ has the tiling and its proofs, in whole numbers. Its search.stet finds the fatal choice.
- play/ adds time, the camera and the pointer, and works out what the panel says.
- Each of those keeps its lemmas in proofs/.
- keep/ has the code that a link holds, and the list of earlier floors.
- paint/ has the shaders.
- app.stet, panel.stet, commands.stet, session.stet, keeping.stet, copying.stet and second_click.stet are the page.

The page uses Stet's look, icons, dialog, menus, shortcuts and gestures, and the browser's own switch. It leaves out extra/zoomable, which is for a picture that has edges, and tooltips, since the buttons show their names wherever there's room. It also leaves out extra/undo, which keeps a whole copy for each step, toasts, since notices belong in the panel, and widgets/floating, which doesn't keep several labels apart.
