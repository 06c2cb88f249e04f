# Open, Shut, Open

Open, Shut, Open is a puzzle that you play in a browser, on a wall of a hundred lockers. A poster
beside the wall shows a picture, and a few students each have an oddly shaped stencil. A stencil
flips every door that it covers, so one opens a door, a second shuts it, and a third opens it again.
You win by laying all of the stencils so that the open doors match the poster. The students then
run past one at a time, and the picture appears.

There are 24 puzzles, and a workshop in which to make your own. The page is written in Stet, whose
pages are experimental, and it has only been tried in Chromium.

## Win your first puzzle

You need Stet, and Node 22.15 or later. Run this in the project's folder:

    stet run --watch

Open http://127.0.0.1:8080/puzzles/1. The poster shows an eye, every door is shut, and Ada, Ben and
Cleo each have a card with their stencil on it. The line under the wall says "3 stencils to lay · 36
doors to flip". Now press these keys, where Up, Down, Left and Right are the arrows.

1. Press **R, Up, Left, Left.** That turns Ada's stencil, lays it on the wall and moves it. A large
   oval of doors opens, and the line says "2 stencils to lay · 8 doors to flip".
2. Press **N, Up, Right, Down.** That chooses Ben's stencil and lays it on the middle of the oval,
   where it shuts the doors again. The line says "1 stencil to lay · 4 doors to flip".
3. Press **N, Up, Right, Right, Down, Down.** Cleo's square opens lockers 45, 46, 55 and 56 once
   more, and they're the eye's pupil.

The page says "Solved!" and "Without a hint", and the poster gets a gold star. Ada, Ben and Cleo run
past, and leave a white eye with a blue pupil. Next puzzle takes you on from there.

## How to play

The cards beside the wall are the tray. Drag a stencil from its card to lay it on the wall, and drag
it off the wall to take it off. Tap a stencil to choose it, and tap the chosen one to turn it. A dot
marks each door that's still wrong.

You can also play with the buttons under the wall, or with these keys.

| Key | What it does |
|-|-|
| N | It chooses the next stencil. |
| An arrow | It lays the chosen stencil, or moves it by one locker. |
| R | It turns the chosen stencil. |
| Backspace | It takes the chosen stencil off the wall. |
| P | It pins the chosen stencil, or unpins it. |
| Shift and an arrow | It slides the laid stencils together, and leaves any that are pinned. |
| Escape | It cancels a drag. |
| Ctrl+Z and Ctrl+Shift+Z | They undo and redo. |

When you're sure of a stencil, pin it, and it stays put. Then turn on "Trace what's left" to see the
trace, which is the outline that the other stencils must make. If you're stuck, Hint lays and pins
one stencil, or unpins one that's out of place. It costs you the gold star for that attempt.

**Puzzles** opens the yearbook, which lists the puzzles in four grades. The browser remembers your
marks and your unfinished walls.

**Make one** opens the workshop. Drag across the lockers there, which are the easel, to draw a
picture. Cut it into stencils, and you get a link that holds the whole puzzle, to send to a friend.
Undo and Redo go through your strokes and your cuts, and a cleared drawing can be brought back.

## What's proved and what's tested

The rules of the puzzle itself are proved, which means that they hold for every input and not just
for those that someone tried. A door is open exactly when an odd number of stencils cover it, no
stencil can hang over the wall's edge, and you win exactly when they're all laid and make the
picture. Every puzzle can be won from any position, and no move shifts a pinned stencil. A mark
never falls, a saved wall resumes as it was left, and a link gives back the stencils that were put
in it.

The page around those rules is only tested. That includes whether a key or a press reaches the right
rule, what's drawn and heard, saving in the browser, and sharing between tabs. It's also only tested
that hints lead to a win, and that the workshop finds a way to cut a drawing.
[The checks in detail](#the-checks-in-detail) says where each proof stops.

## The rules

### The wall

1. **Doors.** A door is open exactly when an odd number of stencils cover it, whatever their order.
2. **Stencils.** A stencil lies wholly on the wall, and one that's moved or turned over an edge is
   pushed back on. Stencils turn by quarters, and are never mirrored. A homemade stencil may be in
   several parts, which move as one.
3. **Winning.** Every stencil must be used. Any arrangement that makes the picture wins, whether or
   not it's the known solution, which is the one that the puzzle was made from.
4. **Difficulty** is the share of the stencils' outlines that cancels in the known solution: their
   total length, less the picture's outline, over that total. Sophomore starts at 30%, Junior at
   45% and Senior at 60%.

### Moves

5. **Drags.** A drag that begins on the wall can take a stencil off, but a press or a drag that
   begins on a card never does.
   - If a drag from a laid stencil's card misses the wall, the stencil is chosen and stays exactly
     as it lay, even if it was turned on the way. That's no step to undo.
   - A drag that's interrupted, or whose release the browser never reports, changes nothing.
   - A finger on a card or on the wall doesn't scroll the page, so swipe beside them.
6. **Pins and slides.** A pinned stencil stays exactly where it is until it's unpinned or the
   attempt is won. A slide takes every laid stencil that isn't pinned the same one locker.
   - Only a laid stencil can be pinned. Pins never change which doors are open or which
     arrangements win, and they're saved and shared with the attempt.
   - Pin, Unpin and a slide are each one move, and one step to undo. Like any move they end a drag,
     so Pin pins the stencil where the drag began.
   - N skips pinned stencils, unless all are pinned. Clear leaves them, and chooses the first
     unpinned one. A press on the wall passes through them. A pinned stencil's outline is only
     drawn while it's chosen.
   - A slide is the same whichever stencil is chosen, and the choice stays. No stencil turns, and
     none is laid or taken off. Pinned ones never block the others. With nothing laid, a slide does
     nothing and says nothing, and a drag goes on.
   - If a slide would take any stencil over the wall's edge, nothing moves, any drag ends, and a
     notice says that there's no room.
   - Trying to move a pinned stencil, turn it or take it off brings a notice that it's pinned. So
     does a press on the wall that's on the chosen, pinned stencil and finds nothing else to take.
     If every laid stencil is pinned, a slide counts as trying to move the chosen one, or the first
     if that one isn't laid.
   - Either notice stays until the next move or choice, and what was refused is no step.

### Help

7. **Hints.** If any pinned stencil isn't in a place of the known solution, Hint only unpins and
   chooses the first such one. Otherwise it lays the first stencil that's out of place, and pins
   it. Either is one step to undo.
   - Where stencils of one shape lie on one place, pinned ones have first claim to it, and then the
     earlier in the tray.
   - Hints alone win, in at most two for each stencil.
   - Nothing but Hint tells whether a stencil is in its known place.
8. **The trace** is the outline of the doors that would be wrong if only the pinned stencils were
   laid, including holes and the wall's edge. Its switch is off at first, and is remembered.
   - If the chosen stencil is unpinned and on the wall, its sides that lie on the trace light up
     and are counted. Both follow a drag.
   - While the trace is on, the stencils' outlines are wider, and run beside it so that their
     colors show. The doors' numbers move up to make room.
   - Neither the trace nor the pins show after a win.

### Attempts and marks

9. **Marks.** An attempt lasts until it's won. A win earns a gold star if the attempt had no hint,
   and a check otherwise. A mark never falls.
   - A hint costs the attempt's star even after Undo, Clear or a reload. Pins and the trace don't
     cost it.
   - A poster carries the best mark earned on its puzzle, clear of the picture. The line under
     "Solved!" is about that attempt alone.
   - A shared puzzle's wall and mark go by the code in its link, and not by its title.
10. **Tabs** that have the same puzzle open share one attempt. A move in one shows in the others,
    where it ends any drag and empties Undo, and a hint in any of them counts. A win gives the
    others a fresh wall. If a tab has missed a move, its next press only catches it up.

### The workshop

11. **The workshop's steps.** A stroke, Clear, Bring it back and a cut that changes the stencils
    are each one step to undo, and any new step empties Redo. The title and the slider aren't
    steps.
    - A stroke is saved as it's drawn. Only its button makes a cut, and a cut is offered only while
      it matches the drawing and the slider.
    - Undo and then Redo leave the same drawing and the same cut. Both are forgotten on leaving the
      workshop.
    - Undoing a cut leaves the drawing alone, and brings back the cut that it replaced, if any,
      even one that was made for an earlier drawing. A cut that comes back sets the slider to its
      number of stencils. Undoing or redoing a stroke or Clear leaves the slider alone.
    - The last drawing that was cleared is kept, even on leaving, with any cut that was offered
      with it. While the easel is blank, Bring it back takes Clear's place, and restores both.
      Undoing Clear doesn't change what's kept, and redoing it keeps that drawing again.
    - Only editing Title changes the title, so Undo and Redo never do. While the focus is in Title,
      Ctrl+Z and Ctrl+Shift+Z only edit its text. Anywhere else in the workshop, they do just what
      the Undo and Redo buttons do.
    - Tabs share one drawing, and a change in one empties the others' Undo and Redo. In a tab that
      has missed a change, a stroke adds to the newest drawing, and Clear, Bring it back, Undo,
      Redo and Cut only catch it up. So no control replaces a drawing or a cut that its tab hasn't
      shown.

### The page

12. **The game's name,** in the header, leads to the first unsolved puzzle, or to the last if
    they're all solved.
13. **Sound.** Moves and wins are heard while Sound is on, but Undo and Redo make no sound. No note
    plays while it's off, and turning it off cuts short any that have begun. The chime comes at the
    run's end. With reduced motion there's no run unless it's asked for, and the chime follows the
    winning move.
14. **Nothing shifts under a press.** A press never makes the wall or the cards shift under it, on
    a puzzle or in the workshop, in any window, scrolled or not. Room is kept for a notice, the
    trace's line and a cut's stencils, whether or not they're showing. A win still brings the wall
    into view, once the press has ended.

## Limits

The page uses the browser's plain storage, which can lose work in these ways.

- If two tabs save within a few milliseconds, one's change can be lost.
- A browser that's killed can lose its last minute of saves.
- A damaged save starts the yearbook afresh.
- Without storage, leaving the workshop loses the drawing.

There are also limits to the keys, and to what can be seen.

- The letter keys, N, R and P, need a Latin layout.
- One stencil's outline can hide another's.
- In a short window, the line by the tools can be out of sight.
- In a dark high-contrast theme, the chosen card's name is hard to read.

## The checks in detail

### What's proved

Each rule below is proved for every input, provided that its code finishes and doesn't crash. The
files are in site/src.

The proofs are about the rules, and not the page around them. So in every row, it's only tested that
a key or a press reaches the right rule and the right stencil, that the page shows the answer, and
that the browser saves it and reads it back.

| What's proved | What's only tested | File |
|-|-|-|
| A door is open exactly when an odd number of laid stencils cover it, in any order. | | wall, game |
| A stencil covers just the doors that it was cut from. Wherever it's put, all of it is on the wall, pushed back no further than it has to be, and its squares stay as far apart as they were cut. | | stencil |
| A turn of an unpinned stencil is a quarter clockwise, never mirrors, and leaves the stencil on or off the wall as it was. | That it turns about its middle. | stencil, game |
| Laying, turning, taking off or dropping a stencil changes no other, and no move adds, loses or reshapes one. | Where a drag lands. | game, grip |
| Dropping a stencil that was picked up by its card takes none off the wall. If it was laid and misses the wall, nothing changes. Any other drop of an unpinned stencil leaves it laid exactly when it's over the wall. | What counts as over the wall, that the stencil is chosen, and that a miss is no step. | grip |
| A game is won exactly when every stencil is laid and every door matches the known solution's. The wrong doors are just those that don't match. | That a drag only wins once it's let go. | game |
| Every game can be won, from any position. | | game |
| Only a laid stencil is pinned, and no move shifts, turns or takes off a pinned one. Pin and Unpin change nothing else. Pins never change which doors are open, or whether a game is won. | What Undo, Redo and catching up with another tab do to pins. | game |
| A slide moves every square of every laid, unpinned stencil by the same step, exactly when all of them would still be on the wall. Otherwise nothing moves. Other stencils stay as they are, and none is turned, laid, taken off or pinned. | That the step is one locker, what's said, and that one Undo puts it back. | game, stencil |
| Clear leaves the pinned stencils, and puts the rest back as they started. In choosing a stencil, N and Clear skip just the pinned ones, unless all are pinned. A press on a door takes one of the unpinned stencils that lie there, or none if there aren't any. | Which of several stencils a press takes. | game, grip |
| A hint either unpins a pinned stencil and moves nothing, or lays an unpinned one on a place of the known solution and pins it. It changes no other stencil. While any pinned stencil is on none of those places, a hint can only unpin. | That hints help: there's always one, it picks the stencil and the place that rule 7 says, it leaves a rightly pinned stencil alone, and two for each stencil win. | hints |
| The trace is exactly the outline of the doors that would be wrong with only the pinned stencils laid. It's the same for any two games with the same picture and pinned stencils. A stencil's sides, and those on the trace, are counted exactly when it's laid and unpinned, and both counts are right. | | tracing, edges |
| For the difficulty, every side of every door is counted once, and along each the stencils' outlines cancel two at a time. The percentage is the share that cancels, rounded down, and the grades start at exactly 30, 45 and 60%. | | edges, difficulty |
| In the run, each student has a turn, in order, and flips just their own doors, from left to right, on top of what the others left. The last leaves the picture. A new order has the same students and stencils. | Keeping time. | parade, victory |
| Only a win earns a mark, and a mark never falls. Once a hint is on a puzzle's record, it stays until a win. A win earns the star exactly when no hint is on record. | That Hint puts a hint on record, and on the right puzzle's. The proof only says that it calls `save_hint` first, and not what that does. | record, app |
| An unfinished wall is resumed from its record just as it was left, pins and all, and a won one starts afresh. A saved wall that was edited by hand can't put a stencil over an edge. | | record |
| A link's code gives back the stencils that were put in it, over the same doors. Links with different stencils have different ids, which walls and marks are saved under. | The title and the rest of the address. | links, puzzles |
| In the workshop, undoing a cut, Clear or Bring it back gives back the drawing and the cut from just before it. Undo and then Redo leave the same drawing and cut, and a cut that was offered still is. Neither changes the title. Undoing a cut leaves the drawing, and sets the slider to the earlier cut's number of stencils, if that's two or more. Otherwise the slider stays. | Undoing a stroke, the order of the steps, what counts as one, catching up with another tab, and that nothing else changes the title. | project |
| Clear keeps the drawing and the cut that was offered, and Undo leaves them kept. Bring it back is there exactly when something is kept and the easel is blank, and it restores both. | | project |
| Only one function, `strike`, sends notes to the speaker. | That it's silent while Sound is off. | app |

### What's checked as it runs

That a drawing's stencils make that drawing is checked on every cut, and again before the workshop
offers a saved one. That the cutter finds some is only tested.

### What's only tested

Tests check that each of the 24 puzzles makes the picture beside it in site/src/puzzles.txt, and has
an id of its own. They also check what the page draws and does: dragging, touch, keys, undo, saving,
the yearbook, the poster's mark, the line under "Solved!", the cards, the trace's lines, the game's
name, the workshop, fitting on small screens, and the example above.

- Rules 6 and 10 are tested by examples, and by random moves in two tabs.
- Rule 7, and rule 11's steps in one tab, are tested by examples, and at random against a plain
  model. Rule 11's keys are tested with the focus in Title, on the easel, the slider and the
  buttons, in the header, and nowhere.
- For rule 8, a test measures where the outlines run. Their colors were only checked by eye.
- Rule 13 is tested with a stand-in for the speaker, which hears each note. Other tests run the real
  one, but none can hear what comes out of it.
- For rule 14, tests measure the wall, the cards and the page in 16 windows, from 240 to 1920 px
  wide, as what's said and what's offered change. Others press on a scrolled page.

A test can't really lose a mouse's release or leave the window, so it fires the events that Chromium
sends then.

## Working on it

    stet test           # some of the tests need Chromium
    stet prove
    stet release        # writes site/dist, for a host that serves index.html at every address

The code is in site/src, and app.stet has the screen for each address. The proved rules are in the
files that the table above names.

- **A puzzle's screen** is play.stet. Its moves are in session.stet, which leaves the pointer to
  press.stet, and saving, Undo and other tabs to attempt.stet.
- **The workshop's screen** is workshop.stet, and its state is in workbench.stet.
- **Styles** are beside their views. Those that are shared are in site/style.css, and the room that
  rule 14 keeps is in site/room.css.
- **Page tests** share the helpers in player.tests, maker.tests and gestures.tests. A test of what
  fits in a window goes in windows.tests, and one of rule 14 goes in room.tests.

### Stet's parts

The page uses the look, icons, dialog, toasts and shortcuts, and extra/undo on a puzzle. The
workshop leaves extra/undo, which keeps whole values, since a step there sets only parts of the
project, and its way back isn't known until it's taken.

The page leaves extra/sortable, which reorders lists, since a stencil is dropped anywhere on a grid.
It leaves tabs, so that the whole yearbook shows at once, and tooltips, since the tools only lose
their words at a phone's width, where there's no pointer to rest on them. What's said about a pin or
a slide goes in a line by the tools, and not in a toast, which would pile up under a held key, cover
a phone's tray and outlast its reason.
