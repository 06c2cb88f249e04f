# Open, Shut, Open

A puzzle on a wall of a hundred lockers. Each student has a stencil, and flips every door under it.
Lay all of the stencils so that the open doors match the poster, and then watch the students run
past one at a time as the picture appears.

- Drag a stencil on or off the wall. Tap one to choose it, and tap the chosen one to turn it.
- By keyboard, N chooses the next stencil, the arrows lay and move it, R turns it, Backspace takes
  it off, and Ctrl+Z undoes.
- A dot marks each door that's still wrong. A hint lays one stencil, and costs that attempt's star.
- **Puzzles** has 24, in four grades. The browser remembers your marks and unfinished walls.
- **Make one** cuts your own drawing into stencils, and gives you a link that holds the puzzle.

It's written in Stet, whose pages are experimental. It has only been tried in Chromium.

    stet run --watch    # serves the page, and needs Node 22.15 or later
    stet test           # some of the tests need Chromium
    stet prove
    stet release        # writes site/dist, for a host that serves index.html at every address

## The rules

1. A door is open exactly when an odd number of stencils cover it, whatever their order.
2. Every stencil must be used, and lie wholly on the wall. One that's moved or turned over an edge
   is pushed back on. Stencils turn by quarters, and are never mirrored.
3. Any arrangement that makes the picture wins, whether or not it's the known one.
4. Difficulty is the share of the stencils' outlines that cancels in the known solution: their
   total length, less the picture's outline, over that total. Sophomore starts at 30%, Junior at
   45% and Senior at 60%. The brief gives no measure, so this one is a choice.
5. An attempt lasts until it's won, and a hint costs its star, even after Undo, Clear or a reload.
   A mark never falls. A shared puzzle's wall and mark go by the stencils in its link, not its title.
6. Tabs that have the same puzzle open share one attempt, which the brief leaves open. A move in one
   shows in the others, where it ends any drag and empties Undo, and a hint in any of them counts. A
   win gives the others a fresh wall. If a tab has missed a move, its next press only catches it up.

## What's proved

The rules are in site/src, in files that have no vars or views.

| For every input | File |
|-|-|
| A door is open exactly when an odd number of laid stencils cover it, in any order. | wall, game |
| Every square of a stencil is on the wall, and its squares stay as far apart as they were cut. | stencil |
| A move changes one stencil at most, and never adds, loses or reshapes one. | game |
| A game is won exactly when every stencil is laid and every door matches the known solution's. | game |
| Every game can be won, from any position. | game |
| Two outlines along the same edge cancel, and a grade follows exactly from the share that has cancelled. Measuring that share is only tested. | difficulty |
| In the run, each student leaves the doors as the next finds them, and the last leaves the picture. | parade |
| Only a win earns a mark, a mark never falls, and a win with a hint earns no star. Remembering that a hint was taken is only tested. | record |

That a drawing's stencils make that drawing is checked on every cut. That the cutter finds some is
only tested. It prefers stencils that are in one part, but a scattered drawing can get some that
aren't.

## What's only tested

That turns go clockwise and never mirror, that hints lead to a win, that links read back, and that
each of the 24 puzzles makes the picture beside it in site/src/puzzles.txt. So is all that the page
draws and does: dragging, touch, keys, undo, saving, the workshop, and fitting on small screens.

The sounds are neither proved nor tested, apart from the state of their switch.

## Stet's parts

The page uses the look, icons, dialog, toasts, shortcuts and extra/undo. It leaves extra/sortable,
which reorders lists, since a stencil is dropped anywhere on a grid. It leaves tabs, so that the
whole yearbook shows at once, and tooltips, since the tools only lose their words at a phone's
width, where there's no pointer to rest on them.
