# Reviews

## 2027-01-09, at 97827da

One small bug, in the workshop. I found none in the rules of play.

### What I tried

All of it was on the released page in Chromium, with real key, mouse and touch input.

- The ticket's six cases, apart from case 5's missed save. Also a held Shift and arrow, and keys
  while How to play is open, while text is selected, and after the focused button is disabled.
- 6,750 random presses on 45 made-up links, against a model written for this review. The links had
  1 to 8 stencils, including twins, scattered ones and wide ones. The doors, the choice, the
  messages, the trace's counts, Undo, Redo and all 62 wins matched.
- All 24 puzzles: I worked out each picture and grade again, and won each by hints after pinning
  every stencil where it first lands.
- Cuts of a full wall, a checkerboard and the smallest drawings, into 2 and 8 stencils. Each was
  right, and took about 0.2 s. Odd titles came through their links.
- Back and Forward, two tabs, a second finger, full storage, a save cut short, a killed browser, and
  windows from 320 to 1920 px wide.

I didn't listen to the sound, or try another browser.

### Bugs

1. **In the workshop, Ctrl+Z after a stroke or a cut erases the title.**
   - Input: in a new browser, open /make, click Title and type "cat". Drag from locker 11 to locker
     20, so that the focus is on the easel, and press Ctrl+Z.
   - Right: the title is still "cat", whether or not the key undoes the stroke. Ctrl+Z is Undo on a
     puzzle, so a maker will try it here, and rule 9 says that Undo doesn't change the title.
   - Seen: the stroke stays, and the title is emptied and saved that way. The Undo and Redo buttons
     don't bring it back. Ctrl+Shift+Z does, but not once you've left the screen. Ctrl+Z just after
     Cut into stencils does the same, and the link then opens as "Untitled".

### For the owner to decide

1. **A killed browser loses a win,** as README.md's Limits allow. I won puzzle 1 without a hint,
   killed Chromium 3 s later, and opened it again: "0 of 24 solved".
2. **Two tabs that save at once lose one's change, even on different puzzles.** This is in Limits
   too. With Hint pressed at the same instant on puzzles 1 and 2, one puzzle's record was missing in
   6 of 6 tries. At 5, 20 and 100 ms apart none was, so a person is unlikely to meet it.
3. **A damaged save drops every mark, and nothing says so.** I won puzzle 1, made a move on puzzle 2,
   and cut the last 9 characters off `progress` in local storage. The yearbook said "0 of 24 solved",
   and the next move began a new save. The old text is kept as `progress.unread`, but the page never
   offers it. I only got such a save by editing it.
4. **In a short window, the line by the tools is out of sight.** At 1366 by 620, on puzzle 1 with the
   trace on, press R, Up and Shift+Left. The wall and the tools are in view, but "There's no room to
   slide that way." is just below the window, so the key seems dead until you scroll. What's said
   about pins and hints goes on the same line. It shows with the trace off.
5. **One outline hides another on the same side of a door, even beside the trace.** On puzzle 24 with
   the trace on, do Hint, P and N seven times. Much of Ada's and Cleo's outlines is then under the
   others'. The ticket only asks that the trace not cover them.

### What's called proved

In a copy, I made `save_hint` save no hint, and made Undo unable to take back a stroke. With both
slips, all 138 claims still proved. The committed code has neither, and tests cover both jobs.
README.md read as if they were proved, so the next commit corrects it.

## 2027-01-09, second review, at 2957b4e

Two bugs. In both, the wall moves while it's being pressed, and one Undo mends the result. I found
no lost save, and no wrong win or mark.

### What I tried

I looked where the first review didn't, on the released page in Chromium. Phones and tablets were
emulated, and input was real key, mouse and touch events.

- Presses that change the page under the pointer, in windows from 390 to 1920 px wide, scrolled and
  not. Both bugs came from this. A tap that wins doesn't also press the button that takes its place.
- The run on puzzles 4 and 24, in two orders each. I recorded 2,517 frames, and each one with
  a student running matched a model of my own. I also won puzzles 5, 17 and 24 by drags alone,
  turning the stencils on the way.
- The sound, measured at the page's output. Moves and the chime sound, Undo is silent, and so is
  Sound off. A chime that's cut short doesn't come back.
- 25 odd addresses, a copied link opened as a new visitor, and a title typed by an input method.
- Back from another site after a second tab had played, going offline, blocked storage, Tab, other
  keyboard layouts, dark mode, high contrast and reduced motion.

I didn't try another browser, a real phone or a screen reader.

### Bugs

1. **After a cut, the workshop's next stroke can flip the wrong doors.**
   - Input: on a phone of 390 by 844, open /make, drag from locker 21 to locker 30, and tap Cut into
     stencils. Scroll to the bottom, since Play it is out of view. The whole wall still shows. Drag
     straight from locker 82 to locker 88.
   - Right: 82 to 88 open, since those are the doors that the stroke was drawn across. They do if
     the page wasn't scrolled.
   - Seen: the wall jumps 155 px down as the finger lands. Doors 43 to 48, 53, 62, 63, 72 and 82
     open, and 83 to 88 stay shut. It happened in 3 of 3 tries.
   - It needs no scrolling on other screens. The same drawing, cut and stroke open just 82 and 92 on
     a tablet of 820 by 1100, and 82 and 93 to 98 with a mouse at 960 by 900. At 1366 by 620, with
     21 to 50 cut into 8 stencils, a click on 65 that slips by 1 px opens 75 too.
2. **In a short window, a click on a card can take its stencil off the wall.**
   - Input: at 1366 by 620, open puzzle 1, turn the trace on, and press Up, N, Up, P and Left. Scroll
     to the bottom to read "Ben's stencil is pinned." Click Ada's card, and let the mouse slip by
     1 px while its button is down.
   - Right: Ada's stencil is chosen, and stays where it is. README.md says that a tap chooses a
     stencil, and the same click does just that at 1366 by 657.
   - Seen: the page jumps 14 px at the press, and her stencil is taken off the wall. Puzzles 7 and 24
     do the same, and so does 1280 by 600. With no slip at all, it's only chosen.

### For the owner to decide

1. **On a phone, a swipe that starts on a laid stencil's card takes it off.** At 390 by 664, on puzzle
   24, the cards fill the foot of the screen, and the switches and How to play are below them. Lay
   Ada's stencil, and swipe 40 px up from her card to scroll. The page stays, and her stencil comes
   off the wall. It counts as a drag that missed the wall, and Undo puts it back.
2. **With storage blocked, Play it loses the drawing.** Block sites' data in Chromium, draw, cut,
   press Play it, and go Back. The easel is blank. Puzzles' marks do last from screen to screen, and
   a move there says "Your changes couldn't be saved on this device."
3. **N, R and P do nothing on a Russian keyboard layout,** though Ctrl+Z works. Tab isn't a way round
   for Pin, since it chooses each card that it passes, and so reaches the tools with the last chosen.
4. **With reduced motion, a win sounds like any other move.** The run is left out on purpose, and its
   chime goes with it. Rule 14 says that wins are heard, and README.md doesn't mention this case.
5. **In a dark high-contrast theme, the chosen card's name is black on dark gray.** The rest of the
   puzzle's screen is plain to see.
