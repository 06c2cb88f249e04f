# Reviews

## 2027-01-09, at 97827da

One small bug, in the workshop. I found none in the rules of play.

### What I tried

All of it was on the released page in Chromium, with real key, mouse and touch input.

- The ticket's six cases, apart from case 5's missed save. Also a held Shift and arrow, and keys
  while How to play is open, while text is selected, and after the focused button is disabled.
- 6,750 random presses on 45 made-up links, against a model written for this review. The links had
  1 to 8 stencils, including twins, scattered ones and wide ones. The doors, the choice, the
  messages, the trace's counts, Undo, Redo and all 62 wins matched.
- All 24 puzzles: I worked out each picture and grade again, and won each by hints after pinning
  every stencil where it first lands.
- Cuts of a full wall, a checkerboard and the smallest drawings, into 2 and 8 stencils. Each was
  right, and took about 0.2 s. Odd titles came through their links.
- Back and Forward, two tabs, a second finger, full storage, a save cut short, a killed browser, and
  windows from 320 to 1920 px wide.

I didn't listen to the sound, or try another browser.

### Bugs

1. **In the workshop, Ctrl+Z after a stroke or a cut erases the title.**
   - Input: in a new browser, open /make, click Title and type "cat". Drag from locker 11 to locker
     20, so that the focus is on the easel, and press Ctrl+Z.
   - Right: the title is still "cat", whether or not the key undoes the stroke. Ctrl+Z is Undo on a
     puzzle, so a maker will try it here, and rule 9 says that Undo doesn't change the title.
   - Seen: the stroke stays, and the title is emptied and saved that way. The Undo and Redo buttons
     don't bring it back. Ctrl+Shift+Z does, but not once you've left the screen. Ctrl+Z just after
     Cut into stencils does the same, and the link then opens as "Untitled".

### For the owner to decide

1. **A killed browser loses a win,** as README.md's Limits allow. I won puzzle 1 without a hint,
   killed Chromium 3 s later, and opened it again: "0 of 24 solved".
2. **Two tabs that save at once lose one's change, even on different puzzles.** This is in Limits
   too. With Hint pressed at the same instant on puzzles 1 and 2, one puzzle's record was missing in
   6 of 6 tries. At 5, 20 and 100 ms apart none was, so a person is unlikely to meet it.
3. **A damaged save drops every mark, and nothing says so.** I won puzzle 1, made a move on puzzle 2,
   and cut the last 9 characters off `progress` in local storage. The yearbook said "0 of 24 solved",
   and the next move began a new save. The old text is kept as `progress.unread`, but the page never
   offers it. I only got such a save by editing it.
4. **In a short window, the line by the tools is out of sight.** At 1366 by 620, on puzzle 1 with the
   trace on, press R, Up and Shift+Left. The wall and the tools are in view, but "There's no room to
   slide that way." is just below the window, so the key seems dead until you scroll. What's said
   about pins and hints goes on the same line. It shows with the trace off.
5. **One outline hides another on the same side of a door, even beside the trace.** On puzzle 24 with
   the trace on, do Hint, P and N seven times. Much of Ada's and Cleo's outlines is then under the
   others'. The ticket only asks that the trace not cover them.

### What's called proved

In a copy, I made `save_hint` save no hint, and made Undo unable to take back a stroke. With both
slips, all 138 claims still proved. The committed code has neither, and tests cover both jobs.
README.md read as if they were proved, so the next commit corrects it.
