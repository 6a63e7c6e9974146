# Reviews

## 2027-01-09, at de46671

**No bug was found.**

### What was tried

All of it was on the built page, in Chromium, with a mouse, the keyboard and an emulated touch screen.

- **Answers.** 294 rounds from random links and their other goes, with up to eight pieces and eight moves, twins and both sheets, against a model that was written apart from the code. They agreed on every headline, badge, ghost, start of another go and copied link, and on 45 links that were refused as unfair.
- **Deals and the record.** 100 deals of each mosaic all kept the rules. All eight were won, with and without a second look, and once with a reload while the paper came off. Another go earned nothing.
- **Saved work.** Two tabs on one design, a frozen tab, the browser's Back button, and storage that was blocked, full or garbled.
- **Doing it twice, or at the wrong time.** Double clicks and taps, a held Enter, shortcuts behind the help, the help during a drag or a move, and 7,000 random presses. Nothing panicked.
- **Links** that were empty, cut short, badly escaped, off the sheet or 30,000 letters long.
- **Looks.** The largest link on a desktop and on a phone held both ways. A small one with reduced motion, and with forced colors.
- **The page's claims,** in a scratch copy. The prover caught four planted faults: dealing after **Keep playing**, recording a puzzle that wasn't dealt, keeping a round's markers as a design, and wiping the record from another handler. It passed two others: a new handler that deals without going through `game.deal`, and so never asks, and a choice of pace that also wipes the record. The page does neither, and README.md now says that those aren't proved.

### For the owner to decide

None of these breaks a rule, but each could trouble a player.

1. **One press of Clear the board loses a kept design for good,** in every open tab. It doesn't ask, and there's no undo.
2. **A link that's cut off after a whole move can open as a different puzzle, with no warning.** `?sheet=teapot.fish-A2-right~bird-B4-up.flip-whole-left_right~turn-whole-clockwise`, cut before its last `~`, opens with one move. Two friends would then have different solutions.
3. **A fair link with nine moves is refused with "That link isn’t a fair puzzle".** The limit is eight pieces and eight moves, and the page doesn't name it. Only a link that's written by hand can be over it.
4. **Another go can start before the badge, and the page doesn't say why.** Open `?sheet=whale.fish-A3-down~fish-B2-left.turn-top_left-clockwise~turn-whole-clockwise`, and mark the fish on A3 pointing down and on A2 pointing up. The review says "Leaving out move 2", and the button says "Try again from move 1", since the twins lie symmetrically after move 1.
5. **A design can be called "Accepted" and then not be playable.** A lone fish on A1 of The Mountain is accepted, and **Use this design** then says that no moves were found. The design is kept.

## 2027-01-09, a second review, at 0c09b2c

**No bug was found.** This one looked where the first didn't.

### What was tried

All of it was on the site that `stet release` writes, in Chromium. Phones, touch and the pen were emulated, and no screen reader was used.

- **The animations, by their pixels.** Each of the 34 moves was replayed on both sheets, in runs of eight. Its last frame was compared with the sheet as it's next drawn, stones, glass and ghosts together. At most 4% of the pixels differed, where a whole move changed 10% or more.
- **Awkward input.** Two fingers at once, a canceled touch, a phone that's turned during a drag, a pen, both mouse buttons, and keys during a drag. The slider by keyboard, shortcuts with Ctrl, Alt or a capital, and a change of pace during a move.
- **Other setups.** Dark mode, a tablet, windows down to 320×200, text at up to twice its size, and a browser set to Arabic, Turkish or German. Over plain HTTP, a link was copied and pasted, and a win was saved.
- **Saved work.** The record, a design and the pace all outlasted a restart of the browser, and setting the pace left the record alone. A win that full storage had refused was saved with the next one, once there was room.
- **Links** with tracking parameters, a `#`, or an escaped `~` and `_` all opened.
- **A long sitting, and a slow device.** Sixty rounds in one tab added under half a megabyte. With the processor six times slower, The Rooster kept its pace, and a hopeless search for moves took an eighth of a second.

### For the owner to decide

These are all small, and the first review's five still stand.

1. **In a narrow window, `?` doesn't list the shortcuts,** although README.md says that it lists the keys. At 683 pixels, which is half of a laptop's screen, the help leaves out G, K, P and N, and they're named nowhere else. It looks meant for phones.
2. **On a phone that's held sideways, the review scrolls the mosaic out of sight as soon as the paper is off.** At 667×325, the verdict is on the screen and none of the board is. The player has to scroll back to compare the pieces with their marks.
3. **A link that has picked up a sentence's `.` or `)` is refused as not "a fair puzzle".** It's also taken out of the address, so it can't be mended there.
4. **Nothing has the focus after Try again from move N, Look again, Use this design or Back.** Tab goes on to **Glue on the paper**, but someone with a screen reader would then have passed the list of where the pieces start.
5. **The letter shortcuts need a Latin keyboard layout.** With a Russian one, the G key does nothing. The buttons still work.
